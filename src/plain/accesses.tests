// Records where the code reads and writes the data, and decides which fields it agrees on.

// The size of a load or a store, in bytes.
pub type Width = Int where it == 1 or it == 2 or it == 4

// The widths of the accesses that start at one byte.
pub data Starts { byte: Bool = false, half: Bool = false, word: Bool = false }

pub type Accesses { pub readonly starts: List<Starts> }

pub type Verdict = agreed | conflicting | untouched

pub fn Accesses.new(size: Size) -> Accesses { Accesses { starts: List.filled(size, Starts {}) } }

pub fn Accesses.size(self) -> Size { @starts.size }

// Whether an access of this width starts at this offset.
pub fn Accesses.is_known(self, at: Int, width: Int) -> Bool {
  starts = @starts.get(at) else return false
  (width == 1 and starts.byte) or (width == 2 and starts.half) or (width == 4 and starts.word)
}

pub fn Accesses.note(edit self, at: Size, width: Width) {
  require at + width <= @starts.size

  match width {
    1 => @starts[at].byte = true
    2 => @starts[at].half = true
    else => @starts[at].word = true
  }
}

// Returns the width of the field that starts here, if every access agrees on it.
pub fn Accesses.agreed_width(self, at: Size) -> Width? {
  width: Width = if @is_known(at, 4) { 4 } else if @is_known(at, 2) { 2 } else { 1 }
  if @count_covering(at) != 1 or not @is_known(at, width) { return none }
  if width >= 2 and @count_covering(at + 1) != 1 { return none }
  if width == 4 and (@count_covering(at + 2) != 1 or @count_covering(at + 3) != 1) { return none }
  width
}

// Counts the different accesses that include this byte.
fn Accesses.count_covering(self, at: Int) -> Int {
  require 0 <= at <= 1 << 57

  Int(@is_known(at, 1))
    + Int(@is_known(at, 2))
    + Int(@is_known(at - 1, 2))
    + Int(@is_known(at, 4))
    + Int(@is_known(at - 1, 4))
    + Int(@is_known(at - 2, 4))
    + Int(@is_known(at - 3, 4))
}

pub fn Accesses.verdict(self, at: Size) -> Verdict {
  if @count_covering(at) == 0 { return :untouched }
  for start in max(at - 3, 0)..=at {
    if @agreed_width(start) is some(width) and at < start + width { return :agreed }
  }

  :conflicting
}

pub data Stretch { start: Size, end: Size, verdict: Verdict }

// Returns the runs of bytes that are conflicting or untouched, in order.
pub fn Accesses.doubtful_stretches(self) -> List<Stretch> {
  var stretches = List<Stretch>()
  var start: Size = 0
  while start < @starts.size {
    verdict = @verdict(start)
    end = @end_of_stretch(start, verdict)
    if verdict is not :agreed { stretches.push(Stretch { start, end, verdict }) }
    start = end
  }

  stretches
}

fn Accesses.end_of_stretch(self, start: Size, verdict: Verdict) -> Size {
  require start < @starts.size

  var end: Size = start + 1
  while end < @starts.size and @verdict(end) == verdict { end += 1 }
  end
}
