// Follows numbers that skip values through calls and returns. A function that limits one takes it
// to reach every element up to the limit, so its accesses have to be listed.
import ./machine { Register, Site, register_count }
import ./value { Base }

// What one function does with the values that it's handed, and that it hands on.
pub type Handling =
  // One value is worked out from another. If that's its pointer, it has the same indexes.
  | made(from: Base, to: Base, is_pointer: Bool)
  | scaled(Base)  // An argument or a returned value skips values.
  | call(Site, callee: Site)

// A bit for each parameter of its own function that a value is made from, and these. With them, a
// function that returns what it's given hands a scaled number back only to the caller that gave it.
type Marks = u32

const parameters: Marks = (1 << register_count) - 1
const always_scaled: Marks = 1 << register_count  // Whoever calls its function.
const scaled_by_caller: Marks = 2 << register_count
const has_scaled_index: Marks = 4 << register_count
const scaled: Marks = always_scaled | scaled_by_caller

pub type Handovers {
  // By each value's key, its marks and what's made from it.
  marks: Map<u64, Marks> = Map(),
  made_from: Map<u64, List<(Base, Bool)>> = Map(),
  callees: Map<Site, Site> = Map(),
  callers: Map<Site, List<Site>> = Map(),
  pending: List<Base> = [],
}

// A value is taken up again only when it gains a mark, so this takes linear time.
pub fn follow(pieces: [[Handling]]) -> Handovers {
  var found = Handovers {}
  for handlings in pieces {
    for handling in handlings { found.add(handling) }
  }

  while found.pending.pop() is some(name) { found.spread(name) }
  found
}

// For a pointer, this says whether an index that's been added to it is scaled.
pub fn Handovers.is_scaled(self, name: Base, is_pointer: Bool) -> Bool {
  @marks_of(name) & (if is_pointer { has_scaled_index } else { scaled }) != 0
}

fn Handovers.marks_of(self, name: Base) -> Marks { @marks.get(name.key()) else 0 }

fn Handovers.mark(edit self, name: Base, marks: Marks) {
  if marks == 0 { return }
  edit known = @marks.get_or_insert(name.key(), 0)
  if marks & ~known != 0 { @pending.push(name) }
  known |= marks
}

fn Handovers.add(edit self, handling: Handling) {
  match handling {
    :made(from, to, is_pointer) => {
      @made_from.get_or_insert(from.key(), []).push((to, is_pointer))
      if from is :parameter(_, register) { @mark(from, Marks(1) << register) }
    }
    :scaled(name) => @mark(name, always_scaled)
    :call(site, callee) => {
      @callees[site] = callee
      @callers.get_or_insert(callee, []).push(site)
    }
  }
}

fn Handovers.spread(edit self, name: Base) {
  marks = @marks_of(name) & ~has_scaled_index
  for (to, is_pointer) in copy @made_from.get(name.key()) else [] {
    @mark(to, if @is_scaled(name, is_pointer) { marks | has_scaled_index } else { marks })
  }

  match name {
    :argument(site, register) => {
      callee = @callees.get(site) else panic("every argument has its call")
      if marks & scaled != 0 { @mark(:parameter(callee, register), scaled_by_caller) }
      @mark_result(site, callee)
    }
    :returned(function) => for site in copy @callers.get(function) else [] {
      @mark_result(site, function)
    }
    else => {}
  }
}

fn Handovers.mark_result(edit self, site: Site, callee: Site) {
  returned = @marks_of(:returned(callee))
  var marks = returned & always_scaled, rest = returned & parameters
  while rest != 0 {
    marks |= @marks_of(:argument(site, Register(rest.trailing_zeros())))
    rest &= rest - 1
  }

  @mark(:result(site), marks & ~has_scaled_index)
}
