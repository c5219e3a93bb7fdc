// Where a game's functions begin. With this, each piece of the code can be read by itself.
import ./machine { Damaged, Opcode, Register, Site, instruction_size, max_code_size }

// A piece is this many bytes of the code, which fit in a core's cache.
pub const piece_size = 1 << 17

pub data Head { site: Site, parameter_count: Register }

// Whether the heads are in order, and each is a whole instruction between these offsets.
pub spec fn are_within(heads: [Head], from: Int, to: Int) -> Bool {
  (every head in heads {
    from <= head.site * instruction_size <= to - instruction_size
  })
    and every j in 0..heads.size {
      every i in 0..j { heads[i].site < heads[j].site }
    }
}

pub spec fn is_outline(size: Int, size_of_piece: Int, pieces: [List<Head>]) -> Bool {
  size <= max_code_size and every piece, heads in pieces {
    are_within(heads, piece * size_of_piece, min(piece * size_of_piece + size_of_piece, size))
  }
}

// `pieces` has the heads in each piece.
pub type Outline { size: Size, piece_size: Size, pub readonly pieces: List<List<Head>> }
  claim is_outline(@size, @piece_size, @pieces)

pub fn Outline.new(size: Size, take pieces: List<List<Head>>) -> Outline {
  proved require is_outline(size, piece_size, pieces)

  Outline { size, piece_size, pieces }
}

// Finds the `func` instructions in the code that's at this offset. One that's damaged is left out.
pub simd fn heads_in(code: [u8], offset: Size) -> List<Head> {
  proved require offset % instruction_size == 0, offset + code.size <= max_code_size

  claim never panics
  claim are_within(result, offset, offset + code.size)

  var heads = List<Head>()
  count = code.size / instruction_size
  for batch in 0..count.ceil_div(32) {
    first = 32 * batch
    rest = code[first * instruction_size..]
    var found = first_heads(rest)
    spec all = found
    while found != 0 {
      invariant found & ~all == 0
      invariant are_within(
        heads,
        offset,
        offset + min(first + found.trailing_zeros(), count) * instruction_size,
      )

      k = found.trailing_zeros()
      site = Site(offset / instruction_size + first + k)
      heads.push(Head { site, parameter_count: rest[k * instruction_size + 1] })
      found &= found - 1
    }
  }

  heads
}

spec fn are_heads(found: u32, code: [u8]) -> Bool {
  every k in 0..32 {
    if (found >> k) & 1 == 1 {
      (k + 1) * instruction_size <= code.size
        and code[k * instruction_size + 1] < machine.register_count
    }
  }
}

// Returns a bit for each of the first 32 instructions that's a head.
inline fn first_heads(code: [u8]) -> u32 {
  claim never panics
  claim are_heads(result, code)

  var found = u32(0)
  if code.size >= 32 * instruction_size {
    for k in 0..32 {
      found |= if is_head(code, k) { u32(1) << k } else { 0 }
    }
  } else {
    for k in 0..code.size / instruction_size {
      found |= if is_head(code, k) { u32(1) << k } else { 0 }
    }
  }

  found
}

inline fn is_head(code: [u8], index: Size) -> Bool {
  require (index + 1) * instruction_size <= code.size

  claim if result { code[index * instruction_size + 1] < machine.register_count }

  code.load_le64(index * instruction_size) & 0xf0ff == u64(Opcode.func.byte)
}

pub fn Outline.of(code: [u8], size_of_piece: Size = piece_size) -> Outline {
  require code.size <= max_code_size, size_of_piece > 0, size_of_piece % instruction_size == 0

  claim never panics

  pieces = List.filled_by(code.size.ceil_div(size_of_piece), piece => {
    heads_in(code.chunk_up_to(piece, size_of_piece), piece * size_of_piece)
  })

  Outline { size: code.size, piece_size: size_of_piece, pieces }
}

// Every byte has to be in a function, or it would never be checked.
pub fn Outline.check(self) fails Damaged {
  if @parameter_count(0) is none { fail Damaged { offset: 0, problem: :no_function } }
}

// Returns the offsets of the code of the functions that begin in a piece.
pub fn Outline.bounds(self, piece: Size) -> (Size, Size) {
  require piece < @pieces.size

  claim never panics
  claim result.0 <= result.1 <= @size and are_within(@pieces[piece], result.0, result.1)
  claim if @pieces[piece].first() is some(head) { result.0 == head.site * instruction_size }

  first = @pieces[piece].first() else return (0, 0)
  next = @pieces[piece + 1..].first_where(heads => not heads.is_empty())
  (
    first.site * instruction_size,
    if next is some(heads) { heads[0].site * instruction_size } else { @size },
  )
}

// Cuts one function out of `code`, which is what's within its piece's bounds.
pub inline fn function_code(heads: [Head], index: Size, code: [u8]) -> [u8] {
  from code
  proved require index < heads.size
  proved require are_within(heads, 0, heads[0].site * instruction_size + code.size)

  claim never panics
  claim result.size >= instruction_size
  spec start = (heads[index].site - heads[0].site) * instruction_size
  claim 0 <= start
    and start + result.size <= code.size
    and result == code[start..start + result.size]

  rest = code[Int(heads[index].site - heads[0].site) * instruction_size..]
  next = heads.get(index + 1) else return rest
  rest[..Int(next.site - heads[index].site) * instruction_size]
}

// Returns none unless a function begins here.
pub fn Outline.parameter_count(self, site: Site) -> Register? {
  claim never panics
  claim result is none or site < max_code_size

  heads = try @pieces.get(try (Int(site) * instruction_size).checked_div(@piece_size))
  head = try heads.get(heads.partition_point(each => each.site < site))
  if head.site == site { head.parameter_count } else { none }
}
