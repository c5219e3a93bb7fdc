// Tracks which values are worked out from the same bits, since they can't vary independently.
part of sums

// Some bits of another value, which `source` is a hash of. Two sources that are equal by chance
// would only add a doubt.
type Origin {
  source: u64,
  bits: u32 = u32.max_value(),
  lowest: BitPosition = 0,  // Which bit of the source is now bit 0.
}

// Beyond these, a shift leaves none of the source.
type BitPosition = i8 where -32 <= it <= 32

fn Origin.shifted_right(self, distance: Int) -> Origin {
  Origin { ..self, lowest: BitPosition((@lowest + distance).clamp(-32, 32)) }.masked(
    u32.max_value()
  )
}

fn Origin.masked(self, mask: u32) -> Origin {
  kept = if @lowest >= 0 { u64(mask) <<% @lowest } else { u64(mask) >> -@lowest }
  Origin { ..self, bits: @bits & u32.wrap(kept) }
}

fn Origin.overlaps(self, other: Origin) -> Bool {
  self == other or (@source == other.source and @bits & other.bits != 0)
}

fn Origin.hash(self) -> u64 { mix(@source, (u64(@bits) << 8) | u64(u8.wrap(@lowest))) }

// Adding a constant or multiplying by an odd number leaves bit fields as independent as they were.
fn Term.scaled_origin(self) -> Origin { @doubts.origin.shifted_right(-@factor.trailing_zeros()) }

fn Sum.origin(self) -> Origin {
  if @terms() is [only] { only.scaled_origin() } else { Origin { source: @fingerprint() } }
}

// Returns the origin of the result of an operation that isn't a sum or a scaling.
fn scrambled_origin(operation: Operation, left: Sum, right: Sum) -> Origin {
  (operand, known) = if operation is not :shl | :shr and right.single() is none {
    (right, left.single())
  } else {
    (left, right.single())
  }

  match (operation, known) {
    (:band, some(mask)) => operand.origin().masked(u32.wrap(mask))
    (:shr, some(distance)) => operand.origin().shifted_right(distance & 31)
    (:bor | :bxor, some(_)) => operand.origin()
    else => made_from(Int(operation), left, right.fingerprint())
  }
}

// What an instruction makes from these operands, which any other that does the same may repeat.
fn made_from(kind: Int, left: Sum, right: u64) -> Origin {
  Origin { source: mix(mix(left.fingerprint(), u64(kind)), right) }
}

fn Sum.fingerprint(self) -> u64 {
  var total = u64.wrap(@constant)
  for term in @terms() {
    total = total +% term.doubts.origin.hash() *% u64.wrap(term.factor)
  }

  total
}

fn mix(a: u64, b: u64) -> u64 {
  product = (a ^ (a >> 29) ^ (b <<% 17) ^ (b >> 47)) *% 0x9e37_79b9_7f4a_7c15
  product ^ (product >> 32)
}

fn origin_of(name: Base) -> Origin {
  Origin { source: mix(name.key() % (1 << 40), name.key() >> 40) }
}
