// The one loop that a skim can follow, and the tallies that it may keep.
part of skim

// The count is tested by the branch at `end`, or near the head if that's a jump.
type Loop {
  head: Site = nowhere,
  end: Site = nowhere,
  counter: Register = 0,
  is_tested_last: Bool = false,
  is_open: Bool = false,  // Whether this instruction runs for just the counts that the test allows.
  first: i32 = 0,
  step: i32 = 1,
  limit: i32? = none,
  exit: Site = nowhere,   // Where a test at the very head leads.
  written: u16 = 0xffff,  // The registers that have been written since the head.
  inherited: u16 = 0,     // Those that were read first.
}
  claim 0 <= @first < small and 0 < @step < small
  claim if @limit is some(limit) { @first < limit < small }

// A tally is a register that only gets small constants, or has them added. However paths meet, it
// stays a number, so it can be used without knowing which.
type Tallies {
  registers: u16 = 0,
  grown: u16 = 0,  // Those that have been added to on some path to here, and so may not be null.
  used: u16 = 0,   // Those that have to be tallies all the way round the loop.
  total: Int = 0,  // If the constants added up to an address, a tally might hold that.
  // A loop may step a tally by more than 1, unless it only gets 0, has 1 added in one place, and
  // elsewhere has 1 added just where a branch skips that alone. The flow module has to read a
  // function that hands on any other.
  passed: u16 = 0,
  uneven: u16 = 0,
  stepped: u16 = 0,          // Those that have had their one place.
  optional: Site = nowhere,  // The latest instruction that a branch skips alone.
}
  claim 0 <= @total < data_start

inline fn Parts.jumps_back(self, site: Int) -> Bool {
  ((@opcode >= Opcode.beq.byte) | (@opcode == Opcode.jump.byte)) & (@target() <= site)
}

fn Parts.is_increment(self) -> Bool {
  @opcode == Opcode.add.byte and @a == @b and @c == constant_operand and 0 < @constant < small
}

// Returns none if the last jump back can't be a simple loop's.
inline fn find_loop(code: [u8], start: Site) -> Loop? {
  proved require instruction_size <= code.size <= max_code_size, start < max_code_size

  claim never panics

  var end = code.size / instruction_size - 1
  while end > 0 and not parts_at(code, end).jumps_back(start + end) { end -= 1 }
  if end == 0 { return Loop {} }

  back = parts_at(code, end)
  if back.target() <= start { return none }
  for index in reverse back.target() - start..end {
    parts = parts_at(code, index)
    if not parts.is_increment() { continue }
    is_tested_last = back.opcode != Opcode.jump.byte
    return Loop { head: back.target(), end: Site(start + end), counter: parts.a, is_tested_last }
  }

  none
}

inline fn Skim.enter_loop(edit self) -> Bool {
  first = @value_of(@counting.counter) else return false
  if first.kind is not :number or not 0 <= first.constant < small { return false }
  @merges += 1
  @tallies.used = 0
  (@counting.limit, @counting.first, @counting.written) = (none, first.constant, 0)
  @counting.is_open = @counting.is_tested_last
  @set(@counting.counter, Known { kind: :counter, factor: 1 })
  @horizon > @counting.end
}

inline fn Skim.take_limit(edit self, limit: Known, bounded_at: Site) -> Bool {
  if limit.kind is :number {
    if not @counting.first < limit.constant < small { return false }
    @counting.limit = limit.constant
    return true
  }

  if not (limit.has_note() and limit.factor == 0 and @is_unbounded(limit)) { return false }
  @bound(limit, bounded_at)
  true
}

// Reads the branch that leaves a loop before its body.
fn Skim.test_count(edit self, parts: Parts, count: Known, limit: Known) -> Bool {
  is_test = count == Known { kind: :counter, factor: 1 }
    and not @counting.is_open
    and @site < @counting.end < min(@horizon, parts.target())
    and (parts.opcode == Opcode.bge.byte or parts.opcode == Opcode.beq.byte)
  if not (is_test and @take_limit(limit, parts.target())) { return false }

  // The flow module finds no limit in an equality there.
  if parts.opcode == Opcode.beq.byte { @counting.limit = none }
  if @site == @counting.head { @counting.exit = parts.target() }
  @counting.is_open = true
  true
}

inline fn Skim.branch_back(edit self, parts: Parts, count: Known, limit: Known) -> Bool {
  if parts.a != @counting.counter or not @take_limit(limit, @site + 1) or not @leave_loop(count) {
    return false
  }

  if parts.opcode != Opcode.bne.byte { return parts.opcode == Opcode.blt.byte }
  ((@counting.limit else @counting.first) - @counting.first) % @counting.step == 0
}

fn Skim.jump_back(edit self, end: Site) -> Bool {
  count = @value_of(@counting.counter) else return false
  @leave_loop(count) and (@counting.exit == @site + 1 or @stop(end))
}

// Checks that the loop runs more than once, and that only the count and the tallies carry over.
inline fn Skim.leave_loop(edit self, count: Known) -> Bool {
  if not 0 < count.constant < (@counting.limit else small) - @counting.first { return false }
  @counting.step = count.constant
  replace(edit @counting.is_open, false)
    and count.kind is :counter
    and count.factor == 1
    and @counting.inherited & replace(edit @counting.written, 0xffff) == 0
    and @tallies.used & ~@tallies.registers == 0
}

// Returns how many times the loop runs, or 0 if nothing limits it.
inline fn Loop.passes(self) -> u32 {
  claim result < small and (result - 1) * @step < small

  distance = (@limit else return 0) - @first
  u32(if @step == 1 { distance } else { distance.ceil_div(@step) })
}

inline fn Skim.use_tally(edit self, register: Register) -> Bool {
  @tallies.used |= @tallies.registers & bit(register)
  @tallies.registers & bit(register) != 0
}

// `grown` is the register's bit if the instruction's constant is added, or 0 if it's moved.
inline fn Skim.write_tally(edit self, parts: Parts, known: Known, grown: u16) -> Bool {
  proved require known.is_among(@notes.size), parts.constant >= 0

  if @tallies.total + parts.constant >= data_start { return false }
  @set(parts.a, known)
  @tallies.grown = (@tallies.grown & ~bit(parts.a)) | grown
  @tallies.total += parts.constant
  if parts.constant > Int(grown != 0) { @tallies.uneven |= bit(parts.a) }
  if @site != @tallies.optional {
    @tallies.uneven |= @tallies.stepped & grown
    @tallies.stepped |= grown
  }

  true
}

inline fn Skim.increment(edit self, parts: Parts) -> Bool {
  proved require parts.is_increment()

  register = parts.a
  is_known = @site < @expiries[register] and @counting.written & bit(register) != 0
  if not is_known and @use_tally(register) {
    is_small = @write_tally(parts, Known { kind: :number }, bit(register))
    @expiries[register] = 0
    return is_small
  }

  known = @value_of(register) else return false
  sum = @exact_result(:add, known, Known { kind: :number, constant: parts.constant })
    else return @compute(:add, parts)
  @write_tally(parts, sum, bit(register))
}
