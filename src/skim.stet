// Reads a simple function in one pass, and gives the same facts as the flow module would.
//
// A function is simple if it has at most one loop, which counts up, and each address in it is one
// pointer plus constants and perhaps a multiple of that count. At anything else, including damage,
// the skim gives up and reports nothing.
part skim_loops, skim_notes

import ./facts { Collector, Reach }
import ./machine {
  Opcode, Operation, Register, Site, constant_operand, data_start, instruction_size, max_code_size,
  max_data_size, register_count,
}
import ./outline { Head, Outline }
import ./recent { Recent, pair }
import ./span
import ./sums { Address }
import ./tables { Use }
import ./value { Base, Value }

// Constants, factors and their products stay below this, so that no span drops a bound.
const small = 1 << 26

const nowhere = u32.max_value()

// With more branches than this waiting for their targets, keeping them in order would be slow.
const most_targets = 32

type Kind =
  | number   // `constant`
  | counter  // The loop's count times `factor`, plus `constant`.
  | global   // The offset `source` in the data + `constant` + the count * `factor` + `inset`.
  | word     // The same, from the 32-bit value that the note at `source` produced.
  | narrow   // The 8- or 16-bit value that the note at `source` loaded.
  | vague    // Something that doesn't hold the count. It lasts while `merges` is still `source`.

type Known { kind: Kind, source: u32 = 0, constant: i32 = 0, factor: i32 = 0, inset: i32 = 0 }
  claim -small < @factor < small and 0 <= @inset < small
  claim if @kind is :global | :word { @factor == 0 or (@factor > 0 and @constant >= 0) }
  claim if @kind is :global { @source <= max_data_size }

fn Known.is_pointer(self) -> Bool { @kind is :global | :word }

fn Known.has_note(self) -> Bool { @kind is :word | :narrow }

// The parts of an instruction.
type Parts { opcode: u8, a: Register, b: Register, c: u8, constant: i32 }

spec fn Parts.has_operand(self) -> Bool { @c < register_count or @c == constant_operand }

pub spec fn has_operands(code: [u8]) -> Bool {
  every index in 0..code.size / instruction_size {
    code[index * instruction_size + 3] is 0..=15 | 0xff
  }
}

// Only such code may be skimmed: it has whole instructions, and no register's number is damaged.
pub simd fn is_well_formed(code: [u8]) -> Bool {
  claim never panics
  claim if result { has_operands(code) }

  var damage = u64(0)
  for index in 0..code.size / instruction_size {
    word = code.load_le64(index * instruction_size)
    is_constant = (word >> 24) & 0xff == constant_operand
    damage |= word & if is_constant { 0x00f0_f000 } else { 0xf0f0_f000 }
  }

  damage == 0 and code.size % instruction_size == 0
}

inline fn parts_at(code: [u8], index: Int) -> Parts {
  require 0 <= index < code.size / instruction_size

  claim never panics
  claim result.c == code[index * instruction_size + 3]

  word = code.load_be64(index * instruction_size)
  Parts {
    opcode: u8(word >> 56),
    a: u8((word >> 48) & 15),
    b: u8((word >> 40) & 15),
    c: u8.wrap(word >> 32),
    constant: i32.wrap(word),
  }
}

// A target that isn't the offset of an instruction becomes one that's beyond any code.
fn Parts.target(self) -> Site { u32.wrap(@constant).rotate_right(3) }

// Opcodes that differ only in their width or comparison share a class, and so take no branch.
type Class = damaged | ret | call | jump | move | out | add | compute | load | store | branch

const classes: List<Class> = List.filled_by(256, byte => {
  class_of(Opcode.all.first_where(opcode => opcode.byte == byte) else return :damaged)
})

table class_of(opcode: Opcode) -> Class {
  :func                           => :damaged
  :ret                            => :ret
  :call                           => :call
  :jump                           => :jump
  :move                           => :move
  :out                            => :out
  :add                            => :add
  :sub or :mul or :band or :bor or :bxor or :shl or :shr => :compute
  :load8 or :load16 or :load32    => :load
  :store8 or :store16 or :store32 => :store
  :beq or :bne or :blt or :bge    => :branch
}

pub type Skim {
  outline: read Outline,
  data_size: Size,
  reported: Recent = Recent.new(),
  latest_callee: Head? = none,
  notes: List<Note> = [],
  site: Site = 0,
  registers: [Known; register_count] = [Known { kind: :number }; register_count],
  // Where each register stops being known, because a path arrives that skipped its last write.
  expiries: [Site; register_count] = [nowhere; register_count],
  // Where the branches so far lead. The nearest is the horizon, and the rest are farthest first.
  horizon: Site = nowhere,
  targets: List<Site> = [],
  merges: u32 = 0,
  counting: Loop = Loop {},
  tallies: Tallies = Tallies {},
  widest_factor: i32 = 0,    // Of the pointers that have been followed.
  is_lowered: Bool = false,  // Whether a load or a store subtracts from an indexed pointer.
}
  claim @data_size <= max_data_size and @site <= 2 * max_code_size
  claim if @latest_callee is some(head) { head.site < max_code_size }
  claim every known in @registers { known.is_among(@notes.size) }
  claim every note in @notes {
    note.pointer.kind is :global or note.pointer.source < @notes.size
  }

// Whether any note that this names is one of the first `count`.
spec fn Known.is_among(self, count: Int) -> Bool { not @has_note() or @source < count }

pub fn Skim.new(outline: Outline, data_size: Size) -> Skim {
  require data_size <= max_data_size

  Skim { outline, data_size }
}

// `code` runs from the function's `func` up to the next. Returns false if it isn't simple.
pub fn Skim.read(edit self, code: [u8], start: Site, edit found: Collector) -> Bool {
  proved require instruction_size <= code.size <= max_code_size, start < max_code_size
  proved require has_operands(code)

  // `intern` panics only if one piece of the code has over 2^32 pointers.
  claim never panics except [facts.intern]

  (count, parameter_count) = (code.size / instruction_size, parts_at(code, 0).a)
  @counting = find_loop(code, start) else return false
  @tallies = Tallies { registers: 0xffff <<% u16(parameter_count) }
  @registers = [Known { kind: :number }; register_count]
  (@expiries, @horizon, @widest_factor) = ([nowhere; register_count], nowhere, 0)
  (@merges, @is_lowered) = (0, false)
  @targets.clear()
  @notes.clear()
  for register in 0..parameter_count {
    invariant @notes.size == register

    source = @note(:parameter(Register(register)))
    @registers[register] = Known { kind: :word, source }
  }

  for index in 1..count {
    invariant @notes.size <= register_count * index and @merges <= 2 * index

    @site = Site(start + index)
    if @site == @horizon {
      @horizon = @targets.pop() else nowhere
      @merges += 1
    }

    if @site == @counting.head and not @enter_loop() { return false }
    if not @step(parts_at(code, index), start, Site(start + count)) { return false }
  }

  if classes[parts_at(code, count - 1).opcode] is not :ret | :jump { return false }
  if @counting.head != nowhere and @tallies.passed & @tallies.uneven != 0 { return false }
  if @is_lowered and @counting.limit is none { return false }  // It may be `table[id - 1]`.
  @report(start, edit found)
}

inline fn Skim.step(edit self, parts: Parts, start: Site, end: Site) -> Bool {
  proved require parts.has_operand(), @notes.size < 1 << 30

  claim never panics
  claim @notes.size <= old @notes.size + register_count and @merges == old @merges

  match classes[parts.opcode] {
    :damaged => false
    :ret => {
      is_passed = if parts.c == constant_operand {
        @pass(@constant(parts.constant), :returned(start))
      } else {
        @pass_register(parts.c, :returned(start))
      }

      is_passed and @stop(end)
    }
    :call => @call(parts.a, parts.target())
    :jump => if @site == @counting.end {
      @jump_back(end)
    } else {
      @expect_arrival(parts.target(), end) and @stop(end)
    }
    :move => {
      known = @operand(parts) else return false
      if parts.c != constant_operand { return @write(parts.a, known) }
      if known.kind is :global { _ = @note(:address(known.source)) }
      if 0 <= parts.constant < small {
        @write_tally(parts, known, 0)
      } else {
        @write(parts.a, known)
      }
    }
    :out => @use_tally(parts.a) or @value_of(parts.a) is not none
    :add => if parts.is_increment() { @increment(parts) } else { @compute(:add, parts) }
    :compute => @compute(Operation.all[parts.opcode & 7], parts)
    :load => {
      width = u8(1) << (parts.opcode & 3)
      source = @access(parts, width) else return false
      @write(parts.a, Known { kind: if width == 4 { :word } else { :narrow }, source })
    }
    :store => @store(parts, u8(1) << (parts.opcode & 3))
    :branch => @branch(parts, end)
  }
}

inline fn Skim.call(edit self, into: Register, callee: Site) -> Bool {
  proved require @notes.size < 1 << 30

  claim never panics
  claim @notes.size <= old @notes.size + register_count and @merges == old @merges

  if @latest_callee?.site != callee {
    parameter_count = @outline.parameter_count(callee) else return false
    @latest_callee = Head { site: callee, parameter_count }
  }

  for register in 0..(@latest_callee else panic("it was just set")).parameter_count {
    invariant @notes.size <= old @notes.size + register and @merges == old @merges

    if not @pass_register(Register(register), :parameter(callee, Register(register))) {
      return false
    }
  }

  source = @note(:call(callee))
  @write(into, Known { kind: :word, source })
}

fn bit(register: Register) -> u16 { u16(1) << register }

inline fn Skim.value_of(edit self, register: Register) -> Known? {
  known = @registers[register]
  if @site >= @expiries[register] or (known.kind is :vague and known.source != @merges) {
    return none
  }

  @counting.inherited |= bit(register) & ~@counting.written
  known
}

inline fn Skim.constant(self, n: i32) -> Known {
  if value.constant(n, @data_size).base is :global(offset) {
    Known { kind: :global, source: offset }
  } else {
    Known { kind: :number, constant: n }
  }
}

inline fn Skim.operand(edit self, parts: Parts) -> Known? {
  if parts.c == constant_operand { @constant(parts.constant) } else { @value_of(parts.c) }
}

// Returns true, so that it can end a step.
inline fn Skim.write(edit self, register: Register, known: Known) -> Bool {
  proved require known.is_among(@notes.size)

  @tallies.registers &= ~bit(register)
  @set(register, known)
  true
}

inline fn Skim.set(edit self, register: Register, known: Known) {
  proved require known.is_among(@notes.size)

  @registers[register] = known
  @expiries[register] = @horizon
  @counting.written |= bit(register)
}

// Control doesn't go on from here, so the next instruction has to be a target.
fn Skim.stop(edit self, end: Site) -> Bool {
  @tallies.grown = 0
  @site + 1 == min(@horizon, end)
}

inline fn Skim.expect_arrival(edit self, target: Site, end: Site) -> Bool {
  if not @site < target < end or @targets.size == most_targets { return false }
  if target > @horizon {
    at = @targets.partition_point(other => other > target)
    if @targets.get(at) != target { @targets.insert(at, target) }
  } else if target < @horizon {
    if @horizon != nowhere { @targets.push(@horizon) }
    @horizon = target
  }

  true
}

inline fn Skim.branch(edit self, parts: Parts, end: Site) -> Bool {
  left = @value_of(parts.a) else return false
  right = @value_of(parts.b) else return false
  if @site == @counting.end { return @branch_back(parts, left, right) }
  if left.factor | right.factor != 0 and not @test_count(parts, left, right) { return false }

  // That might be a pointer that steps to a constant address.
  if (left.kind is :vague and right.kind is :vague | :global)
      or (right.kind is :vague and left.kind is :global) {
    return false
  }

  // Each side has an upper bound along one of the two edges, unless the test is for equality.
  (taken, next) = (parts.target(), @site + 1)
  if left.has_note() {
    @bound(left, [nowhere, nowhere, taken, next][parts.opcode & 3])
  }

  if right.has_note() {
    @bound(right, [nowhere, nowhere, next, taken][parts.opcode & 3])
  }

  if taken == next + 1 { @tallies.optional = next }
  @expect_arrival(taken, end)
}

inline fn Skim.compute(edit self, operation: Operation, parts: Parts) -> Bool {
  left = @value_of(parts.b) else return false
  right = @operand(parts) else return false
  if @exact_result(operation, left, right) is some(known) { return @write(parts.a, known) }

  // Comparing the result might limit the operands.
  if left.factor | right.factor != 0 and operation is :add | :sub | :mul | :shl { return false }
  if left.has_note() { @bound(left, @site) }
  if right.has_note() { @bound(right, @site) }
  @write(parts.a, Known { kind: :vague, source: @merges })
}

inline fn Skim.exact_result(self, operation: Operation, left: Known, right: Known) -> Known? {
  if left.kind is :number and right.kind is :number {
    return @constant(value.evaluate(operation, u32.wrap(left.constant), u32.wrap(right.constant)))
  }

  match operation {
    :add => if right.is_pointer() { right.plus(left, 1) } else { left.plus(right, 1) }
    :sub => left.plus(right, -1)
    :mul if left.kind is :number => right.times(left.constant)
    :mul if right.kind is :number => left.times(right.constant)
    :shl if right.kind is :number => left.times(1 << Int(right.constant & 31))
    else => none
  }
}

inline fn if_small(n: Int) -> i32? {
  if -small < n < small { i32(n) } else { none }
}

inline fn Known.times(self, factor: Int) -> Known? {
  if @kind is not :counter or @constant != 0 or factor == 0 { return none }
  Known { kind: :counter, factor: try if_small(@factor * factor) }
}

inline fn Known.plus(self, other: Known, sign: Int) -> Known? {
  if other.kind is :number and (@is_pointer() or @kind is :counter) {
    n = other.constant * sign
    if @kind is :counter or @factor == 0 {
      return Known { ..self, constant: try if_small(@constant + n) }
    }

    return if n < 0 { none } else { Known { ..self, inset: try if_small(@inset + n) } }
  }

  if other.kind is not :counter or other.constant != 0 { return none }
  factor = try if_small(@factor + other.factor * sign)
  if @is_pointer() {
    if @factor == 0 and factor > 0 and @constant >= 0 { Known { ..self, factor } } else { none }
  } else if @kind is :number | :counter and @constant == 0 and factor != 0 {
    Known { kind: :counter, factor }
  } else {
    none
  }
}

// Returns the access's note.
inline fn Skim.access(edit self, parts: Parts, width: u8) -> u32? {
  (base, displacement) = (try @value_of(parts.b), @constant(parts.constant))
  var pointer = base, field = i32(0)
  if base.is_pointer() and displacement.kind is :number {
    field = try if_small(parts.constant)
    if field < 0 and base.factor != 0 {
      if base.constant != 0 { return none }  // It may only undo the pointer's own constant.
      @is_lowered = true
    }
  } else {
    pointer = try @exact_result(:add, base, displacement)
  }

  if @follow(pointer) { @note(:access(width), pointer, field) } else { none }
}

fn Skim.store(edit self, parts: Parts, width: u8) -> Bool {
  note = @access(parts, width) else return false
  if width == 4 {
    @notes[note].action = :transfer
    return @pass_register(parts.a, :result(@site))
  }

  if @use_tally(parts.a) { return true }
  stored = @value_of(parts.a) else return false
  stored.kind is :counter or (stored.factor == 0 and stored.kind is not :vague)
}

fn Skim.pass_register(edit self, register: Register, to: Base) -> Bool {
  proved require is_in_code(to)

  if @tallies.grown & bit(register) != 0 and @use_tally(register) {
    _ = @note(:assign_number(to))
    if to is not :result(_) { @tallies.passed |= bit(register) }
    return true
  }

  @pass(@value_of(register) else return false, to)
}

inline fn Skim.pass(edit self, known: Known, to: Base) -> Bool {
  proved require is_in_code(to), known.is_among(@notes.size)

  if known.is_pointer() {
    _ = @note(:assign(to), known)
    return @follow(known)
  }

  if known.kind is not :number or known.constant != 0 {
    _ = @note(:assign_number(to), Known { kind: :number, factor: i32(known.factor.abs()) })
  }

  // It has to be plain whether the number is null.
  known.kind is :number
    or (known.kind is :counter and @counting.is_open)
    or (known.kind is :narrow and @is_unbounded(known))
}
