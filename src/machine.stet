// The invented console: its memory, its instructions, and how they're encoded. README.md has the
// format.
import ./accesses { Width }

must not panic

pub const data_start = 0x1000_0000  // The address at which the console loads the data file.
pub const max_data_size = 16 << 20
pub const max_code_size = 16 << 20
pub const instruction_size = 8
pub const register_count = 16

// In place of a register, this selects the instruction's constant.
pub const constant_operand = 0xff

pub type Register = u8 where it < register_count

// The position of an instruction in the code, counted in instructions.
pub type Site = u32

pub type Operand = register(Register) | constant(i32)

pub table Opcode | byte: u8 {
  func           | 0x01
  ret            | 0x02
  call           | 0x03
  jump           | 0x04
  move           | 0x05
  out            | 0x06
  add            | 0x10
  sub            | 0x11
  mul            | 0x12
  band           | 0x13
  bor            | 0x14
  bxor           | 0x15
  shl            | 0x16
  shr            | 0x17
  load8          | 0x20
  load16         | 0x21
  load32         | 0x22
  store8         | 0x30
  store16        | 0x31
  store32        | 0x32
  beq            | 0x40
  bne            | 0x41
  blt            | 0x42
  bge            | 0x43
}

pub type Operation = add | sub | mul | band | bor | bxor | shl | shr

// Comparisons are unsigned.
pub type Comparison = equal | unequal | below | at_least

// A load or a store, between `register` and the memory at `base + offset`.
pub data Transfer { width: Width, register: Register, base: Register, offset: i32 }

pub type Instruction =
  | func(parameter_count: Register)
  | ret(Operand)
  | call(result: Register, target: Site, parameter_count: Register)
  | jump(target: Site)
  | move(result: Register, Operand)
  | out(Register)
  | compute(Operation, result: Register, left: Register, right: Operand)
  | load(Transfer)
  | store(Transfer)
  | branch(Comparison, left: Register, right: Register, target: Site)

// Returns where a jump or a branch leads.
pub fn Instruction.jump_target(self) -> Site? {
  if self is :jump(target) | :branch(_, _, _, target) { target } else { none }
}

pub fn Instruction.falls_through(self) -> Bool { self is not :ret(_) | :jump(_) }

// A function runs from its `func` instruction up to the next one. Each call leads to a function,
// and control can't otherwise leave it.
pub type Function { pub readonly start: Site, pub readonly instructions: List<Instruction> }

pub table Problem | message: LogLine {
  incomplete      | "the instruction is cut short"
  bad_opcode      | "there's no such opcode"
  bad_register    | "there's no such register"
  bad_target      | "the target isn't the offset of an instruction"
  no_function     | "the code has to begin with func"
  bad_jump        | "the target is outside the function's body"
  bad_call        | "the target isn't a func instruction"
  runs_on         | "a function has to end with ret or jump"
}

pub data Damaged { offset: Size, problem: Problem }

Damaged is Shown {
  fn text(self) -> LogLine { "code offset 0x{@offset.hex(1)}: {@problem.message}" }
}

// An instruction that's damaged in itself is reported before any that's only out of place.
pub fn decode(code: [u8]) -> List<Function> fails Damaged {
  require code.size <= max_code_size

  instructions = decode_instructions(code, 0)
  if instructions.first() is not some(:func(_)) { fail damage_at(0, :no_function) }

  var functions = List<Function>()
  var start: Size = 0
  for site in 0..instructions.size {
    if instructions.get(site + 1) is some(next) and next is not :func(_) { continue }
    functions.push(linked(Site(start), copy instructions[start..site + 1], callee => {
      if instructions.get(callee) is some(:func(count)) { count } else { none }
    }))

    start = site + 1
  }

  functions
}

// Decodes the code from one `func` instruction up to the next. `parameter_count` gives none unless
// a function begins at a site.
pub fn decode_function(code: [u8], start: Site, parameter_count: fn(Site) -> Register?) -> Function
    fails Damaged {
  require code.size <= max_code_size

  instructions = decode_instructions(code, start)
  if instructions.first() is not some(:func(_)) { fail damage_at(start, :no_function) }
  linked(start, instructions, parameter_count)
}

fn decode_instructions(code: [u8], start: Site) -> List<Instruction> fails Damaged {
  require code.size <= max_code_size

  claim if succeeds { result.size <= max_code_size }

  count = code.size / instruction_size
  instructions = List.filled_by(count, index => {
    decode_instruction(code.chunk(index, instruction_size)) catch problem {
      fail damage_at(start + index, problem)
    }
  })

  if code.size % instruction_size != 0 { fail damage_at(start + count, :incomplete) }
  instructions
}

fn damage_at(site: Int, problem: Problem) -> Damaged {
  require 0 <= site <= 1 << 48

  Damaged { offset: site * instruction_size, problem }
}

// Checks where a function's instructions lead, and gives each call its number of parameters.
fn linked(
  start: Site,
  take instructions: List<Instruction>,
  parameter_count: fn(Site) -> Register?,
) -> Function fails Damaged {
  require 0 < instructions.size <= max_code_size

  end = start + instructions.size
  if instructions[instructions.size - 1].falls_through() { fail damage_at(end - 1, :runs_on) }
  for index, edit instruction in instructions {
    if instruction.jump_target() is some(target) and not start < target < end {
      fail damage_at(start + index, :bad_jump)
    }

    if instruction is :call(result, callee, _) {
      count = parameter_count(callee) else fail damage_at(start + index, :bad_call)
      instruction = :call(result, callee, count)
    }
  }

  Function { start, instructions }
}

const opcodes: List<Opcode?> =
  List.filled_by(256, byte => Opcode.all.first_where(each => each.byte == byte))

fn decode_instruction(bytes: [u8]) -> Instruction fails Problem {
  require bytes.size == instruction_size

  some(some(opcode)) = opcodes.get(bytes[0]) else fail :bad_opcode
  a = Register.of(bytes[1]) else fail :bad_register
  b = Register.of(bytes[2]) else fail :bad_register
  word = bytes.load_be32(4)
  constant = i32.wrap(word)
  operand: Operand = if bytes[3] == constant_operand {
    :constant(constant)
  } else {
    :register(Register.of(bytes[3]) else fail :bad_register)
  }

  match opcode {
    :func => :func(a)
    :ret => :ret(operand)
    :call => :call(a, target_site(word), 0)
    :jump => :jump(target_site(word))
    :move => :move(a, operand)
    :out => :out(a)
    :add => :compute(:add, a, b, operand)
    :sub => :compute(:sub, a, b, operand)
    :mul => :compute(:mul, a, b, operand)
    :band => :compute(:band, a, b, operand)
    :bor => :compute(:bor, a, b, operand)
    :bxor => :compute(:bxor, a, b, operand)
    :shl => :compute(:shl, a, b, operand)
    :shr => :compute(:shr, a, b, operand)
    :load8 => :load(Transfer { width: 1, register: a, base: b, offset: constant })
    :load16 => :load(Transfer { width: 2, register: a, base: b, offset: constant })
    :load32 => :load(Transfer { width: 4, register: a, base: b, offset: constant })
    :store8 => :store(Transfer { width: 1, register: a, base: b, offset: constant })
    :store16 => :store(Transfer { width: 2, register: a, base: b, offset: constant })
    :store32 => :store(Transfer { width: 4, register: a, base: b, offset: constant })
    :beq => :branch(:equal, a, b, target_site(word))
    :bne => :branch(:unequal, a, b, target_site(word))
    :blt => :branch(:below, a, b, target_site(word))
    :bge => :branch(:at_least, a, b, target_site(word))
  }
}

fn target_site(offset: u32) -> Site fails Problem {
  if offset % instruction_size != 0 { fail :bad_target }
  offset / instruction_size
}
