// The invented console: its memory, its instructions, and how they're encoded. README.md has the
// format.
import ./accesses { Width }

pub const data_start = 0x1000_0000  // The address at which the console loads the data file.
pub const max_data_size = 16 << 20
pub const max_code_size = 16 << 20
pub const instruction_size = 8
pub const register_count = 16

// In place of a register, this selects the instruction's constant.
pub const constant_operand = 0xff

pub type Register = u8 where it < register_count

// The position of an instruction in the code, counted in instructions.
pub type Site = u32

pub type Operand = register(Register) | constant(i32)

pub table Opcode | byte: u8 {
  func           | 0x01
  ret            | 0x02
  call           | 0x03
  jump           | 0x04
  move           | 0x05
  out            | 0x06
  add            | 0x10
  sub            | 0x11
  mul            | 0x12
  band           | 0x13
  bor            | 0x14
  bxor           | 0x15
  shl            | 0x16
  shr            | 0x17
  load8          | 0x20
  load16         | 0x21
  load32         | 0x22
  store8         | 0x30
  store16        | 0x31
  store32        | 0x32
  beq            | 0x40
  bne            | 0x41
  blt            | 0x42
  bge            | 0x43
}

pub type Operation = add | sub | mul | band | bor | bxor | shl | shr

// Comparisons are unsigned.
pub type Comparison = equal | unequal | below | at_least

// A load or a store, between `register` and the memory at `base + offset`.
pub data Transfer { width: Width, register: Register, base: Register, offset: i32 }

pub type Instruction =
  | func(parameter_count: Register)
  | ret(Operand)
  | call(result: Register, target: Site)
  | jump(target: Site)
  | move(result: Register, Operand)
  | out(Register)
  | compute(Operation, result: Register, left: Register, right: Operand)
  | load(Transfer)
  | store(Transfer)
  | branch(Comparison, left: Register, right: Register, target: Site)

// Returns where a jump or a branch leads.
pub fn Instruction.jump_target(self) -> Site? {
  if self is :jump(target) | :branch(_, _, _, target) { target } else { none }
}

pub fn Instruction.falls_through(self) -> Bool { self is not :ret(_) | :jump(_) }

// A function runs from its `func` instruction up to the next one.
pub data Function { start: Size, end: Size }

// Code in which each call leads to a function, and control can't otherwise leave a function.
pub type Program {
  pub readonly instructions: List<Instruction>,
  pub readonly functions: List<Function>,
}

pub table Problem | message: LogLine {
  incomplete      | "the instruction is cut short"
  bad_opcode      | "there's no such opcode"
  bad_register    | "there's no such register"
  bad_target      | "the target isn't the offset of an instruction"
  no_function     | "the code has to begin with func"
  bad_jump        | "the target is outside the function's body"
  bad_call        | "the target isn't a func instruction"
  runs_on         | "a function has to end with ret or jump"
}

pub data Damaged { offset: Size, problem: Problem }

Damaged is Shown {
  fn text(self) -> LogLine { "code offset 0x{@offset.hex(1)}: {@problem.message}" }
}

pub fn decode(code: [u8]) -> Program fails Damaged {
  var instructions = List<Instruction>()
  for offset in 0..code.size by instruction_size {
    if offset + instruction_size > code.size { fail Damaged { offset, problem: :incomplete } }
    instruction = decode_instruction(code[offset..offset + instruction_size]) catch problem {
      fail Damaged { offset, problem }
    }

    instructions.push(instruction)
  }

  if instructions.first() is not some(:func(_)) {
    fail Damaged { offset: 0, problem: :no_function }
  }

  var functions = List<Function>()
  var start: Size = 0
  for site, instruction in instructions {
    if instructions.get(site + 1) is some(next) and next is not :func(_) { continue }
    if instruction.falls_through() { fail damage_at(site, :runs_on) }
    function = Function { start, end: site + 1 }
    check_targets(instructions, function)
    functions.push(function)
    start = site + 1
  }

  Program { instructions, functions }
}

fn damage_at(site: Int, problem: Problem) -> Damaged {
  require 0 <= site <= 1 << 48

  Damaged { offset: site * instruction_size, problem }
}

fn check_targets(instructions: [Instruction], function: Function) fails Damaged {
  require function.end <= instructions.size

  for site in function.start..function.end {
    instruction = instructions[site]
    if instruction.jump_target() is some(target) and not function.start < target < function.end {
      fail damage_at(site, :bad_jump)
    }

    if instruction is :call(_, callee) and instructions.get(callee) is not some(:func(_)) {
      fail damage_at(site, :bad_call)
    }
  }
}

fn decode_instruction(bytes: [u8]) -> Instruction fails Problem {
  require bytes.size == instruction_size

  opcode = Opcode.all.first_where(each => each.byte == bytes[0]) else fail :bad_opcode
  a = Register.of(bytes[1]) else fail :bad_register
  b = Register.of(bytes[2]) else fail :bad_register
  word = bytes.load_be32(4)
  constant = i32.wrap(word)
  operand: Operand = if bytes[3] == constant_operand {
    :constant(constant)
  } else {
    :register(Register.of(bytes[3]) else fail :bad_register)
  }

  match opcode {
    :func => :func(a)
    :ret => :ret(operand)
    :call => :call(a, target_site(word))
    :jump => :jump(target_site(word))
    :move => :move(a, operand)
    :out => :out(a)
    :add => :compute(:add, a, b, operand)
    :sub => :compute(:sub, a, b, operand)
    :mul => :compute(:mul, a, b, operand)
    :band => :compute(:band, a, b, operand)
    :bor => :compute(:bor, a, b, operand)
    :bxor => :compute(:bxor, a, b, operand)
    :shl => :compute(:shl, a, b, operand)
    :shr => :compute(:shr, a, b, operand)
    :load8 => :load(Transfer { width: 1, register: a, base: b, offset: constant })
    :load16 => :load(Transfer { width: 2, register: a, base: b, offset: constant })
    :load32 => :load(Transfer { width: 4, register: a, base: b, offset: constant })
    :store8 => :store(Transfer { width: 1, register: a, base: b, offset: constant })
    :store16 => :store(Transfer { width: 2, register: a, base: b, offset: constant })
    :store32 => :store(Transfer { width: 4, register: a, base: b, offset: constant })
    :beq => :branch(:equal, a, b, target_site(word))
    :bne => :branch(:unequal, a, b, target_site(word))
    :blt => :branch(:below, a, b, target_site(word))
    :bge => :branch(:at_least, a, b, target_site(word))
  }
}

fn target_site(offset: u32) -> Site fails Problem {
  if offset % instruction_size != 0 { fail :bad_target }
  offset / instruction_size
}
