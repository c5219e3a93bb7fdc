// Splits a function into basic blocks, and finds which registers each one needs.
part loops

import ./machine { Function, Instruction, Operand, Register, Site }

// One bit for each register.
pub type Registers = u16

// Straight-line code, which is entered only at its start.
pub data Block {
  start: Site,
  end: Site,
  next: u32? = none,    // The block that it falls through to.
  target: u32? = none,  // The block that it jumps or branches to.
  // Every loop has a backward edge, so a block with just one forward edge can forget earlier
  // passes.
  can_merge: Bool = false,
  live: Registers = 0,    // The registers whose values on entry may be read.
  looped: Registers = 0,  // The registers that are written in a loop that starts here.
  counts: Registers = 0,  // Those of them that it changes from one pass to the next.
  // A block that can be reached ranks after all that lead to it, other than by going round a loop.
  rank: u32 = 0,
}

// Visits each live register, with its position among them.
pub inline fn Block.each_live(self, visit: fn(Int, Register)) {
  var rest = @live, position = 0
  while rest != 0 {
    visit(position, Register(rest.trailing_zeros()))
    rest &= rest - 1
    position += 1
  }
}

pub fn Block.is_looped(self, register: Register) -> Bool { @looped & bit(register) != 0 }

// Returns the register's bit if it's one of the counts, or else 0.
pub fn Block.count_in(self, register: Register) -> Registers { @counts & bit(register) }

// The edges into each block, as a chain. Block i's own edges are numbered 2i and 2i + 1.
type Arrivals { latest: List<u32?>, earlier: List<u32?> }

inline fn Arrivals.each_source(self, index: Int, visit: fn(Int)) {
  var next = @latest[index]
  while next is some(edge) {
    visit(edge / 2)
    next = @earlier[edge]
  }
}

inline fn Arrivals.add(edit self, edit blocks: [Block], edge: Int, to: Int) {
  @earlier[edge] = replace(edit @latest[to], u32(edge))
  if @earlier[edge] is not none or edge / 2 >= to { blocks[to].can_merge = true }
}

// The first block starts with the `func` instruction, so nothing leads to it.
pub fn split(function: Function) -> List<Block> {
  (first, instructions) = (function.start, function.instructions[..])

  // Each later block's first instruction is marked, and then given the block's number.
  var numbers = List.filled(instructions.size + 1, u32(0))
  for at, instruction in instructions {
    if instruction.jump_target() is some(target) { numbers[target - first] = 1 }
    if instruction is :branch(..) | :jump(_) | :ret(_) { numbers[at + 1] = 1 }
  }

  var blocks = List<Block>(), start = first
  blocks.reserve_exact(numbers.sum(number => Int(number)))
  for at, edit number in numbers {
    if number == 0 { continue }
    end = Site(first + at)
    blocks.push(Block { start: replace(edit start, end), end })
    number = u32(blocks.size)
  }

  var arrivals = Arrivals {
    latest: List.filled(blocks.size, none),
    earlier: List.filled(2 * blocks.size, none),
  }

  for index in 0..blocks.size {
    last = instructions[blocks[index].end - 1 - first]
    if last.falls_through() {
      blocks[index].next = u32(index + 1)
      arrivals.add(edit blocks, 2 * index, index + 1)
    }

    if last.jump_target() is some(site) {
      blocks[index].target = numbers[site - first]
      arrivals.add(edit blocks, 2 * index + 1, numbers[site - first])
    }
  }

  written = find_live_registers(function, edit blocks, arrivals)
  changed = blocks.map(block => {
    var registers = Registers(0)
    for site in block.start..block.end { registers |= changes(instructions[site - first]) }

    registers
  })

  find_loops(edit blocks, arrivals, written, changed)
  blocks
}

// A block's set only grows, so it's passed back to its predecessors at most once for each register.
// Returns the registers that each block writes.
fn find_live_registers(
  function: Function,
  edit blocks: [Block],
  arrivals: Arrivals,
) -> List<Registers> {
  var written = List.filled(blocks.size, Registers(0))
  for index, edit block in blocks {
    for instruction in function.instructions[
      block.start - function.start..block.end - function.start
    ] {
      block.live |= reads(instruction) & ~written[index]
      written[index] |= writes(instruction)
    }
  }

  var changed = List.filled_by(blocks.size, index => index)
  while changed.pop() is some(index) {
    arrivals.each_source(index, before => {
      live = blocks[before].live | (blocks[index].live & ~written[before])
      if live != blocks[before].live { changed.push(before) }
      blocks[before].live = live
    })
  }

  written
}

fn bit(register: Register) -> Registers { u16(1) << register }

fn operand_bit(operand: Operand) -> Registers {
  if operand is :register(register) { bit(register) } else { 0 }
}

fn reads(instruction: Instruction) -> Registers {
  match instruction {
    :func(_) | :jump(_) => 0
    :ret(operand) | :move(_, operand) => operand_bit(operand)
    :call(_, _, parameter_count) => bit(parameter_count) - 1
    :out(register) => bit(register)
    :compute(_, _, left, right) => bit(left) | operand_bit(right)
    :load(transfer) => bit(transfer.base)
    :store(transfer) => bit(transfer.base) | bit(transfer.register)
    :branch(_, left, right, _) => bit(left) | bit(right)
  }
}

// Masking a register in place gives it the same value on every pass through a loop.
fn changes(instruction: Instruction) -> Registers {
  if instruction is :compute(:band, result, left, right)
      and (result == left or right == :register(result)) {
    return 0
  }

  writes(instruction)
}

fn writes(instruction: Instruction) -> Registers {
  match instruction {
    :func(_) => 0xffff
    :call(result, _, _) | :move(result, _) | :compute(_, result, _, _) => bit(result)
    :load(transfer) => bit(transfer.register)
    :ret(_) | :jump(_) | :out(_) | :store(_) | :branch(..) => 0
  }
}
