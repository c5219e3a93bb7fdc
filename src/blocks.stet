// Splits a function into basic blocks, and finds which registers each one needs.
part loops

import ./machine { Function, Instruction, Operand, Register }

// One bit for each register.
pub type Registers = u16

// Straight-line code, which is entered only at its start.
pub data Block {
  start: Size,
  end: Size,
  next: Int? = none,    // The block that it falls through to.
  target: Int? = none,  // The block that it jumps or branches to.
  predecessors: List<Int> = [],
  live: Registers = 0,    // The registers whose values on entry may be read.
  looped: Registers = 0,  // The registers that are written in a loop that starts here.
  // A block that can be reached ranks after all that lead to it, other than by going round a loop.
  rank: u32 = 0,
}

pub fn Block.is_live(self, register: Register) -> Bool { @live & bit(register) != 0 }

pub fn Block.is_looped(self, register: Register) -> Bool { @looped & bit(register) != 0 }

// The first block starts with the `func` instruction, so nothing leads to it.
pub fn split(function: Function) -> List<Block> {
  var starts: List<Int> = [function.start]
  for index, instruction in function.instructions {
    site = function.start + index
    if instruction.jump_target() is some(target) { starts.push(target) }
    if instruction is :branch(..) | :jump(_) | :ret(_) { starts.push(site + 1) }
  }

  starts.sort_by_int(site => site)
  starts.dedup()  // The last one is now the function's end.
  var blocks = List.filled_by(starts.size - 1, i => Block { start: starts[i], end: starts[i + 1] })
  for index in 0..blocks.size {
    last = function.instructions[blocks[index].end - 1 - function.start]
    if last.falls_through() {
      blocks[index].next = index + 1
      blocks[index + 1].predecessors.push(index)
    }

    if last.jump_target() is some(site) {
      target = starts.partition_point(start => start < site)
      blocks[index].target = target
      blocks[target].predecessors.push(index)
    }
  }

  written = find_live_registers(function, edit blocks)
  find_loops(edit blocks, written)
  blocks
}

// A block's set only grows, so it's passed back to its predecessors at most once for each register.
// Returns the registers that each block writes.
fn find_live_registers(function: Function, edit blocks: [Block]) -> List<Registers> {
  var written = List.filled(blocks.size, Registers(0))
  for index, edit block in blocks {
    for instruction in function.instructions[
      block.start - function.start..block.end - function.start
    ] {
      block.live |= reads(instruction) & ~written[index]
      written[index] |= writes(instruction)
    }
  }

  var changed = List.filled_by(blocks.size, index => index)
  while changed.pop() is some(index) {
    for i in 0..blocks[index].predecessors.size {
      before = blocks[index].predecessors[i]
      live = blocks[before].live | (blocks[index].live & ~written[before])
      if live != blocks[before].live { changed.push(before) }
      blocks[before].live = live
    }
  }

  written
}

fn bit(register: Register) -> Registers { u16(1) << register }

fn operand_bit(operand: Operand) -> Registers {
  if operand is :register(register) { bit(register) } else { 0 }
}

fn reads(instruction: Instruction) -> Registers {
  match instruction {
    :func(_) | :jump(_) => 0
    :ret(operand) | :move(_, operand) => operand_bit(operand)
    :call(_, _, parameter_count) => bit(parameter_count) - 1
    :out(register) => bit(register)
    :compute(_, _, left, right) => bit(left) | operand_bit(right)
    :load(transfer) => bit(transfer.base)
    :store(transfer) => bit(transfer.base) | bit(transfer.register)
    :branch(_, left, right, _) => bit(left) | bit(right)
  }
}

fn writes(instruction: Instruction) -> Registers {
  match instruction {
    :func(_) => 0xffff
    :call(result, _, _) | :move(result, _) | :compute(_, result, _, _) => bit(result)
    :load(transfer) => bit(transfer.register)
    :ret(_) | :jump(_) | :out(_) | :store(_) | :branch(..) => 0
  }
}
