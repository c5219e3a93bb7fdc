// Splits a function into basic blocks, and finds which registers each one needs.

import ./machine { Function, Instruction, Operand, Program, Register }

// One bit for each register.
pub type Registers = u16

// Straight-line code, which is entered only at its start.
pub data Block {
  start: Size,
  end: Size,
  next: Int? = none,    // The block that it falls through to.
  target: Int? = none,  // The block that it jumps or branches to.
  predecessors: List<Int> = [],
  live: Registers = 0,    // The registers whose values on entry may be read.
  looped: Registers = 0,  // The registers that are written in a loop that starts here.
  counts: Registers = 0,  // Those of them that it changes from one pass to the next.
  // A block that can be reached ranks after all that lead to it, other than by going round a loop.
  rank: u32 = 0,
}

pub fn Block.is_live(self, register: Register) -> Bool { @live & bit(register) != 0 }

pub fn Block.is_looped(self, register: Register) -> Bool { @looped & bit(register) != 0 }

// Returns the register's bit if it's one of the counts, or else 0.
pub fn Block.count_in(self, register: Register) -> Registers { @counts & bit(register) }

// The first block starts with the `func` instruction, so nothing leads to it.
pub fn split(program: Program, function: Function, fills: [machine.Site]) -> List<Block> {
  var starts: List<Int> = [function.start]
  for site in function.start..function.end {
    instruction = program.instructions[site]
    if instruction.jump_target() is some(target) { starts.push(target) }
    if instruction is :branch(..) | :jump(_) | :ret(_) { starts.push(site + 1) }
  }

  starts.sort_by_int(site => site)
  starts.dedup()  // The last one is now the function's end.
  var blocks = List.filled_by(starts.size - 1, i => Block { start: starts[i], end: starts[i + 1] })
  for index in 0..blocks.size {
    last = program.instructions[blocks[index].end - 1]
    if last.falls_through() {
      blocks[index].next = index + 1
      blocks[index + 1].predecessors.push(index)
    }

    if last.jump_target() is some(site) {
      target = starts.partition_point(start => start < site)
      blocks[index].target = target
      blocks[target].predecessors.push(index)
    }
  }

  written = find_live_registers(program, fills, edit blocks)
  changed = blocks.map(block => {
    var registers = Registers(0)
    for instruction in program.instructions[block.start..block.end] {
      registers |= changes(instruction)
    }

    registers
  })

  find_loops(edit blocks, written, changed)
  blocks
}

// A block's set only grows, so it's passed back to its predecessors at most once for each register.
// Returns the registers that each block writes.
fn find_live_registers(
  program: Program,
  fills: [machine.Site],
  edit blocks: [Block],
) -> List<Registers> {
  var written = List.filled(blocks.size, Registers(0))
  for index, edit block in blocks {
    for instruction in program.instructions[block.start..block.end] {
      block.live |= reads(program, fills, instruction) & ~written[index]
      written[index] |= writes(instruction)
    }
  }

  var changed = List.filled_by(blocks.size, index => index)
  while changed.pop() is some(index) {
    for i in 0..blocks[index].predecessors.size {
      before = blocks[index].predecessors[i]
      live = blocks[before].live | (blocks[index].live & ~written[before])
      if live != blocks[before].live { changed.push(before) }
      blocks[before].live = live
    }
  }

  written
}

fn bit(register: Register) -> Registers { u16(1) << register }

fn operand_bit(operand: Operand) -> Registers {
  if operand is :register(register) { bit(register) } else { 0 }
}

fn reads(program: Program, fills: [machine.Site], instruction: Instruction) -> Registers {
  match instruction {
    :func(_) | :jump(_) => 0
    :ret(operand) | :move(_, operand) => operand_bit(operand)
    :call(_, callee) if fills.has(callee) => bit(0)
    :call(_, callee) => bit(parameter_count(program, callee)) - 1
    :out(register) => bit(register)
    :compute(_, _, left, right) => bit(left) | operand_bit(right)
    :load(transfer) => bit(transfer.base)
    :store(transfer) => bit(transfer.base) | bit(transfer.register)
    :branch(_, left, right, _) => bit(left) | bit(right)
  }
}

// Masking a register in place gives it the same value on every pass through a loop.
fn changes(instruction: Instruction) -> Registers {
  if instruction is :compute(:band, result, left, right)
      and (result == left or right == :register(result)) {
    return 0
  }

  writes(instruction)
}

fn writes(instruction: Instruction) -> Registers {
  match instruction {
    :func(_) => 0xffff
    :call(result, _) | :move(result, _) | :compute(_, result, _, _) => bit(result)
    :load(transfer) => bit(transfer.register)
    :ret(_) | :jump(_) | :out(_) | :store(_) | :branch(..) => 0
  }
}

pub fn parameter_count(program: Program, callee: machine.Site) -> Register {
  :func(count) = program.instructions[callee] else panic("decode has checked every call")
  count
}

// Ranks a function's blocks, and finds which registers each loop writes, in nearly linear time.

// When a depth-first search entered and left a block. Both are 0 if it never got there.
type Visit { entered: Int = 0, left: Int = 0 }

fn Visit.is_within(self, other: Visit) -> Bool { other.entered <= @entered and @left <= other.left }

// A loop that can be entered in the middle may write more registers than this finds.
fn find_loops(edit blocks: [Block], take written: List<Registers>, take changed: List<Registers>) {
  (visits, finished) = search(blocks)

  // Inner loops come first. Each then stands for all its blocks, so that none is walked twice.
  var owners = List.filled_by(blocks.size, index => index), pending = List<Int>()
  for position, head in finished {
    blocks[head].rank = u32(finished.size - 1 - position)
    pending.extend(blocks[head].predecessors)
    while pending.pop() is some(index) {
      member = outermost(edit owners, index)
      if not visits[member].is_within(visits[head]) { continue }
      blocks[head].looped |= written[head] | written[member]
      blocks[head].counts |= changed[head] | changed[member]
      if member != head {
        owners[member] = head
        pending.extend(blocks[member].predecessors)
      }
    }

    written[head] |= blocks[head].looped
    changed[head] |= blocks[head].counts
  }
}

// Returns each block's visit, and the blocks in the order in which the search left them.
fn search(blocks: [Block]) -> (List<Visit>, List<Int>) {
  var visits = List.filled(blocks.size, Visit {}), finished = List<Int>()
  var path: List<Int> = [0], clock = 1
  visits[0].entered = clock
  while path.last() is some(index) {
    clock += 1

    // Searching the later successor first keeps the ranks close to the order of the code.
    next = unvisited(visits, blocks[index].next) else -1
    successor = max(next, unvisited(visits, blocks[index].target) else -1)
    if successor >= 0 {
      visits[successor].entered = clock
      path.push(successor)
    } else {
      visits[index].left = clock
      finished.push(index)
      _ = path.pop()
    }
  }

  (visits, finished)
}

fn unvisited(visits: [Visit], index: Int?) -> Int? {
  if visits[try index].entered == 0 { index } else { none }
}

// Returns the head of the outermost loop so far that holds the block, or else the block.
fn outermost(edit owners: [Int], index: Int) -> Int {
  var at = index
  while owners[at] != at {
    owners[at] = owners[owners[at]]
    at = owners[at]
  }

  at
}
