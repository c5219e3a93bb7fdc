// Follows values through the registers of one function, and reports what it does with them.
import ./accesses { Width }
import ./blocks { Block }
import ./machine { Comparison, Function, Operand, Program, Register, Site, register_count }
import ./span
import ./value { Base, Relation, Value }

pub type Fact =
  | load(address: Value, Width)  // What it loads has the base `:result(site)`.
  | store(address: Value, Width, content: Value)
  | assign(Value, to: Base)
  | address(offset: u32)  // It puts a constant address in a register, if only to compare with.

type Registers = [Value; register_count]

// After this many visits to a block, any bound that's still moving there is dropped. A value can
// then change only a few dozen more times, which keeps the whole analysis nearly linear.
const max_precise_visits = 16

type BlockState {
  entry: List<(Register, Value)>? = none,  // The live registers, once a path has reached the block.
  visits: Int = 0,
  is_queued: Bool = false,
}

// A way out of a block. If it's a branch's, `test` is what holds along it.
type Edge { to: Int, test: Test? = none }
type Test { left: Register, right: Register, comparison: Comparison, is_taken: Bool }

type Walk { program: read Program, blocks: List<Block>, data_size: Size }

pub fn follow(program: Program, function: Function, data_size: Size, report: fn(Site, Fact)) {
  walk = Walk { program, blocks: blocks.split(program, function), data_size }
  states = walk.settle()
  for index, block in walk.blocks {
    registers = walk.run(block, states[index].entry else continue, report)
    for edge in walk.edges(block) {
      for (register, known) in states[edge.to].entry else panic("settle took this edge") {
        arriving = edge.carried(registers, register)
        if arriving.base != known.base {
          report(Site(block.end - 1), :assign(arriving, known.base))
        }
      }
    }
  }
}

// Finds the values at the start of each block.
fn Walk.settle(self) -> List<BlockState> {
  var states = List.filled(@blocks.size, BlockState {}), queue = Heap<Int>()
  states[0].entry = []
  queue.push(0, (a, b) => a < b)
  while queue.pop((a, b) => a < b) is some(index) {
    states[index].is_queued = false
    states[index].visits += 1
    entry = states[index].entry else panic("a queued block has been reached")
    registers = @run(@blocks[index], entry, (_, _) => {})
    for edge in @edges(@blocks[index]) {
      edit state = states[edge.to]
      if @arrive(edit state, edge, registers, is_backward: edge.to <= index)
          and not state.is_queued {
        state.is_queued = true
        queue.push(edge.to, (a, b) => a < b)
      }
    }
  }

  states
}

// Adds what an edge carries to what's known at its end. Returns true if that changed.
fn Walk.arrive(
  self,
  edit state: BlockState,
  edge: Edge,
  registers: Registers,
  is_backward: Bool,
) -> Bool {
  block = @blocks[edge.to]
  var entry = List<(Register, Value)>()
  for number in 0..register_count {
    register = Register(number)
    if block.is_live(register) { entry.push((register, edge.carried(registers, register))) }
  }

  // Every loop has a backward edge, so a block with just one forward edge can forget earlier
  // passes.
  if state.entry is some(before) and (is_backward or block.predecessors.size > 1) {
    for i, (register, known) in before {
      arriving = entry[i].1
      entry[i].1 = if arriving.base != known.base {
        merged: Base = :merged(Site(block.start), register)
        if known.base == merged { known } else { Value.of(merged) }
      } else if state.visits > max_precise_visits {
        known.grown(known.span.widen(arriving.span, none))
      } else if is_backward {
        known.grown(known.span.widen(arriving.span, edge.limit(registers, register)))
      } else {
        known.grown(known.span.join(arriving.span))
      }
    }
  }

  if state.entry is some(current) and current == entry { return false }
  state.entry = entry
  true
}

fn Walk.edges(self, block: Block) -> List<Edge> {
  var edges = List<Edge>()
  for (successor, is_taken) in [(block.next, false), (block.target, true)] {
    var edge = Edge { to: successor else continue }
    if @program.instructions[block.end - 1] is :branch(comparison, left, right, _) {
      edge.test = Test { left, right, comparison, is_taken }
    }

    edges.push(edge)
  }

  edges
}

table relation(comparison: Comparison, is_taken: Bool, is_left: Bool) -> Relation {
  :equal             | true  | _     => :equal
  :unequal           | false | _     => :equal
  :equal or :unequal | _     | _     => :unequal
  :below             | true  | true  => :below
  :below             | true  | false => :above
  :at_least          | false | true  => :below
  :at_least          | false | false => :above
  _                  | _     | true  => :at_least
  _                  | _     | false => :at_most
}

// Returns the register that this one is compared with.
fn Test.other(self, register: Register) -> Register? {
  if register == @left { @right } else if register == @right { @left } else { none }
}

fn Edge.carried(self, registers: Registers, register: Register) -> Value {
  own = registers[register]
  test = @test else return own
  other = test.other(register) else return own
  own.given(relation(test.comparison, test.is_taken, register == test.left), registers[other])
}

// Returns the number at which a loop that takes this edge is likely to stop counting the register.
fn Edge.limit(self, registers: Registers, register: Register) -> Int? {
  other = try (try @test).other(register)
  (try registers[register].relative(registers[other])).high
}

// Returns the registers at the end of the block.
fn Walk.run(self, block: Block, entry: [(Register, Value)], report: fn(Site, Fact)) -> Registers {
  var registers = [value.number(span.exactly(0)); register_count]
  for (register, known) in entry { registers[register] = known }

  for position in block.start..block.end { @step(Site(position), edit registers, report) }

  registers
}

fn Walk.step(self, site: Site, edit registers: Registers, report: fn(Site, Fact)) {
  function = Site(@blocks[0].start)
  match @program.instructions[site] {
    :func(count) => for number in 0..count {
      registers[number] = Value.of(:parameter(function, Register(number)))
    }
    :ret(result) => report(site, :assign(@operand(result, registers), :returned(function)))
    :call(result, callee) => {
      for number in 0..blocks.parameter_count(@program, callee) {
        report(site, :assign(registers[number], :parameter(callee, Register(number))))
      }

      report(site, :assign(Value.of(:returned(callee)), :result(site)))
      registers[result] = Value.of(:result(site))
    }
    :move(result, from) => {
      registers[result] = @operand(from, registers)
      if from is :constant(_) and registers[result].base is :global(offset) {
        report(site, :address(offset))
      }
    }
    :compute(operation, result, left, right) => {
      outcome = value.compute(operation, registers[left], @operand(right, registers), @data_size)
      registers[result] = match outcome {
        :plain(computed) => computed
        :nested(element, index) => {
          report(site, :assign(element, :result(site)))
          Value { base: :result(site), span: index }
        }
      }
    }
    :load(load) => {
      report(site, :load(registers[load.base].displaced(load.offset, @data_size), load.width))
      registers[load.register] = if load.width == 4 {
        Value.of(:result(site))
      } else {
        value.unknown_number()
      }
    }
    :store(store) => {
      address = registers[store.base].displaced(store.offset, @data_size)
      report(site, :store(address, store.width, registers[store.register]))
    }
    :jump(_) | :branch(..) | :out(_) => {}
  }
}

fn Walk.operand(self, operand: Operand, registers: Registers) -> Value {
  match operand {
    :register(register) => registers[register]
    :constant(n) => value.constant(n, @data_size)
  }
}
