// Follows values through the registers of one function, and reports what it does with them.
import ./accesses { Width }
import ./blocks { Block }
import ./handovers { Link }
import ./hints { Hints }
import ./machine {
  Comparison, Function, Operand, Program, Register, Site, Transfer, register_count,
}
import ./sums { Finding, Growth, Order, Sum }
import ./tables { Tables, Use }
import ./value { Base, Relation, Value }

pub type Fact =
  | load(address: Value, Width)  // What it loads has the base `:result(site)`.
  | store(address: Value, Width, content: Value)
  | assign(Value, to: Base)
  | blur(Value)           // It uses a pointer that may reach less than this says.
  | address(offset: u32)  // It puts a constant address in a register, if only to compare with.
  | index(Use)            // It indexes a constant address, or steps from one.
  | link(Link)
  | copies(to: Value, from: Value, size: Int)  // It calls a hinted copy.
  | uncarried  // So does this, but the size or a pointer isn't known.
  // It uses a pointer with a limited index, and is blurred if the value of this name is scaled.
  | limited(Value, name: Base, is_pointer: Bool)

type Registers = [Sum; register_count]

// After this many visits to a block, any bound that's still moving there is dropped. A value can
// then change only a few dozen more times, which keeps the whole analysis nearly linear.
const max_precise_visits = 16

type BlockState {
  // The live registers, once a path has reached the block. Only a block that can merge paths keeps
  // them after it's run.
  entry: List<(Register, Sum)>? = none,
  orders: List<Order> = [],
  visits: Int = 0,
  is_queued: Bool = false,
}

// A way out of a block. If it's a branch's, `test` is what holds along it.
type Edge { from: Site, to: Int, is_onward: Bool, test: Test? = none }
type Test { left: Register, right: Register, comparison: Comparison, is_taken: Bool }

type Walk {
  program: read Program,
  blocks: List<Block>,
  data_size: Size,
  tables: read Tables,
  hints: read Hints,
  subtracts: Bool,
  orders: List<Order> = [],  // What holds in the block that's running, or along one of its edges.
}

pub fn follow(
  program: Program,
  function: Function,
  data_size: Size,
  tables: Tables,
  hints: Hints,
  report: fn(Site, Fact),
) {
  var walk = Walk {
    program,
    blocks: blocks.split(program, function, hints.fills),
    data_size,
    tables,
    hints,
    subtracts: program.instructions[function.start..function.end].any(instruction => {
      :compute(operation, _, _, right) = instruction else return false
      if right is :constant(n) { operation is :mul and n < 0 } else { operation is :sub }
    }),
  }

  var states = walk.settle()
  states[0].entry = []
  for index, block in copy walk.blocks {
    walk.orders = states[index].orders
    registers = walk.run(block, states[index].entry else continue, report)
    if not walk.can_merge(index) { states[index].entry = none }
    orders = copy walk.orders
    for edge in walk.edges(block) {
      walk.orders = walk.orders_along(edge, orders, registers)
      findings = edge.findings(registers)
      for (from, to) in findings.flat_map(finding => finding.renamings()) {
        if from != to { report(edge.from, :link(:made(from, to, false))) }
      }

      if not walk.can_merge(edge.to) {
        _ = walk.arrive(edit states[edge.to], edge, registers)
        continue
      }

      for (register, known) in states[edge.to].entry else panic("settle took this edge") {
        if not known.is_named(merged_name(walk.blocks[edge.to], register)) { continue }
        (arriving, base) = (carried(registers[register], findings), known.value().base)
        link(arriving, merged_name(walk.blocks[edge.to], register), edge.from, report)
        if arriving.value().base == base {
          _ = walk.descend(arriving, edge.from, report)
        } else {
          report(edge.from, :assign(walk.resolve(arriving, edge.from, report), base))
        }
      }
    }
  }
}

// Returns where a sum leads, and reports any arrays that it goes through, and any doubt.
fn Walk.resolve(
  self,
  sum: Sum,
  site: Site,
  report: fn(Site, Fact),
  field: i32 = 0,
  is_kept: Bool = true,
) -> Value {
  trust = sum.trust()
  if trust is :lost { return value.unknown_number() }
  reached = @descend(sum, site, report).at_field(field)
  if trust is :blurred or sum.ordered(@orders).falls_before_table(field) {
    report(site, :blur(reached))
  }

  for (name, is_pointer, is_limited) in sum.values() {
    if is_limited and is_kept { report(site, :limited(reached, name, is_pointer)) }
  }

  reached
}

fn link(sum: Sum, to: Base, site: Site, report: fn(Site, Fact)) {
  for (from, is_pointer, _) in sum.values() { report(site, :link(:made(from, to, is_pointer))) }
}

fn hand_on(sum: Sum, to: Base, site: Site, report: fn(Site, Fact)) {
  link(sum, to, site, report)
  if sum.skips_values() { report(site, :link(:scaled(to))) }
}

// Reports the arrays that a sum goes through, and returns where it leads in the innermost.
fn Walk.descend(self, sum: Sum, site: Site, report: fn(Site, Fact)) -> Value {
  innermost = sum.ordered(@orders).resolve((added, element, base) => {
    outer = @in_table(element, sum, added, report)
    report(added, :assign(outer, base))
  })

  @in_table(innermost, sum, site, report)
}

// If one level of a sum indexes a constant address, reports that, and returns it from its table.
fn Walk.in_table(self, level: Value, sum: Sum, site: Site, report: fn(Site, Fact)) -> Value {
  if level.base is not :global(_) or level.span.stride == 0 { return level }
  address = sum.address() else panic("the outermost level has the pointer's base")
  if not 0 <= address.offset <= @data_size { return level }
  use = Use { stride: level.span.stride, address, factor: sum.address_factors().first() }
  report(site, :index(use))
  @tables.locate(level, use)
}

fn merged_name(block: Block, register: Register) -> Base { :merged(Site(block.start), register) }

// Finds the values at the start of each block. Going by rank means that every path to a block has
// arrived before it's first run, so the sums have the same names on every pass.
fn Walk.settle(edit self) -> List<BlockState> {
  var states = List.filled(@blocks.size, BlockState {}), queue = Heap<(u32, Int)>()
  states[0].entry = []
  queue.push((0, 0), (a, b) => a.0 < b.0)
  while queue.pop((a, b) => a.0 < b.0) is some((_, index)) {
    states[index].is_queued = false
    states[index].visits += 1
    entry = states[index].entry else panic("a queued block has been reached")
    registers = @run(@blocks[index], entry, (_, _) => {})
    if not @can_merge(index) { states[index].entry = none }
    orders = copy states[index].orders
    for edge in @edges(@blocks[index]) {
      @orders = @orders_along(edge, orders, registers)
      edit state = states[edge.to]
      if @arrive(edit state, edge, registers) and not state.is_queued {
        state.is_queued = true
        queue.push((@blocks[edge.to].rank, edge.to), (a, b) => a.0 < b.0)
      }
    }
  }

  states
}

// Every loop has a backward edge, so a block with just one forward edge can forget earlier passes.
fn Walk.can_merge(self, index: Int) -> Bool {
  predecessors = @blocks[index].predecessors
  predecessors.size > 1 or predecessors.any(before => before >= index)
}

// Adds what an edge carries to what's known at its end. Returns true if that changed.
fn Walk.arrive(self, edit state: BlockState, edge: Edge, registers: Registers) -> Bool {
  block = @blocks[edge.to]
  findings = edge.findings(registers)
  var entry = List<(Register, Sum)>()
  entry.reserve(block.live.count_ones())
  for number in 0..register_count {
    register = Register(number)
    if block.is_live(register) {
      entry.push((register, carried(registers[register], findings)))
    }
  }

  var orders = copy @orders
  if state.entry is some(before) and @can_merge(edge.to) {
    orders = sums.shared_orders(state.orders, @orders)
    for i, (register, known) in before {
      (arriving, own_name) = (entry[i].1, merged_name(block, register))
      joined = if known.is_named(own_name) {
        none
      } else {
        known.joined(
          arriving,
          own_name,
          name => @growth(state.visits, edge, name, () => edge.stop_for(registers, name)),
        )
      }

      entry[i].1 = joined else known.ordered(state.orders).merged(
        arriving.ordered(@orders),
        own_name,
        @growth(state.visits, edge, own_name, () => edge.stop(registers, register)),
        enters_loop: edge.is_onward and block.is_looped(register),
        is_count: block.count_in(register) != 0,
      )
    }
  } else {
    // What a loop changes gets a name now, though it has had just one value so far.
    for edit (register, sum) in entry {
      if block.is_looped(register) {
        sum = sum.ordered(@orders)
          .entering_loop(merged_name(block, register), block.rank, block.count_in(register))
      }
    }
  }

  if state.entry is some(current) and current == entry and state.orders == orders { return false }
  (state.entry, state.orders) = (entry, orders)
  true
}

// A value that's merged in a loop is widened on an edge that goes back to or past where it's
// merged.
fn Walk.growth(self, visits: Int, edge: Edge, name: Base, stop: fn() -> Int?) -> Growth {
  if visits > max_precise_visits { return :widen(none) }
  if name is :merged(site, _) and @blocks[edge.to].start <= site <= edge.from {
    :widen(stop())
  } else {
    :join
  }
}

fn Walk.edges(self, block: Block) -> List<Edge> {
  var edges = List<Edge>()
  for (successor, is_taken) in [(block.next, false), (block.target, true)] {
    to = successor else continue
    var edge = Edge { from: Site(block.end - 1), to, is_onward: block.rank < @blocks[to].rank }
    if @program.instructions[block.end - 1] is :branch(comparison, left, right, _) {
      edge.test = Test { left, right, comparison, is_taken }
    }

    edges.push(edge)
  }

  edges
}

table relation(comparison: Comparison, is_taken: Bool, is_left: Bool) -> Relation {
  :equal             | true  | _     => :equal
  :unequal           | false | _     => :equal
  :equal or :unequal | _     | _     => :unequal
  :below             | true  | true  => :below
  :below             | true  | false => :above
  :at_least          | false | true  => :below
  :at_least          | false | false => :above
  _                  | _     | true  => :at_least
  _                  | _     | false => :at_most
}

// Returns the register that this one is compared with.
fn Test.other(self, register: Register) -> Register? {
  if register == @left { @right } else if register == @right { @left } else { none }
}

// Returns what the edge's test shows about the indexes in the registers that it compares.
fn Edge.findings(self, registers: Registers) -> List<Finding> {
  test = @test else return []
  [(test.left, test.right), (test.right, test.left)].filter_map(((own, other)) => {
    holds = relation(test.comparison, test.is_taken, own == test.left)
    registers[own].finding(holds, registers[other], :compared(@from, own))
  })
}

fn Walk.orders_along(self, edge: Edge, orders: [Order], registers: Registers) -> List<Order> {
  test = edge.test else return copy orders
  if not @subtracts { return [] }
  holds = relation(test.comparison, test.is_taken, true)
  sums.with_order(orders, registers[test.left], holds, registers[test.right])
}

fn carried(sum: Sum, findings: [Finding]) -> Sum {
  var narrowed = sum
  for finding in findings { narrowed = narrowed.given(finding) }

  narrowed
}

// Returns the number at which a loop that takes this edge is likely to stop counting the register.
fn Edge.stop(self, registers: Registers, register: Register) -> Int? {
  registers[register].stop(registers[try (try @test).other(register)])
}

// The same, for a named index.
fn Edge.stop_for(self, registers: Registers, name: Base) -> Int? {
  test = try @test
  (left, right) = (registers[test.left], registers[test.right])
  left.stop_for(name, right) else right.stop_for(name, left)
}

// Returns the registers at the end of the block.
fn Walk.run(self, block: Block, entry: [(Register, Sum)], report: fn(Site, Fact)) -> Registers {
  var registers = [sums.constant(0, @data_size); register_count]
  for (register, known) in entry { registers[register] = known }

  for position in block.start..block.end { @step(Site(position), edit registers, report) }

  registers
}

fn Walk.step(self, site: Site, edit registers: Registers, report: fn(Site, Fact)) {
  function = Site(@blocks[0].start)
  match @program.instructions[site] {
    :func(count) => for number in 0..count {
      registers[number] = sums.opaque(:parameter(function, Register(number)))
    }
    :ret(result) => {
      returned = @operand(result, registers)
      report(site, :assign(@resolve(returned, site, report), :returned(function)))
      hand_on(returned, :returned(function), site, report)
    }
    :call(result, callee) if @hints.fills.has(callee) => {
      @mention(registers[0], site, report)
      registers[result] = registers[0]
    }
    :call(result, callee) if @hints.copies.has(callee) => {
      @report_copy(registers, site, report)
      registers[result] = registers[0]
    }
    :call(result, callee) => {
      for number in 0..blocks.parameter_count(@program, callee) {
        report(
          site,
          :assign(@resolve(registers[number], site, report), :parameter(callee, Register(number))),
        )
        hand_on(registers[number], :argument(site, Register(number)), site, report)
      }

      report(site, :link(:call(site, callee)))
      report(site, :assign(Value.of(:returned(callee)), :result(site)))
      registers[result] = sums.opaque(:result(site))
    }
    :move(result, from) => {
      registers[result] = @operand(from, registers)
      if from is :constant(n) and value.constant(n, @data_size).base is :global(offset) {
        report(site, :address(@tables.named_by(offset)))
      }
    }
    :compute(operation, result, left, right) => {
      sum = sums.compute(operation, registers[left], @operand(right, registers), site, @data_size)
      if sum.values().any(((name, _, _)) => name == :result(site)) {
        link(registers[left], :result(site), site, report)
        link(@operand(right, registers), :result(site), site, report)
      }

      registers[result] = if @tables.split_sum(sum) is some((element, field)) {
        element.at_field(field)
      } else {
        sum
      }
    }
    :load(load) => {
      report(site, :load(@address(load, site, registers, report), load.width))
      registers[load.register] = sums.loaded(site, load, registers[load.base])
    }
    :store(store) if @hints.fills.has(site) =>
      @mention(registers[store.base].displaced(store.offset, site, @data_size).0, site, report)
    :store(store) => {
      address = @address(store, site, registers, report)
      is_kept = store.width == 4 and address.base is not :number
      content = @resolve(registers[store.register], site, report, is_kept: is_kept)
      report(site, :store(address, store.width, content))
    }
    :branch(_, left, right, _) => for (own, other) in [(left, right), (right, left)] {
      if walk_to(registers[own], registers[other]) is some(use) { report(site, :index(use)) }
    }
    :jump(_) | :out(_) => {}
  }
}

fn Walk.report_copy(self, registers: Registers, site: Site, report: fn(Site, Fact)) {
  size = registers[2].value().as_number().single()
  is_untraced = registers[..2].any(sum => sum.trust() is :lost or sum.value().base is :number)
  if size is none or is_untraced { report(site, :uncarried) }
  if size is some(n) and n != 0 and not is_untraced {
    (to, from) = (@resolve(registers[0], site, report), @resolve(registers[1], site, report))
    report(site, :copies(to, from, n.floor_mod(1 << 32)))
  } else {
    for pointer in registers[..2] { @mention(pointer, site, report) }
  }
}

// A pointer that makes no access still names its object, or its table.
fn Walk.mention(self, pointer: Sum, site: Site, report: fn(Site, Fact)) {
  if pointer.trust() is :lost { return }
  address = pointer.address() else return
  _ = @descend(pointer, site, (at, fact) => if fact is :index(_) { report(at, fact) })
  report(site, :address(@tables.named_by(address.base)))
}

// If a pointer steps from one constant address and is compared with another, returns that use.
fn walk_to(pointer: Sum, limit: Sum) -> Use? {
  (address, end) = (try pointer.address(), try limit.address())
  reached = pointer.value()
  is_walk =
    reached.base is :global(_) and reached.span.stride > 0 and pointer.address_factors().is_empty()
  if not is_walk or limit.value() != Value.of(:global(end.base)) { return none }
  Use { stride: reached.span.stride, address, end: end.base }
}

fn Walk.address(
  self,
  transfer: Transfer,
  site: Site,
  registers: Registers,
  report: fn(Site, Fact),
) -> Value {
  (pointer, field) = registers[transfer.base].displaced(transfer.offset, site, @data_size)
  if @tables.split_sum(pointer) is some((element, offset)) {
    return @resolve(element, site, report, field +% offset)
  }

  @resolve(pointer, site, report, field)
}

fn Walk.operand(self, operand: Operand, registers: Registers) -> Sum {
  match operand {
    :register(register) => registers[register]
    :constant(n) => sums.constant(n, @data_size)
  }
}
