// Follows values through the registers of one function, and reports what it does with them.
part handing, routines

import ./blocks { Block }
import ./facts { Collector, HandedIndex, Reach }
import ./hints { Hints }
import ./machine { Comparison, Function, Operand, Register, Site, Transfer, register_count }
import ./sums { Finding, Growth, Orders, Sum }
import ./tables { Tables, Use }
import ./value { Base, Relation, Value }

type Registers = [Sum; register_count]

// After this many visits to a block, any bound that's still moving there is dropped. A value can
// then change only a few dozen more times, which keeps the whole analysis nearly linear.
const max_precise_visits = 16

type BlockState {
  first: u32,  // Where its live registers are in the walk's `entries`.
  // Whether a path has reached the block. Only one that can merge paths keeps its entry once it's
  // run.
  has_entry: Bool = false,
  is_queued: Bool = false,
  visits: u32 = 0,
  orders: Orders = sums.no_orders(),  // What's been compared on every path to its start.
}

// A way out of the block `source`. If it's a branch's, `test` is what holds along it.
type Edge { source: u32, from: Site, to: Int, is_onward: Bool, test: Test? = none }
type Test { left: Register, right: Register, comparison: Comparison, is_taken: Bool }

type Walk {
  function: read Function,
  blocks: [Block],
  data_size: Size,
  tables: read Tables,
  hints: read Hints,
  states: List<BlockState>,
  entries: List<Sum>,
  registers: Registers,  // In the block that's running. Only the live ones mean anything.
  findings: List<Finding> = [],  // What the test shows along the edge that's being taken.
  orders: Orders = sums.no_orders(),  // What's been compared, in that block or along that edge.
  subtracts: Bool,  // If the function doesn't, the order of its indexes isn't worth learning.
}

pub fn follow(
  function: Function,
  data_size: Size,
  tables: Tables,
  hints: Hints,
  edit found: Collector,
) {
  all = blocks.split(function)
  var count = u32(0)
  states = all.map(block => BlockState {
    first: replace(edit count, u32(count + block.live.count_ones())),
  })

  var walk = Walk {
    function,
    blocks: all,
    data_size,
    tables,
    hints,
    states,
    entries: List.filled(count, sums.zero()),
    registers: [sums.zero(); register_count],
    subtracts: function.instructions.any(instruction => match instruction {
      :compute(:sub, _, _, :register(_)) => true
      :compute(:mul, _, _, :constant(factor)) => factor < 0
      else => false
    }),
  }

  walk.settle(edit found)
  walk.states[0].has_entry = true
  for index in 0..all.size {
    if not walk.states[index].has_entry { continue }
    walk.run(index, edit found, is_final: true)
    for is_taken in [false, true] {
      edge = walk.edge(index, is_taken) else continue
      if all[edge.to].can_merge {
        walk.report_merges(edge, edit found)
      } else {
        _ = walk.arrive(edge)
      }

      walk.report_findings(edit found)
    }
  }
}

fn Walk.report_merges(edit self, edge: Edge, edit found: Collector) {
  block = @blocks[edge.to]
  @take_edge(edge)
  block.each_live((position, register) => {
    slot = @states[edge.to].first + position
    if not @entries[slot].is_named(merged_name(block, register)) { return }
    (arriving, base) = (@carried(register), @entries[slot].value().base)
    report_made(arriving, merged_name(block, register), edit found)
    if arriving.value().base == base {
      _ = @descend(arriving, edit found)
    } else {
      @assign(arriving, base, edge.from, edit found)
    }
  })
}

fn Walk.assign(self, sum: Sum, to: Base, site: Site, edit found: Collector) {
  reach = @resolve(sum, site, edit found)
  found.assign(site, reach, to)
}

// Returns where a sum leads, and reports any arrays that it goes through, and any doubt. A pointer
// isn't kept if it's stored where it can't be followed.
fn Walk.resolve(
  self,
  sum: Sum,
  site: Site,
  edit found: Collector,
  field: i32 = 0,
  is_kept: Bool = true,
) -> Reach {
  trust = sum.trust()
  if trust is :lost { return Reach { level: value.unknown_number() } }
  reach = @descend(sum, edit found)
  if reach.level.base is :number { return reach }
  if trust is :blurred or sum.with_order(@orders, ordered => ordered.falls_before_table(field)) {
    found.add(site, :blur(found.pointer(reach, field)))
  } else if is_kept {
    note_limited_indexes(sum, reach, field, site, edit found)
  }

  reach
}

// Reports the arrays that a sum goes through, and returns where it leads in the innermost.
fn Walk.descend(self, sum: Sum, edit found: Collector) -> Reach {
  innermost = sum.with_order(@orders, ordered => ordered.resolve((added, element, base) => {
    outer = @reach_of(element, sum, edit found)
    found.add(added, :enter(found.pointer(outer).reach, base))
  }))

  @reach_of(innermost, sum, edit found)
}

// If one level of a sum indexes a constant address, this reports that.
fn Walk.reach_of(self, level: Value, sum: Sum, edit found: Collector) -> Reach {
  if level.base is not :global(_) or level.span.stride == 0 { return Reach { level } }
  address = sum.address() else panic("the outermost level has the pointer's base")
  if not 0 <= address.offset <= @data_size { return Reach { level } }
  found.add_use(Use { stride: level.span.stride, address, factor: sum.outermost_factor() })
  Reach { level, address: u32(address.offset) }
}

fn merged_name(block: Block, register: Register) -> Base { :merged(Site(block.start), register) }

// Finds the values at the start of each block. Going by rank means that every path to a block has
// arrived before it's first run, so the sums have the same names on every pass.
fn Walk.settle(edit self, edit found: Collector) {
  var queue = Heap<(u32, Int)>()
  queue.push((0, 0), (a, b) => a.0 < b.0)
  while queue.pop((a, b) => a.0 < b.0) is some((_, index)) {
    @states[index].is_queued = false
    @states[index].visits += 1
    @run(index, edit found, is_final: false)
    for is_taken in [false, true] {
      edge = @edge(index, is_taken) else continue
      if @arrive(edge) and not replace(edit @states[edge.to].is_queued, true) {
        queue.push((@blocks[edge.to].rank, edge.to), (a, b) => a.0 < b.0)
      }
    }
  }
}

// Adds what an edge carries to what's known at its end. Returns true if that may have changed.
fn Walk.arrive(edit self, edge: Edge) -> Bool {
  block = @blocks[edge.to]
  is_first = not (replace(edit @states[edge.to].has_entry, true) and block.can_merge)
  var has_changed = is_first
  @take_edge(edge)
  block.each_live((position, register) => {
    slot = @states[edge.to].first + position
    if is_first {
      // What a loop changes gets a name now, though it has had just one value so far.
      arriving = @carried(register)
      @entries[slot] = if block.is_looped(register) {
        arriving.with_order(@orders, ordered => {
          ordered.entering_loop(merged_name(block, register), block.rank, block.count_in(register))
        })
      } else {
        arriving
      }

      return
    }

    grown = if @is_narrowed(register) {
      @grown(@entries[slot], @carried(register), edge, register)
    } else {
      @grown(@entries[slot], @registers[register], edge, register)
    }

    @entries[slot] = grown else return
    has_changed = true
  })

  edit orders = @states[edge.to].orders
  if is_first {
    orders = copy @orders
  } else if orders.joined(@orders) is some(fewer) {
    (orders, has_changed) = (fewer, true)
  }

  has_changed
}

// Returns a sum that covers both, or none if the known one does.
fn Walk.grown(self, known: Sum, arriving: Sum, edge: Edge, register: Register) -> Sum? {
  (own_name, visits) = (merged_name(@blocks[edge.to], register), @states[edge.to].visits)
  if not known.is_named(own_name) {
    match take known.joined(
      arriving,
      own_name,
      name => @growth(visits, edge, name, () => edge.stop_for(@registers, name)),
    ) {
      :covered => return none
      :grown(sum) => return sum
      :unlike => {}
    }
  }

  growth = @growth(visits, edge, own_name, () => edge.stop(@registers, register))
  enters_loop = edge.is_onward and @blocks[edge.to].is_looped(register)
  is_count = @blocks[edge.to].count_in(register) != 0
  known.with_order(@states[edge.to].orders, own => {
    arriving.with_order(
      @orders,
      other => own.merged(other, own_name, growth, enters_loop, is_count),
    )
  })
}

// A value that's merged in a loop is widened on an edge that goes back to or past where it's
// merged.
fn Walk.growth(self, visits: Int, edge: Edge, name: Base, stop: fn() -> Int?) -> Growth {
  if visits > max_precise_visits { return :widen(none) }
  if name is :merged(site, _) and @blocks[edge.to].start <= site <= edge.from {
    :widen(stop())
  } else {
    :join
  }
}

inline fn Walk.edge(self, source: Int, is_taken: Bool) -> Edge? {
  block = @blocks[source]
  to = try (if is_taken { block.target } else { block.next })
  var edge = Edge {
    source: u32(source),
    from: Site(block.end - 1),
    to,
    is_onward: block.rank < @blocks[to].rank,
  }

  if @function.instructions[block.end - 1 - @function.start]
      is :branch(comparison, left, right, _) {
    edge.test = Test { left, right, comparison, is_taken }
  }

  edge
}

table relation(comparison: Comparison, is_taken: Bool, is_left: Bool) -> Relation {
  :equal             | true  | _     => :equal
  :unequal           | false | _     => :equal
  :equal or :unequal | _     | _     => :unequal
  :below             | true  | true  => :below
  :below             | true  | false => :above
  :at_least          | false | true  => :below
  :at_least          | false | false => :above
  _                  | _     | true  => :at_least
  _                  | _     | false => :at_most
}

// Returns the register that this one is compared with.
fn Test.other(self, register: Register) -> Register? {
  if register == @left { @right } else if register == @right { @left } else { none }
}

// Finds what the edge's test shows about the indexes in the registers that it compares.
fn Walk.take_edge(edit self, edge: Edge) {
  @findings.clear()
  @orders = @states[edge.source].orders
  test = edge.test else return
  if @subtracts {
    holds = relation(test.comparison, test.is_taken, true)
    @orders = @orders.given(@registers[test.left], holds, @registers[test.right])
  }

  for (own, other) in [(test.left, test.right), (test.right, test.left)] {
    holds = relation(test.comparison, test.is_taken, own == test.left)
    if holds is :equal or not @is_still_used(@registers[own], @blocks[edge.to]) { continue }
    @findings.push(
      @registers[own].finding(holds, @registers[other], :compared(edge.from, own)) else continue
    )
  }
}

// Whether one of a sum's values is in a register that's live in this block.
fn Walk.is_still_used(self, sum: Sum, block: Block) -> Bool {
  var is_used = false
  block.each_live((_, register) => {
    is_used = is_used or sum.shares_a_value(@registers[register])
  })

  is_used
}

inline fn Walk.is_narrowed(self, register: Register) -> Bool {
  @findings.any(finding => finding.concerns(@registers[register]))
}

inline fn Walk.carried(self, register: Register) -> Sum {
  var narrowed = @registers[register]
  for finding in @findings {
    if finding.concerns(narrowed) { narrowed = narrowed.given(finding) }
  }

  narrowed
}

// Returns the number at which a loop that takes this edge is likely to stop counting the register.
fn Edge.stop(self, registers: Registers, register: Register) -> Int? {
  registers[register].stop(registers[try (try @test).other(register)])
}

// The same, for a named index.
fn Edge.stop_for(self, registers: Registers, name: Base) -> Int? {
  test = try @test
  (left, right) = (registers[test.left], registers[test.right])
  left.stop_for(name, right) else right.stop_for(name, left)
}

// Only the final run of a block reports what it does.
fn Walk.run(edit self, index: Int, edit found: Collector, is_final: Bool) {
  block = @blocks[index]
  @states[index].has_entry = block.can_merge
  @orders = @states[index].orders
  block.each_live((position, register) => {
    edit entry = @entries[@states[index].first + position]
    @registers[register] = if block.can_merge {
      copy entry
    } else {
      replace(edit entry, sums.zero())
    }
  })

  for position in block.start..block.end {
    if is_final { @report(Site(position), edit found) }
    @step(Site(position), edit found, is_final)
  }
}

inline fn Walk.step(edit self, site: Site, edit found: Collector, is_final: Bool) {
  match @function.instructions[site - @function.start] {
    :func(count) => for number in 0..register_count {
      parameter: Base = :parameter(@function.start, Register(number))
      @registers[number] = if number < count { sums.handed(parameter) } else { sums.zero() }
    }
    :call(result, callee, _) if @hints.routines.has(callee) => @registers[result] = @registers[0]
    :call(result, _, _) => @registers[result] = sums.handed(:result(site))
    :move(result, from) => @registers[result] = @operand(from)
    :compute(operation, result, left, right) => {
      sum = sums.compute(operation, @registers[left], @operand(right), site, @data_size)
      assume_whole(sum, edit found)
      if is_final and sum.has(:result(site)) {
        report_made(@registers[left], :result(site), edit found)
        report_made(@operand(right), :result(site), edit found)
      }

      @registers[result] = if @tables.split_sum(sum) is some((element, field)) {
        element.at_field(field)
      } else {
        sum
      }
    }
    :load(load) => @registers[load.register] = sums.loaded(site, load, @registers[load.base])
    :ret(_) | :store(_) | :branch(..) | :jump(_) | :out(_) => {}
  }
}

fn assume_whole(sum: Sum, edit found: Collector) {
  address = sum.address() else return
  sum.each_address_factor(factor => found.assume_whole(address, factor))
}

fn Walk.report(self, site: Site, edit found: Collector) {
  match @function.instructions[site - @function.start] {
    :ret(result) => {
      @assign(@operand(result), :returned(@function.start), site, edit found)
      hand_on(@operand(result), :returned(@function.start), edit found)
    }
    :call(_, callee, _) if @hints.routines.get(callee) is some(routine) => match routine {
      :fills => @mention(@registers[0], site, edit found)
      :copies => @report_copy(site, edit found)
    }
    :call(_, callee, count) => {
      for number in 0..count {
        @assign(@registers[number], :parameter(callee, Register(number)), site, edit found)
        hand_on(@registers[number], :argument(site, Register(number)), edit found)
      }

      found.add_handling(:call(site, callee))
      found.assign(site, Reach { level: Value.of(:returned(callee)) }, :result(site))
    }
    :move(_, :constant(n)) => if value.constant(n, @data_size).base is :global(offset) {
      found.add(site, :address(offset))
    }
    :load(load) => {
      (reach, field) = @address(load, site, edit found)
      access(reach, field, load, site, edit found)

      // A copy's pointer is untraced if this is where it came from.
      if reach.level.base is :number and load.width == 4 and not @hints.routines.is_empty() {
        found.add(site, :assign_number(:result(site)))
      }
    }
    :store(store) if @hints.routines.has(site) => {
      (pointer, _) = @registers[store.base].displaced(store.offset, site, @data_size)
      @mention(pointer, site, edit found)
    }
    :store(store) => {
      (reach, field) = @address(store, site, edit found)
      is_kept = store.width == 4 and reach.level.base is not :number
      content = @resolve(@registers[store.register], site, edit found, is_kept: is_kept)
      access(reach, field, store, site, edit found)
      if is_kept { found.assign(site, content, :result(site)) }
    }
    :branch(_, left, right, _) => for (own, other) in [(left, right), (right, left)] {
      if walk_to(@registers[own], @registers[other]) is some(use) { found.add_use(use) }
    }
    :func(_) | :move(_, :register(_)) | :compute(..) | :jump(_) | :out(_) => {}
  }
}

fn access(reach: Reach, field: i32, transfer: Transfer, site: Site, edit found: Collector) {
  if reach.level.base is :number { return found.add(site, :untraced) }
  pointer = found.pointer(reach, field)
  found.add(
    site,
    if transfer.width == 4 { :transfer(pointer) } else { :access(pointer, u8(transfer.width)) },
  )
}

// If a pointer steps from one constant address and is compared with another, returns that use.
fn walk_to(pointer: Sum, limit: Sum) -> Use? {
  (address, end) = (try pointer.address(), try limit.address())
  reached = pointer.value()
  is_walk =
    reached.base is :global(_) and reached.span.stride > 0 and pointer.outermost_factor() is none
  if not is_walk or limit.value() != Value.of(:global(end.base)) { return none }
  Use { stride: reached.span.stride, address, end: end.base }
}

// Returns where a load or a store leads, and the offset of its field.
fn Walk.address(self, transfer: Transfer, site: Site, edit found: Collector) -> (Reach, i32) {
  (pointer, field) = @registers[transfer.base].displaced(transfer.offset, site, @data_size)
  if @tables.split_sum(pointer) is some((element, offset)) {
    return (@resolve(element, site, edit found, field +% offset), field +% offset)
  }

  reach = @resolve(pointer, site, edit found, field)
  if reach.address is none or not pointer.can_split_late() { assume_whole(pointer, edit found) }
  (reach, field)
}

fn Walk.operand(self, operand: Operand) -> Sum {
  match operand {
    :register(register) => @registers[register]
    :constant(n) => sums.constant(n, @data_size)
  }
}
