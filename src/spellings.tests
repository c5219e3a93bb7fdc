// Plants a table among text, and reads it with index arithmetic that's spelled at random. However
// it's spelled, just the planted fields are swapped, and the report is that of the plain spelling.
import random { Rng }
import ./analysis { Analysis }
import ./assembler
import ./helpers { compared, without_code_offsets }
import ./machine

type Source = counter | countdown | parameter | loaded(bits: Int)

// A late check comes after the address has been worked out.
type Limit = unlimited | mask | check | late_check
type Index { source: Source, limit: Limit, count: Int, stride: Int }
type Address = constant | passed | loaded

// The indexes are outermost first, and are in r8 and up. The table's address is in r12.
type Plan { indexes: List<Index>, address: Address, width: Int }

fn Plan.draw(edit rng: Rng, levels: Int) -> Plan {
  width = 2 * rng.between(1, 2)
  var indexes = List<Index>(), stride = width + rng.below(12)
  for _ in 0..levels {
    source: Source =
      [Source.counter, :countdown, :parameter, :loaded(8 << rng.below(3))][rng.below(4)]
    is_counted = source is :counter | :countdown
    limit: Limit = if is_counted { :check } else { Limit.all[rng.below(4)] }
    count = if limit is :mask { 2 << rng.below(2) } else { rng.between(2, 4) }
    indexes.insert(0, Index { source, limit, count, stride })

    // An index that nothing limits runs to the end of what holds it, so no text can follow.
    stride = count * stride + if limit is :unlimited { 0 } else { rng.between(1, 9) }
  }

  Plan { indexes, address: Address.all[rng.below(3)], width }
}

// Returns a function that runs `body` for every choice of the indexes.
fn Plan.function(self, body: Str) -> Text {
  var before = "f: func 5\n move r13, r4\n", after = "ret 0\n"
  before.add(match @address {
    :constant => "move r12, table\n"
    :passed => "move r12, r0\n"
    :loaded => "load32 r12, [r15+slot]\n"
  })

  for level in 0..@indexes.size { before.add("move r{8 + level}, r{1 + level}\n") }

  for level, index in @indexes {
    (r, top, done) = ("r{8 + level}", "top{level}", "done{level}")
    (start, end) = match index.source {
      :counter =>
        ("move {r}, 0\n {top}:", "add {r}, {r}, 1\n move r14, {index.count}\n blt {r}, r14, {top}")
      :countdown => ("move {r}, {index.count}\n {top}: sub {r}, {r}, 1", "bne {r}, r15, {top}")
      :parameter => (index.limiting(r, done), "{done}:")
      :loaded(bits) =>
        ("load{bits} {r}, [r15+cells+{4 * level}]\n {index.limiting(r, done)}", "{done}:")
    }

    before.add("{start}\n")
    after = "{end}\n{after}"
  }

  before + body + after
}

fn Index.limiting(self, register: Str, done: Str) -> Text {
  match @limit {
    :unlimited | :late_check => ""
    :mask => "band {register}, {register}, {@count - 1}"
    :check => "move r14, {@count}\n bge {register}, r14, {done}"
  }
}

fn Plan.load(self, address: Str) -> Text {
  var code = ""
  for level, index in @indexes {
    if index.limit is not :late_check { continue }
    code.add(Index { ..index, limit: :check }.limiting("r{8 + level}", "skip") + "\n")
  }

  code + "load{8 * @width} r0, [{address}]\n skip:\n"
}

const table_offset = 40

// Returns the data for the old machine and for the new one.
fn Plan.data(self) -> (List<u8>, List<u8>) {
  size = table_offset + @indexes[0].count * @indexes[0].stride
  var big = List.filled_by(size, at => u8(65 + at % 26)), fields: List<Int> = [table_offset]
  big.store_be32(0, machine.data_start + table_offset)
  for at in 4..16 { big[at] = 0 }

  for index in @indexes {
    fields = fields.flat_map(at => List.filled_by(index.count, i => at + i * index.stride))
  }

  var little = copy big
  for at in fields { little[at..at + @width].reverse() }

  if @address is :loaded { little[..4].reverse() }
  (big, little)
}

fn Plan.analyze(self, body: Str) -> Analysis {
  call = if @address is :passed { "move r0, table\n" } else { "" }
  labels = "slot: zero 4\n cells: zero {table_offset - 4}\n table: zero 1\n"
  source = "func 0\n {call} call r0, f\n ret 0\n{@function(body)}{labels}"
  compared(assembler.assemble(source).code, @data().0)
}

// Multiplies each index by its stride, and adds it to the address, outermost first.
fn Plan.plain_spelling(self) -> Text {
  var code = "move r0, r12\n"
  for level, index in @indexes {
    code.add("mul r1, r{8 + level}, {index.stride}\n add r0, r0, r1\n")
  }

  code + @load("r0")
}

// So many of each index, perhaps with the table's address.
type Amount { factors: List<Int>, has_address: Bool }

type Speller { rng: Rng, code: Text = "", labels: Int = 0 }

// Works the amount out in register `r`, using only those above it.
fn Speller.spell(edit self, r: Int, amount: Amount) {
  divisor = if amount.has_address { 1 } else { amount.divisor() }
  if r == 5 or @rng.chance(0.15 + 0.1 * F64(r)) {
    @multiply_out(r, amount)
  } else if divisor > 1 and @rng.chance(0.6) {
    factor = if divisor % 2 == 0 and @rng.chance(0.7) { 2 } else { divisor }
    @spell(r, Amount { ..amount, factors: amount.factors.map(each => each / factor) })
    @scale(r, r, factor)
  } else {
    sign = if @rng.chance(0.6) { 1 } else { -1 }
    is_on_right = amount.has_address and sign == 1 and @rng.chance(0.5)
    right = amount.factors.map(_ => [0, 0, 1, 1, 2, 4, 5, 16][@rng.below(8)])
    left = List.filled_by(right.size, i => amount.factors[i] - sign * right[i])
    @spell(r, Amount { factors: left, has_address: amount.has_address and not is_on_right })
    detour = if amount.factors.size == 1 and @rng.chance(0.2) { @rng.between(1, 20) } else { 0 }
    if detour > 0 { @code.add("add r{r}, r{r}, {detour}\n") }
    @spell(r + 1, Amount { factors: right, has_address: is_on_right })
    @code.add("{if sign == 1 { "add" } else { "sub" }} r{r}, r{r}, r{r + 1}\n")
    if detour > 0 { @code.add("sub r{r}, r{r}, {detour}\n") }
  }

  if @rng.chance(0.1) { @interrupt() }
}

fn Amount.divisor(self) -> Int {
  var divisor = 0
  for factor in @factors { divisor = divisor.gcd(factor) }

  divisor
}

fn Speller.multiply_out(edit self, r: Int, amount: Amount) {
  @code.add("move r{r}, {if amount.has_address { "r12" } else { "0" }}\n")
  for level, factor in amount.factors {
    if factor == 0 { continue }
    @scale(6, 8 + level, factor.abs())
    @code.add("{if factor > 0 { "add" } else { "sub" }} r{r}, r{r}, r6\n")
  }
}

fn Speller.scale(edit self, to: Int, from: Int, factor: Int) {
  @code.add(match @rng.below(3) {
    0 | 1 if factor == 1 => "move r{to}, r{from}\n"
    0 if factor == 2 => "add r{to}, r{from}, r{from}\n"
    0 | 1 if [2, 4, 8, 16].find(factor) is some(at) => "shl r{to}, r{from}, {at + 1}\n"
    1 => "move r7, {factor}\n mul r{to}, r7, r{from}\n"
    else => "mul r{to}, r{from}, {factor}\n"
  })
}

// Adds code that has nothing to do with the sum: a choice, a loop, or a jump away and back.
fn Speller.interrupt(edit self) {
  @labels += 1
  (a, b, c) = ("a{@labels}", "b{@labels}", "c{@labels}")
  @code.add(match @rng.below(3) {
    0 => "beq r13, r15, {a}\n out r13\n {a}:\n"
    1 => "move r7, 0\n {a}: add r7, r7, 1\n blt r7, r13, {a}\n"
    else => "jump {b}\n {a}: jump {c}\n {b}: beq r13, r15, {c}\n jump {a}\n {c}:\n"
  })
}

fn Plan.random_spelling(self, seed: u64) -> Text {
  var speller = Speller { rng: random.new(seed) }
  is_displaced = @address is :constant and speller.rng.chance(0.3)
  factors = @indexes.map(index => index.stride)
  speller.spell(0, Amount { factors, has_address: not is_displaced })
  speller.code + @load(if is_displaced { "r0+table" } else { "r0" })
}

fn check_spellings(seed: u64, levels: Int) {
  var rng = random.new(seed)
  for _ in 0..20 {
    plan = Plan.draw(edit rng, levels)
    (big, little) = plan.data()
    plain = plan.analyze(plan.plain_spelling())
    expect plain.swaps.convert(big) == little

    body = plan.random_spelling(rng.next())
    spelled = plan.analyze(body)
    if without_code_offsets(spelled.report()) != without_code_offsets(plain.report())
        or spelled.swaps.convert(big) != little {
      panic("{plan.function(body)}\n{spelled.report()}\n{plain.report()}")
    }
  }
}

test "however one index is scaled, just its fields are swapped" (seed: u64) {
  check_spellings(seed, 1)
}

test "however several indexes are added, just their fields are swapped" (seed: u64) {
  check_spellings(seed, each(2, 3))
}
