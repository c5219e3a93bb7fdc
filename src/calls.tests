// Games that make an index in one function, and limit and use it in another.
import random { Rng }
import ./assembler
import ./helpers { analyzed, doubt_kinds }
import ./precision { has_only_real_accesses }

test "an index that's scaled in one function and limited in another is listed" {
  found = analyzed("""
    func 0
      load8 r0, [r15+id]
      mul r0, r0, 8
      call r1, relay
      out r1
      load8 r0, [r15+id]
      call r0, times4
      move r1, 16
      bge r0, r1, plain
      shl r0, r0, 1
      load16 r1, [r0+spells]
      out r1
    plain:
      load8 r0, [r15+id]
      call r1, note
      out r1
      ret 0
    relay: func 1
      call r0, price
      ret r0
    price: func 1
      band r0, r0, 30
      load16 r0, [r0+items]
      ret r0
    times4: func 1
      mul r0, r0, 4
      ret r0
    note: func 1
      band r0, r0, 3
      shl r0, r0, 1
      load16 r0, [r0+notes]
      ret r0
    items: zero 32
    spells: zero 32
    notes: u16 440, 494, 523, 587
    id: u8 2
    """)
  expect found.report() == """
    globals
      0x10000000  u16[16], stride 2
      0x10000020  u16[16], stride 2
      0x10000040  u16[4], stride 2
      0x10000048  u8

    doubts
      blurred    code 0x50 may skip some of the elements that it's taken to reach
      blurred    code 0xa8 may skip some of the elements that it's taken to reach

    36 fields to swap, 72 of 73 bytes

    """
}

// Each of these leaves a number in r0, given any byte in r1. "$" is where it's used, if that's in a
// loop, and "#" makes a label unique.
const skipping: List<Text> = [
  "mul r0, r1, 4",
  "mul r0, r1, 3\n add r0, r0, 1",
  "add r0, r1, r1",
  "band r0, r1, 12",
  "band r0, r1, 5",
  "shl r0, r1, 2\n band r0, r0, 15",
  "shl r0, r1, 3\n shr r0, r0, 1",
  "mul r0, r1, 12\n shr r0, r0, 2",
  "shl r0, r1, 2\n bor r0, r0, 1",
  "shr r0, r1, 1\n shl r0, r0, 2\n band r2, r1, 1\n add r0, r0, r2",
  "shr r0, r1, 1\n shl r0, r0, 2\n band r2, r1, 1\n bor r0, r0, r2",
  "shl r0, r1, 2\n bne r1, r15, a#\n move r0, 1\n a#:",
  "shl r0, r1, 2\n bne r1, r15, a#\n call r0, nothing\n a#:",
  "move r0, r1\n move r1, 4\n call r0, product",
  "move r5, 4\n a#: shl r0, r4, 2\n $ add r4, r4, 1\n blt r4, r5, a#",
  "move r5, 16\n a#: move r0, r4\n $ add r4, r4, 4\n blt r4, r5, a#",
  "move r0, 0\n a#: beq r1, r4, b#\n add r0, r0, 4\n b#: add r4, r4, 1\n blt r4, r1, a#",
  "move r0, 0\n a#: add r0, r0, 1\n add r0, r0, 1\n add r4, r4, 1\n blt r4, r1, a#",
]

const unscaled: List<Text> = [
  "move r0, r1",
  "move r0, 8",
  "move r0, 2\n shl r0, r0, 2",
  "mul r0, r1, 1\n add r0, r0, 1",
  "band r0, r1, 15",
  "shl r0, r1, 3\n shr r0, r0, 3",
  "mul r0, r1, 3\n band r0, r0, 15",
  "mul r0, r1, 1103515245\n shr r0, r0, 16",
  "shl r0, r1, 13\n bxor r0, r0, r1",
  "shr r0, r1, 2\n shl r0, r0, 2\n band r2, r1, 3\n add r0, r0, r2",
  "shr r0, r1, 2\n shl r0, r0, 2\n band r2, r1, 3\n bor r0, r0, r2",
  "move r0, 0\n beq r1, r15, a#\n move r0, 8\n a#:",
  "move r0, 99\n a#: bne r1, r4, b#\n move r0, r4\n b#: add r4, r4, 1\n blt r4, r1, a#",
  "move r5, 16\n a#: move r0, r4\n $ add r4, r4, 1\n blt r4, r5, a#",
  "move r0, 0\n a#: beq r1, r4, b#\n add r0, r0, 1\n b#: add r4, r4, 1\n blt r4, r1, a#",
  "shl r0, r1, 2\n store32 r0, [r15+slot]\n load32 r0, [r15+slot]",
]

// What a function on the way may do with r0.
const detours: List<Text> = [
  "",
  "",
  "add r0, r0, 4",
  "bxor r0, r0, 1",
  "band r0, r0, 0xff",
  "move r3, 200\n blt r0, r3, c#\n move r0, 0\n c#:",
  "call r0, same",
  "move r1, r0\n move r0, 2\n call r0, second",
  "move r1, r0\n shl r0, r0, 2\n call r3, same\n move r0, r1\n call r0, same",
]

const library = "same: func 1\n ret r0\n nothing: func 0\n ret 0\n"
  + "product: func 2\n mul r0, r0, r1\n ret r0\n"
  + "second: func 2\n beq r0, r15, back\n sub r0, r0, 1\n call r1, second\n back: ret r1\n"

// Each limits r0, and leaves in r1 the address of one of 16 halfwords.
const limits: List<Text> = [
  "band r0, r0, 15\n shl r0, r0, 1\n add r1, r0, table",
  "shl r0, r0, 1\n move r3, 32\n bge r0, r3, end#\n add r1, r0, table",
  "move r3, 16\n blt r0, r3, d#\n move r0, 15\n d#: shl r0, r0, 1\n add r1, r0, table",
  "shl r0, r0, 1\n add r1, r0, table\n move r3, table+32\n bge r1, r3, end#",
  "load8 r2, [r15+zero]\n add r0, r0, r2\n move r3, 16\n bge r0, r3, end#\n"
    + "shl r0, r0, 1\n add r1, r0, table",
  "band r0, r0, 15\n shl r0, r0, 1\n add r1, r0, table\n bne r0, r15, d#\n move r1, table\n d#:",
]

type Writer { rng: Rng, functions: Text = "", names: Int = 0 }

fn Writer.pick(edit self, choices: [Text]) -> Text {
  @names += 1
  choices[@rng.below(choices.size)].replace("#", "{@names}") + "\n"
}

// Returns the name of a new function.
fn Writer.function(edit self, parameters: Int, body: Str) -> Text {
  @names += 1
  @functions.add("f{@names}: func {parameters}\n {body} ret r0\n")
  "f{@names}"
}

// Returns a function that makes a number, which some returns and then some calls take to `user`.
fn Writer.route(edit self, makers: [Text], user: Str) -> Text {
  var callee = Text(user)
  for _ in 0..@rng.below(3) {
    callee = @function(1, "{@pick(detours)} call r0, {callee}\n")
  }

  (use, maker) = ("call r3, {callee}\n", "load8 r1, [r15+input]\n {@pick(makers)}")
  if maker.contains("$") { return @function(0, maker.replace("$", use)) }
  var body = maker
  for _ in 0..@rng.below(3) { body = "call r0, {@function(0, body)}\n {@pick(detours)}" }

  @function(0, body + use)
}

// Sends a number from each list of makers to one function, which limits it and uses it twice.
fn routed_game(edit rng: Rng, makers: [List<Text>]) -> Text {
  var writer = Writer { rng: random.new(rng.next()) }, main = "func 0\n"
  limit = writer.pick(limits.map(code => "{code}\n load16 r2, [r1]\n store16 r2, [r1]\n end#:"))
  for choices in makers { main.add("call r0, {writer.route(choices, "user")}\n") }

  "{main} ret 0\n user: func 1\n {limit} ret 0\n {writer.functions} {library}"
    + "input: u8 0\n zero: u8 0\n slot: u32 0\n table: zero 32"
}

test "wherever an index is scaled, it adds no access without a doubt" (seed: u64) {
  var rng = random.new(seed)
  for _ in 0..10 {
    _ = has_only_real_accesses(routed_game(edit rng, [skipping]), [List.filled_by(32, n => u8(n))])
  }
}

test "each access by a limited index is listed just if some route to it skips values" (
  seed: u64,
  is_scaled: Bool,
) {
  var rng = random.new(seed)
  for _ in 0..20 {
    var makers = List.filled(rng.between(Int(not is_scaled), 2), unscaled)
    if is_scaled { makers.insert(rng.between(0, makers.size), skipping) }
    source = routed_game(edit rng, makers)
    trace(source)
    code = assembler.assemble(source).code
    listed = analyzed(source).doubts.filter(line => line.starts_with("blurred"))
    store = (code.chunks(8).list().find_where(bytes => bytes[0] == 0x31) else panic("it stores"))
    expected = [store - 1, store].map(site => {
      "blurred    code 0x{(8 * site).hex(1)} may skip some of the elements that it's taken to reach"
    })

    expect listed == if is_scaled { expected } else { [] }
  }
}

const small_data = "\n input: u16 0\n table: zero 64"

test "a scaled index that nothing limits is only guessed" {
  caller = "func 0\n load8 r0, [r15+input]\n shl r0, r0, 2\n call r0, f\n ret 0\n"
  callee = "f: func 1\n {each("", "band r0, r0, 0xff")}\n shl r0, r0, 1\n load16 r0, [r0+table]\n"
  expect doubt_kinds("{caller} {callee} ret 0 {small_data}") == ["guessed"]
}

test "a pointer to an element isn't a scaled index, however its record is then indexed" {
  caller = "func 0\n load8 r1, [r15+input]\n band r0, r1, 3\n shl r0, r0, 4\n add r0, r0, table\n"
  inside = each(
    "band r1, r1, 3\n shl r1, r1, 1\n add r2, r0, r1\n load16 r2, [r2]",
    "band r1, r1, 3\n add r2, r0, r1\n bne r1, r15, a\n move r2, r0\n a: load8 r2, [r2]",
    "add r2, r0, 8\n a: load16 r1, [r0]\n add r0, r0, 2\n blt r0, r2, a",
  )

  expect doubt_kinds("{caller} call r0, f\n ret 0\n f: func 2\n {inside}\n ret 0 {small_data}")
    == []
}

// A line of a function that the skim may take. r4 counts, r9 is a tally, and r6 is the parameter.
fn simple_line(edit rng: Rng, label: Int) -> Text {
  n = [0, 1, 1, 1, 1, 2, 4][rng.below(7)]
  match rng.below(12) {
    0..=2 => "add r9, r9, {n}"
    3..=5 => "beq r8, r15, l{label}\n {simple_line(edit rng, label + 100)}\n l{label}:"
    6 => "move r9, {n}"
    7 => "mul r0, r4, {n - rng.below(2)}\n call r0, {["user", "same"][rng.below(2)]}"
    8 => "mul r0, r4, {n}\n add r0, r0, {["r6", "r7", "table"][rng.below(3)]}\n call r0, user"
    9 => "move r0, r6\n call r7, same"
    10 => "beq r8, r15, l{label}\n ret {["r4", "r9", "r7"][rng.below(3)]}\n l{label}:"
    else => "out r8"
  }
}

test "the skim hands on counts, tallies and parameters as the plain version does" (seed: u64) {
  var rng = random.new(seed)
  for _ in 0..40 {
    var source = "func 0\n load8 r0, [r15+input]\n mul r0, r0, {[1, 1, 4][rng.below(3)]}\n"
      + "call r0, f\n band r0, r0, 3\n load8 r0, [r0+table]\n ret 0\n same: func 1\n ret r0\n"
      + "user: func 1\n band r0, r0, 3\n load8 r0, [r0+table]\n ret 0\n"
      + "f: func 1\n move r6, r0\n load8 r8, [r15+input]\n move r4, {rng.below(2)}\n move r5, 8\n"
    for line in 0..rng.below(2) { source.add("{simple_line(edit rng, line)}\n") }

    source.add("{["", "bge r4, r5, done\n"][rng.below(2)]} top:\n")
    for line in 2..rng.between(3, 6) { source.add("{simple_line(edit rng, line)}\n") }

    source.add("add r4, r4, {[1, 1, 2][rng.below(3)]}\n blt r4, r5, top\n")
    source.add("done: ret {["r4", "r9", "r9", "r6", "r7"][rng.below(5)]}")
    trace(source)
    expect doubt_kinds(source + small_data).count(kind => kind == "blurred") <= 2
  }
}
