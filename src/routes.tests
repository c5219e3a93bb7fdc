// Plants a table that nothing limits, and pointers to its elements that the code reads by several
// routes. Whichever they are, and in whatever order they're found, the whole table is converted.
import random { Rng }
import ./helpers { check_data_and_report }

// How the code gets at the pointer in a player's record.
type Route =
  | direct  // By the pointer's own address.
  | passed  // The record's address is passed to a function.
  | alias   // Another pointer leads to the record.
  | roster  // A table that has to be guessed leads to it, but not from its first element.

// What it does with the pointer. Only `show` gives it the table's type.
type Use = show | peek | print

type Walk = indexed | forward | backward

// The functions and the named objects are put in a random order.
type Game { functions: List<Text> = [], objects: List<(Text, Text)> = [] }

fn Game.add_read(edit self, player: Text, route: Route, use: Use) {
  name = "read{@functions.size}"
  reach = match route {
    :direct => "load32 r0, [r15+{player}+4]"
    :passed => "move r0, {player}\n call r0, {name}\n ret 0\n {name}: func 1\n load32 r0, [r0+4]"
    :alias => "load32 r0, [r15+{player}_alias]\n load32 r0, [r0+4]"
    :roster => "shl r0, r0, 2\n load32 r0, [r0+{player}_roster]\n load32 r0, [r0+4]"
  }

  action = match use {
    :show => "call r0, show"
    :peek => "load32 r0, [r0]"
    :print => "out r0"
  }

  @functions.push("func 1\n {reach}\n {action}\n ret 0\n")
}

fn Game.add_player(edit self, edit rng: Rng, player: Text, target: Text) {
  routes = List.filled_by(rng.between(1, 4), _ => Route.all[rng.below(4)])
  for i, route in routes {
    @add_read(player, route, if i == 0 { :show } else { Use.all[rng.below(3)] })
  }

  @objects.push((player, "u8 78, 65, 77, 69\n u32 {target}\n"))
  if routes.has(:alias) { @objects.push(("{player}_alias", "u32 {player}\n")) }
  if routes.has(:roster) { @objects.push(("{player}_roster", "u32 0, {player}\n")) }
}

// Returns the game's source, and the size of its table.
fn draw_game(edit rng: Rng) -> (Text, Int) {
  (count, has_link, walk) = (rng.between(2, 6), rng.chance(0.6), Walk.all[rng.below(3)])
  stride = if has_link { 12 } else { 8 }
  var game = Game {}, records = ""
  for i in 0..count {
    records.add("u32 {1000 + i}\n u16 {10 + i}\n u8 65, 66\n")
    if has_link {
      records.add(if rng.chance(0.5) { "u32 0\n" } else { "u32 table+{12 * rng.below(count)}\n" })
    }
  }

  game.objects.push(("table", records))
  for i in 0..rng.between(1, 3) {
    game.add_player(edit rng, "player{i}", "table+{stride * rng.below(count)}")
  }

  link = if has_link { "load32 r0, [r0+8]\n call r0, show\n" } else { "" }
  game.functions.push("show: func 1\n load32 r1, [r0]\n load16 r1, [r0+4]\n {link} ret 0\n")
  visit = "again: move r0, r1\n call r0, show"
  game.functions.push(match walk {
    :indexed => "func 1\n mul r0, r0, {stride}\n add r0, r0, table\n call r0, show\n ret 0\n"
    :forward => "func 0\n move r1, table\n {visit}\n add r1, r1, {stride}\n jump again\n"
    :backward => "func 0\n move r1, table+{stride * (count - 1)}\n {visit}\n sub r1, r1, {stride}\n jump again\n"
  })

  rng.shuffle(edit game.functions)
  rng.shuffle(edit game.objects)
  names = game.objects.map(((name, _)) => "move r0, {name}\n").join("")
  data = game.objects.map(((name, lines)) => "{name}:\n{lines}").join("")
  ("func 0\n {names} ret 0\n{game.functions.join("")}{data}", count * stride)
}

test "however the pointers into a table are read, all of it is converted" (seed: u64) {
  var rng = random.new(seed)
  for _ in 0..20 {
    (source, size) = draw_game(edit rng)
    expect check_data_and_report(source).contains(", {size} bytes: nothing limits the array")
  }
}
