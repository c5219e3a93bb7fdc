import ./assembler
import ./inference
import ./machine { Program }
import ./placement { Placement }

pub const dungeon: Str = embed "../examples/dungeon.s"

pub fn program_of(source: Str) -> Program { machine.decode(assembler.assemble(source).code) }

pub fn with_placement<T: Owned>(source: Str, look: fn(Placement) -> T) -> T {
  game = assembler.assemble(source)
  look(placement.place(inference.infer(machine.decode(game.code), game.data.size), game.data))
}
