import ./analysis
import ./assembler
import ./types { Member }

fn inferred(source: Str) -> Inference { analysis.infer(assembler.assemble(source).code, 100) }

// Follows members down from a global, and returns the root of the last one's child.
fn Inference.at(self, global: Int, path: [Member]) -> TypeId {
  var id = @globals[global].1
  for member in path {
    id = (@types.members(id).first_where(((own, _)) => own == member)
      else panic("no {member}")).1.child
  }

  @types.root(id)
}

test "a list's next field points to the type that holds it" {
  found = inferred("""
    func 0
      load32 r0, [r15+head]
    again:
      load16 r1, [r0+4]
      load32 r0, [r0]
      bne r0, r15, again
      ret 0
    head: u32 0
    """)
  node = found.at(0, [:field(0, 4)])
  expect found.at(0, [:field(0, 4), :field(0, 4)]) == node
  expect found.types.members(node).map(((member, _)) => member) == [:field(4, 2), :field(0, 4)]
}

test "a table's element and a lone record share a type, but the record isn't a table" {
  found = inferred("""
    func 1
      mul r0, r0, 12
      add r0, r0, table
      call r0, update
      move r0, boss
      call r0, update
      ret 0
    update: func 1
      load32 r0, [r0+8]
      ret 0
    table: zero 24
    boss: zero 12
    """)
  expect found.at(0, [:array(0, 12, none)]) == found.at(1, [:part(0)])
  expect found.types.members(found.at(1, [:part(0)])).map(((member, _)) => member) == [:field(8, 4)]
}

test "storing null in two fields doesn't merge them" {
  found =
    inferred("func 0\n move r0, a\n store32 r1, [r0]\n store32 r1, [r0+4]\n ret 0\n a: zero 8")
  expect found.at(0, [:field(0, 4)]) != found.at(0, [:field(4, 4)])
  expect found.numbers.is_empty()
}

test "an access through a scrambled pointer is untraced" {
  expect inferred("func 1\n bxor r0, r0, 4\n load8 r0, [r0]\n ret 0").untraced == [2]
}
