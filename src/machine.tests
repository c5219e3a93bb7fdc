import codec

fn decoded(hex: Str) -> List<Function> {
  decode(codec.from_hex(hex.replace(" ", "")) else panic("the test's hex is valid"))
}

const func = "01000000 00000000"
const ret = "020000ff 00000000"

test "the format, worked by hand" {
  functions = decoded(
    "{func} 21010200 fffffffc 120304ff 0000000c 42010200 00000008 03050000 00000030 {ret}"
      + "01020000 00000000 02000001 00000000"
  )
  expect functions.flat_map(function => function.instructions) == [
    :func(0),
    :load(Transfer { width: 2, register: 1, base: 2, offset: -4 }),
    :compute(:mul, 3, 4, :constant(12)),
    :branch(:below, 1, 2, 1),
    :call(5, 6, 2),
    :ret(:constant(0)),
    :func(2),
    :ret(:register(1)),
  ]
  expect functions.map(function => (function.start, function.instructions.size)) == [(0, 6), (6, 2)]
}

test "damaged code is refused, with the place and the reason" {
  cases: List<(Text, Size, Problem)> = [
    ("", 0, :no_function),
    (ret, 0, :no_function),
    (func, 0, :runs_on),
    ("{func} 0200", 8, :incomplete),
    ("{func} ee000000 00000000", 8, :bad_opcode),
    ("{func} 02000010 00000000", 8, :bad_register),
    ("{func} 04000000 00000009", 8, :bad_target),
    ("{func} 04000000 00000000", 8, :bad_jump),
    ("{func} 04000000 00000018 {func} {ret}", 8, :bad_jump),
    ("{func} 03000000 00000010 {ret}", 8, :bad_call),
    ("{func} 03000000 00001000 {ret}", 8, :bad_call),
    ("{func} 06000000 00000000 {func} {ret}", 8, :runs_on),
  ]
  for (hex, offset, problem) in cases {
    _ = decoded(hex) catch damage {
      expect damage == Damaged { offset, problem }
      continue
    }

    panic("{hex} was accepted")
  }
}
