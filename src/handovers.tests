// Function 10 returns its second parameter. Function 0 calls it at 1 and 2, and function 20 at 3.
const calls: List<Handling> = [
  :made(:parameter(10, 1), :returned(10), true),
  :call(1, 10),
  :call(2, 10),
  :call(3, 20),
  :made(:result(1), :argument(3, 0), true),
]

test "a scaled argument comes back only to the call that gave it, and goes on from there" {
  found = follow([calls, [:scaled(:argument(1, 1)), :scaled(:argument(2, 0))]])
  expect found.is_scaled(each(Base.parameter(10, 1), :result(1), :parameter(20, 0)), false)
  expect not found.is_scaled(each(Base.result(2), :result(3)), false)
}

test "a scaled result comes back to every call" {
  found = follow([calls, [:scaled(:returned(10))]])
  expect found.is_scaled(each(Base.result(1), :result(2), :parameter(20, 0)), false)
  expect not found.is_scaled(:parameter(10, 1), false)
}

test "a pointer has a scaled index only if that's added to it, and not if it's passed in scaled" {
  is_pointer = each(true, false)
  inner: List<Handling> = [
    :made(:parameter(20, 0), :merged(21, 0), is_pointer),
    :made(:merged(21, 0), :merged(22, 0), true),
  ]

  found = follow([calls, inner, [:scaled(:argument(3, 0))]])
  expect found.is_scaled(:merged(22, 0), false)
  expect found.is_scaled(:merged(22, 0), true) == not is_pointer
}
