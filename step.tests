fn touching(reads: Str, writes: Str) -> Step { Step.parse("", reads, writes) }

test "names are separated by spaces or commas, and count once" {
  expect touching(" a,b ,\tfork[1] a", "a").accesses == [
    Access { variable: "a", mode: :reads },
    Access { variable: "b", mode: :reads },
    Access { variable: "fork[1]", mode: :reads },
    Access { variable: "a", mode: :writes },
  ]

  expect touching("", " , ").accesses.is_empty()
}

test "steps that share a variable are independent only if both just read it" {
  expect are_independent(touching("x", ""), touching("x", ""))
  expect not are_independent(touching("x", ""), touching("", "x"))
  expect not are_independent(touching("", "x"), touching("x", ""))
  expect not are_independent(touching("", "x"), touching("", "x"))
  expect not are_independent(touching("x", "x"), touching("x", ""))
  expect not are_independent(touching("a b", "c d"), touching("a e d", "f"))
}

test "steps that share no variable are independent" {
  expect are_independent(touching("x", "x"), touching("xx", "X"))
  expect are_independent(touching("", ""), touching("", "x"))
}
