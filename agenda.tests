fn branch(name: Size, interruptions: Size) -> Branch {
  Branch { choices: [Choice { step: name, rank: 1 }], interruptions }
}

test "fewer interruptions come first, and then earlier branches" {
  var agenda = Agenda(10)
  for it in [branch(1, 1), branch(2, 0), branch(3, 1), branch(4, 0)] { agenda.add(it) }
  expect [agenda.next(), agenda.next(), agenda.next()] == [branch(2, 0), branch(4, 0), branch(1, 1)]

  for it in [branch(5, 2), branch(6, 1)] { agenda.add(it) }
  expect not agenda.is_done()
  expect [agenda.next(), agenda.next(), agenda.next()] == [branch(3, 1), branch(6, 1), branch(5, 2)]
  expect agenda.is_done()
}

test "an agenda that dropped a branch is never done" {
  var agenda = Agenda(2)
  for name in 0..3 { agenda.add(branch(name, 0)) }
  expect [agenda.next(), agenda.next()] == [branch(0, 0), branch(1, 0)]
  expect not agenda.is_done()
}
