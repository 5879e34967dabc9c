import ../helpers { rest_until }

test "a loan ends the chore and earns three favors, and the tool is gone for four weeks" {
  var village = Village(1)
  busy = village.now.chores.keys()[0]
  village.now.chores[busy].trouble = :elm
  expect village.play(:lend(:spade, busy)) fails :not_wanted(:spade, _)
  village.play(:lend(:saw, busy))
  expect village.now.memory.owes(busy, :newcomer) == 3 and not village.now.chores.has(busy)

  rest_until(edit village, 4)
  expect village.play(:lend(:saw, busy)) fails :tool_is(:saw, :lent(_, 5))
  expect village.play(:work(:barn, :monday, [])) fails :tool_is(:saw, :lent(_, 5))
  village.play(:rest)
  expect village.open_stage(:barn) == :pegs
}

test "a ladder has to be made before it's lent, and is made only once" {
  var village = Village(1)
  expect village.play(:lend(:ladder, :holt)) fails :tool_is(:ladder, :unmade)
  village.play(:make(:ladder))
  expect village.play(:make(:ladder)) fails :tool_is(:ladder, :at_home)
}
