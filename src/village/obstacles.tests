test "a job waits for its season, and for the job before it" {
  var village = beloved(1)
  expect village.play(:work(:hay, :monday, neighbors)) fails :out_of_season(:mow)
  expect village.play(:work(:house, :monday, neighbors)) fails :waits_for(:house, :well)
  expect village.play(:work(:roof, :monday, neighbors)) fails :not_yours(:roof)
  expect village.week() == 1
}
