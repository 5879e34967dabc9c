import ./player

test "a sensible player finishes the farm within four years, and the game ends" (seed: u16) {
  set_time_limit(120s)
  var village = Village(seed), response = Response { text: "" }
  while not response.is_last {
    week = village.week()
    response = respond(edit village, player.next_line(village))
    expect village.week() == week + 1 <= 81
  }

  expect response.text.contains("Your farm is finished. It took {village.week() - 1} weeks")
}
