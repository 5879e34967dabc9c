import ./player

test "a sensible player finishes the farm within four years, and the game ends" (seed: u16) {
  set_time_limit(120s)
  var village = Village(seed), response = Response { text: "" }
  while not response.is_last {
    week = village.week()
    response = respond(edit village, player.next_line(village))
    expect village.week() == week + 1 <= 81
  }

  expect response.text.contains("Your farm is finished. It took {village.week() - 1} weeks")
}

test "the board warns of a crop that's about to spoil" {
  var village = Village(1)
  for _ in 0..5 { _ = respond(edit village, "rest") }
  expect not respond(edit village, "week").text.contains("spoils")
  expect respond(edit village, "call hay").text
    .words()
    .list()
    .join(" ")
    .contains("The hay spoils unless it's done this summer!")
}

test "a strange word can't send codes to the terminal" {
  var village = Village(1)
  expect not respond(edit village, "call \u{1b}[2J").text.contains("\u{1b}")
}
