// Reads the board as the player does, and compares it with what then happens.
import ./helpers { called, entries_after, jobs_for_a_party, rest_until, say, shown, unwrapped }
import ./player { WeeksPlayed, played }
import ./session
import ./village { beloved }

// The line of the board that starts with these words, with its wrapping undone.
fn board_line(village: Village, start: Str) -> Text {
  shown(village, "week")
      .replace("\n    ", " ")
      .lines()
      .map(line => unwrapped(line))
      .first_where(line => line.starts_with(start))
    else panic("the board has no such line")
}

test "the board names the days that give a full crew, and the hosts who'll notice" (
  seed: u16,
  weeks: WeeksPlayed,
) {
  set_time_limit(120s)
  village = played(seed, weeks)
  for job in jobs_for_a_party(village) {
    line = board_line(village, "{job.name} ")
    for day in Day.all {
      expect (line.contains("any day") or line.contains(day.short))
        == called(village, job, day).is_full()
    }
  }

  after_resting = entries_after(village, "rest")
  for party in village.parties.filter(each_party => not each_party.stage.is_solo()) {
    line = board_line(village, "{party.day.short} The {party.host.surname}s {party.stage.task}.")
    expect line.contains("they'll look for you") == after_resting.any(entry => {
      entry.event is :noticed(host, absentees) and host == party.host and absentees.has(:newcomer)
    })
  }
}

test "the board shows each chore on the days for which it may be pleaded" (seed: u16) {
  village = Village(seed)
  for household, chore in village.now.chores {
    days = Day.all.filter(day => village.now.trouble_on(household, day) is not none)
    expect unwrapped(shown(village, "week")).contains(
      "{days[0].short}-{days[days.size - 1].short} The {household.surname}s: {chore.trouble.noun}."
    )
  }
}

test "the board warns of a crop that's about to spoil" {
  var village = Village(1)
  rest_until(edit village, 6)
  expect not say(edit village, "week").contains("spoils")
  expect say(edit village, "call hay").contains("The hay spoils unless it's done this summer!")
}

test "the board warns that hay mown in summer's last week would spoil" {
  var village = Village(1)
  rest_until(edit village, 10)
  expect say(edit village, "week").contains("It's too late to stack it, so the hay would spoil!")
  expect say(edit village, "call hay").contains("Your hay was left too long")
}

test "in a season's last week, the board warns of just the crops that could spoil" {
  crop = each(Job.hay, Job.wheat)
  weeks_between_calls = each(1..=12)
  var village = beloved(1)
  for line in ["home field", "call field", "call field"] { _ = session.respond(edit village, line) }

  call = "call {crop.name}"
  while village.week() <= 40 and not village.farm(:newcomer).has_finished(crop) {
    could_spoil = ["rest", call].any(line => {
      entries_after(village, line).any(entry => entry.event == :spoiled(:newcomer, crop))
    })

    week = village.week()
    is_warned = board_line(village, "{crop.name} ").contains("spoil")
    expect if week % 5 == 0 { is_warned == could_spoil } else { not could_spoil }

    if week % weeks_between_calls == 0 { _ = session.respond(edit village, call) }
    if village.week() == week { village.play(:rest) }
  }
}
