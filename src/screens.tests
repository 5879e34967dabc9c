// Reads the screens as the player does, and compares them with the village that they describe.
import ./diary { Event }
import ./player
import ./session

// A village some way into a game, with a lazy week now and then to stir up some grudges.
fn played(seed: Int, weeks: Int) -> Village {
  var village = Village(seed)
  for week in 1..=weeks {
    _ = session.respond(
      edit village,
      if week % 4 == 0 { "rest" } else { player.next_line(village) },
    )
  }

  village
}

fn shown(village: Village, line: Str) -> Text {
  var same = copy village
  session.respond(edit same, line).text
}

// Each week's heading and entries, in full. A week with none is left out.
fn page_of(entries: [Entry], weeks: Int) -> Text {
  var text = ""
  for week in 1..=weeks {
    written = entries.filter(entry => entry.week == week)
    if written.is_empty() { continue }
    season = ["spring", "summer", "autumn", "winter"][(week - 1) / 5 % 4]
    text += "Week {week}, {season} of year {(week + 19) / 20}\n"
    for entry in written { text += wording.entry(entry, false) }
  }

  if text.is_empty() { "The diary has nothing on that yet.\n" } else { text }
}

test "a week's page has all of that week, and nothing from another" (seed: u16) {
  set_time_limit(120s)
  village = played(seed, 22)
  for week in -1..=24 {
    expect shown(village, "diary {week}")
      == page_of(village.diary.filter(entry => entry.week == week), 22)
  }

  expect shown(village, "diary") == shown(village, "diary 22")
  expect shown(village, "diary all") == page_of(village.diary, 22)
}

// Whether the player and this neighbor both have a part in the event.
fn is_dealing(event: Event, neighbor: Household) -> Bool {
  match event {
    :work(party, _) => {
      present = party.crew.map(shift => shift.person.household)
      has_refused =
        party.replies.any(reply => reply.household == neighbor and reply.answer is :no(_))
      present.has(:newcomer)
        and (present.has(neighbor) or (party.host == :newcomer and has_refused))
    }
    :noticed(host, absentees) =>
      [Household.newcomer, neighbor].all(one => one == host or absentees.has(one))
    :helped(other, _) | :remembered(other, _, _) | :lent(_, other, _) | :returned(_, other) =>
      other == neighbor
    :lesson(_, _) | :made(_) | :rested | :spoiled(_, _) => false
  }
}

test "a household's page has just the player's dealings with it" (seed: u16) {
  set_time_limit(120s)
  village = played(seed, 22)
  for neighbor in neighbors {
    expect shown(village, "diary {neighbor.name}")
      == page_of(village.diary.filter(entry => is_dealing(entry.event, neighbor)), 22)
  }
}
