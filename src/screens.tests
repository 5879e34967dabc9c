// Reads the screens as the player does, and compares them with the village that they describe.
import ./diary { Event }
import ./helpers { called, goodwill, jobs_for_a_party, shown, unwrapped }
import ./player { WeeksPlayed, played }
import ./session
import ./village { indebted_to_the_holts }

// Each week's heading and entries, in full. A week with none is left out.
fn page_of(entries: [Entry], weeks: Int) -> Text {
  var text = ""
  for week in 1..=weeks {
    written = entries.filter(entry => entry.week == week)
    if written.is_empty() { continue }
    season = ["spring", "summer", "autumn", "winter"][(week - 1) / 5 % 4]
    text += "Week {week}, {season} of year {(week + 19) / 20}\n"
    for entry in written { text += wording.entry(entry, :full) }
  }

  if text.is_empty() { "The diary has nothing on that yet.\n" } else { text }
}

test "a week's page has all of that week, and nothing from another" (seed: u16) {
  set_time_limit(120s)
  village = played(seed, 22)
  for week in -1..=24 {
    expect shown(village, "diary {week}")
      == page_of(village.diary.filter(entry => entry.week == week), 22)
  }

  expect shown(village, "diary") == shown(village, "diary 22")
  expect shown(village, "diary all") == page_of(village.diary, 22)
}

// Whether the player and this neighbor both have a part in the event.
fn is_dealing(event: Event, neighbor: Household) -> Bool {
  match event {
    :work(party, _) => {
      present = party.crew.map(shift => shift.person.household)
      has_refused =
        party.replies.any(reply => reply.household == neighbor and reply.answer is :no(_))
      present.has(:newcomer)
        and (present.has(neighbor) or (party.host == :newcomer and has_refused))
    }
    :noticed(host, absentees) =>
      [Household.newcomer, neighbor].all(one => one == host or absentees.has(one))
    :helped(other, _) | :remembered(other, _, _) | :lent(_, other, _) | :returned(_, other) =>
      other == neighbor
    :booked(booking) | :called_off(booking, _) =>
      booking.crew.any(shift => shift.person.household == neighbor)
    :lesson(_, _) | :made(_) | :rested | :spoiled(_, _) => false
  }
}

test "a household's page has just the player's dealings with it" (seed: u16) {
  set_time_limit(120s)
  village = played(seed, 22)
  for neighbor in neighbors {
    expect shown(village, "diary {neighbor.name}")
      == page_of(village.diary.filter(entry => is_dealing(entry.event, neighbor)), 22)
  }
}

// The day in the margin that the end of this text falls under, or "" if its week has none yet.
fn latest_day(text: Str) -> Text {
  line = text.lines().last_where(each_line => not each_line.starts_with("     ")) else return ""
  if line.starts_with("Week ") { "" } else { line.trim().first_bytes(3) }
}

// A reader takes a line with no day beside it to belong to the day above.
fn check_days(page: Str, entries: [Entry]) {
  var read_so_far = "", rest = page
  for entry in entries {
    written = wording.entry(entry, :full)
    (skipped, some(after)) = rest.cut_text(written) else panic("the page lacks an entry")
    read_so_far += "{skipped}{written}"
    rest = after
    if entry.day is some(day) { expect latest_day(read_so_far) == day.short }
  }
}

test "on every page, each entry stands under the day on which it happened" (seed: u16) {
  set_time_limit(120s)
  village = played(seed, 22)
  check_days(shown(village, "diary all"), village.diary)
  for neighbor in neighbors {
    check_days(
      shown(village, "diary {neighbor.name}"),
      village.diary.filter(entry => is_dealing(entry.event, neighbor)),
    )
  }
}

// The cells after this label, in the table that `ask` prints.
fn row_of(screen: Str, label: Str) -> List<Text> {
  line = screen.lines().first_where(each_line => each_line.starts_with("  {label} "))
    else panic("there's no such row")
  line.trim().trim_prefix(label).words().map(word => copy word)
}

// The reasons below the table that are this household's, and are given for this day.
fn reasons_for(screen: Str, neighbor: Household, day: Day) -> List<Text> {
  (_, some(below)) = screen.cut_text("not needed.)") else panic("there's no key")
  below.replace("\n            ", " ").lines().filter_map(line => {
    said = try line.strip_prefix("  {neighbor.surname}")
    (words, days) = said.cut('(')
    if days is some(listed_days) and not listed_days.contains(day.short) { return none }
    unwrapped(words)
  })
}

test "ask foretells just what a call brings, with a reason for each refusal" (
  seed: u16,
  weeks: WeeksPlayed,
) {
  set_time_limit(120s)
  village = played(seed, weeks)
  for job in jobs_for_a_party(village) {
    screen = shown(village, "ask {job.name}")
    expect screen.contains("Mon  Tue  Wed  Thu  Fri  Sat")
    for at, day in Day.all {
      party = called(village, job, day)
      expect row_of(screen, "Short by")[at] == "{party.missing.size}"
      for neighbor in neighbors {
        cell = row_of(screen, neighbor.surname)[at]
        given = reasons_for(screen, neighbor, day)
        if village.now.answer(neighbor, :newcomer, day) is :no(reason) {
          expect cell == "-" and given == [wording.refusal(:newcomer, reason)]
          expect party.refusal_by(neighbor) == reason
        } else {
          has_come = party.crew.any(shift => shift.person.household == neighbor)
          expect cell == (if has_come { "YES" } else { "yes" }) and given.is_empty()
        }
      }
    }
  }
}

// What keeps a household from the player's party, even if its goodwill would bring it, going by the
// week's booking and by what it did and said at the neighbors' parties.
fn prior_claim(village: Village, neighbor: Household, day: Day) -> Text? {
  if village.booking_this_week() is some(booking)
      and booking.day == day
      and booking.guests().has(neighbor) {
    return "We're promised to you that day, to {booking.stage.task}."
  }

  if village.now.has_fever(neighbor) { return "There's fever in the house." }
  for party in village.parties.filter(each_party => each_party.day == day) {
    hosts = "the {party.host.surname}s"
    if party.host == neighbor { return "That's our own day to {party.stage.task}." }
    if party.guests().has(neighbor) {
      return "We're promised to {hosts} that day, to {party.stage.task}."
    }

    if party.refusal_by(neighbor) is some(:chore(trouble, _)) {
      return "{trouble.excuse}. We've told {hosts} that we're staying home."
    }
  }

  none
}

fn check_makes_sense(said: [Text], village: Village, neighbor: Household, day: Day) {
  expect said.size <= 1 and said.all(words => not words.contains("newcomer"))
  urgency = village.now.trouble_on(neighbor, day)?.urgency else 0
  if goodwill(village, neighbor) > urgency {
    expect said.first() == prior_claim(village, neighbor, day).map(words => "\"{words}\"")
  } else {
    expect said is [words] and not words.contains("We've told")
  }
}

test "a refusal speaks to the player, and says what holds a household that would have come" (
  seed: u16,
) {
  set_time_limit(120s)
  var village = Village(seed)
  for week in 1..=20 {
    unbooked = jobs_for_a_party(village).filter(job => village.bookings_for(job).is_empty())
    if unbooked.first() is some(job) {
      screen = shown(village, "ask {job.name}")
      for neighbor in neighbors {
        for day in Day.all {
          check_makes_sense(reasons_for(screen, neighbor, day), village, neighbor, day)
        }
      }

      if week % 3 == 0 {
        _ = session.respond(edit village, "book {job.name} {week + 1} wed")
      }
    }

    _ = session.respond(edit village, player.next_line(village))
  }
}

test "the list of neighbors shows the favors and the absences that each remembers" (
  seed: u16,
  weeks: WeeksPlayed,
) {
  set_time_limit(120s)
  village = played(seed, weeks)
  memory = village.now.memory
  accounts = unwrapped(shown(village, "neighbors")).split_text(" Goodwill ").map(part => copy part)
  expect accounts.size == 1 + neighbors.size
  for at, neighbor in neighbors {
    (account, _) = accounts[at + 1].cut('.')
    balance = memory.favors(:newcomer, neighbor) - memory.favors(neighbor, :newcomer)
    expect account.starts_with("{goodwill(village, neighbor)}:")
    expect account.contains("they owe you {balance}") == (balance > 0)
    expect account.contains("you owe them {-balance}") == (balance < 0)
    if memory.grudge(neighbor, :newcomer, village.week()) is some(absence) {
      expect account.contains("missed you in week {absence.week} ")
    } else {
      expect not account.contains("missed you")
    }
  }
}

test "the farm screen lists just the stages that are left, and the tools that are away" (
  seed: u16,
  weeks: WeeksPlayed,
) {
  set_time_limit(120s)
  village = played(seed, weeks)
  screen = unwrapped(shown(village, "farm"))
  for job in jobs.farm_jobs {
    left = job.stages().filter(stage => not village.farm(:newcomer).done.has(stage))
    expect screen.contains("{job.name} Finished.") == left.is_empty()
    expect job.stages().filter(stage => screen.contains("{capitalized(stage.task)}:")) == left
  }

  loans = village.diary.filter_map(entry => {
    :lent(tool, borrower, _) = entry.event else return none
    if entry.week + 4 <= village.week() { return none }
    "{tool.name} (with the {borrower.surname}s until week {entry.week + 4})"
  })

  expect screen.count("(with ") == loans.size and loans.all(loan => screen.contains(loan))
}

test "the farm screen gives each stage's crew, tool and season, and the player's trades" {
  screen = unwrapped(shown(Village(1), "farm"))
  expect screen.contains("Stack the hay: 1 thatcher, 2 teamsters and 5 hands, in summer.")
  expect screen.contains("Dig the cellar: you and a spade, when there's no frost.")
  expect screen.contains("Tools: saw; spade; ladder (not made yet); handcart (not made yet).")
  expect screen.contains("Trades: none yet.")

  var village = Village(3)
  for line in ["help brandt", "help eklund", "help holt"] {
    _ = session.respond(edit village, line)
  }

  expect shown(village, "farm").ends_with("Trades: mason (half learned); thatcher.\n")
}

test "the epilogue gives each side its own favors" {
  text = unwrapped(epilogue(indebted_to_the_holts()))
  expect text.contains("Holt 3 times 1 favor you owe them 2")
  expect text.contains("Ashby 0 times 2 favors they owe you 2")
  expect text.contains("You still owe the Holts.")
}
