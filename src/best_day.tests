import ./diary { Entry }
import ./helpers { called, entries_after, jobs_for_a_party, say }
import ./jobs { Job }
import ./player
import ./village { indebted_to_the_hosts }

// What the hosts who really miss the player take off, if the player calls everyone on that day.
fn offense_given(village: Village, job: Job, day: Day) -> Int {
  entries_after(village, "call {job.name} {day.name}").sum(entry => {
    :noticed(host, absentees) = entry.event else return 0
    if not absentees.has(:newcomer) { 0 } else if host.temper == :proud { 2 } else { 1 }
  })
}

// Compares a call with no day against what really happens on each of the six.
fn check_best_day(village: Village) {
  for job in jobs_for_a_party(village) {
    best = Day.all
      .map(day => called(village, job, day))
      .filter(party => party.is_full())
      .min_by(
        party => (offense_given(village, job, party.day), party.guests().size, Int(party.day))
      )
    expected: List<Entry> = if best is some(party) {
      entries_after(village, "call {job.name} {party.day.name}")
    } else {
      []
    }

    expect entries_after(village, "call {job.name}") == expected
  }
}

test "a call with no day takes the full crew that offends least, whichever hosts are owed" (
  seed: u16,
  spared: Set<Household>,
  sore: Set<Household>,
) {
  set_time_limit(120s)
  for week in 1..=10 {
    check_best_day(indebted_to_the_hosts(seed, week, spared, sore))
  }
}

// The villages above only have a well to dig. Crews differ in size for the barn's timbers.
test "a call with no day takes the full crew that offends least, then the smallest, then the first" {
  var village = Village(each(1..=6))
  _ = say(edit village, each("home field", "home barn"))
  for _ in 0..30 {
    check_best_day(village)
    _ = say(edit village, player.next_line(village))
  }
}

test "two households on Saturday are better than three on Monday" {
  var village = Village(6)
  _ = say(edit village, "home barn")
  expect Day.all.map(day => called(village, :barn, day).guests().size) == [3, 3, 3, 3, 3, 2]
  expect entries_after(village, "call barn") == entries_after(village, "call barn sat")
}
