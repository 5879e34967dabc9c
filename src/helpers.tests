// What several files of tests use to play the game and to read its replies.
import ./audit
import ./calendar { Day, Week }
import ./diary { Entry }
import ./jobs { Job }
import ./party { Party }
import ./people { Household }
import ./session
import ./village { Village }

// The text with its wrapping undone.
pub fn unwrapped(text: Str) -> Text { text.words().list().join(" ") }

// Types each of the lines between semicolons, and returns the last reply with its wrapping undone.
pub fn say(edit village: Village, lines: Str) -> Text {
  var reply = ""
  for line in lines.split(';') { reply = session.respond(edit village, line).text }
  unwrapped(reply)
}

// The reply to this line, as it's laid out.
pub fn shown(village: Village, line: Str) -> Text {
  var same = copy village
  session.respond(edit same, line).text
}

pub fn rest_until(edit village: Village, week: Week) {
  while village.week() < week { village.play(:rest) }
}

// The neighbor's goodwill toward the player.
pub fn goodwill(village: Village, neighbor: Household) -> Int {
  village.now.weigh(neighbor, :newcomer, none).total()
}

// The diary's entries for the week, if the player types this line.
pub fn entries_after(village: Village, line: Str) -> List<Entry> {
  var later = copy village
  _ = session.respond(edit later, line)
  copy later.diary[village.diary.size..]
}

// What really happens if the player calls everyone on that day.
pub fn called(village: Village, job: Job, day: Day) -> Party {
  :work(party, _) = audit.players_deed(entries_after(village, "call {job.name} {day.name}"))
    else panic("a named day always goes ahead")
  party
}

pub fn jobs_for_a_party(village: Village) -> List<Job> {
  jobs.farm_jobs.filter(job => (not village.open_stage(job).is_solo()) catch _ { false })
}
