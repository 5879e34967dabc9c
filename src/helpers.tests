// What several files of tests use to play the game and to read its replies.
import ./calendar { Week }
import ./people { Household }
import ./session
import ./village { Village }

// The text with its wrapping undone.
pub fn unwrapped(text: Str) -> Text { text.words().list().join(" ") }

// Types each of the lines between semicolons, and returns the last reply with its wrapping undone.
pub fn say(edit village: Village, lines: Str) -> Text {
  var reply = ""
  for line in lines.split(';') { reply = session.respond(edit village, line).text }
  unwrapped(reply)
}

pub fn rest_until(edit village: Village, week: Week) {
  while village.week() < week { village.play(:rest) }
}

// The neighbor's goodwill toward the player.
pub fn goodwill(village: Village, neighbor: Household) -> Int {
  village.now.weigh(neighbor, :newcomer, none).total()
}
