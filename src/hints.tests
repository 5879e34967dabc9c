// Checks the game's hints by doing what they suggest.
import random
import ./helpers { say }
import ./jobs { Job }
import ./people { neighbors }
import ./player
import ./village { Village }

// Types the line, and does whatever the reply suggests.
fn check_hint(village: Village, job: Job, line: Str) {
  var later = copy village
  reply = say(edit later, line)
  if reply.cut_text("Try: ").1 is some(hint) {
    outcome = say(edit later, hint)
    expect later.week() > village.week()
      or not (outcome.contains("Try: ") or outcome.contains("booked for"))
  } else if reply.contains("To hear why: ask {job.name}.") {
    (_, some(below)) =
      say(edit later, "ask {job.name}").cut_text("Short by") else panic("there's no table")
    expect not below.cut('(').0.words().has("0")
  } else if reply.cut_text("Do it at home after week ").1 is some(rest) {
    week = rest.trim_suffix(".").to_int() else panic("it names no week")
    while later.week() <= week {
      expect not later.bookings_for(job).is_empty()
      later.play(if later.booking_this_week() is none { :rest } else { :hold_booking })
    }

    expect later.farm(:newcomer).next_stage(job) is some(stage)
      and stage.is_solo()
      and reply.contains(stage.task)
  }
}

test "a hint leads to the work, or to what stands in its way" (seed: u16) {
  set_time_limit(120s)
  var village = Village(seed), rng = random.new(seed)
  for week in 1..=20 {
    for job in jobs.farm_jobs {
      for ahead in 1..=3 {
        if rng.below(3) == 0 { _ = say(edit village, "book {job.name} {week + ahead} sat") }
      }

      named = neighbors[rng.below(neighbors.size)]
      for start in ["home", "call", "ask", "call {named.name}", "book {week + 4} mon"] {
        check_hint(village, job, "{start} {job.name}")
      }
    }

    _ = say(edit village, player.next_line(village))
  }
}
