// A sensible player for the tests, who goes only by what the screens show.
import ./calendar { Day }
import ./helpers { goodwill }
import ./jobs { Job }
import ./people { Household, neighbors }
import ./session
import ./shed
import ./village { Village }

// The way to do this neighbor a favor, and roughly what it's worth.
fn favor_for(village: Village, neighbor: Household) -> (Text, Int) {
  if village.parties.first_where(party => party.is_open_at(neighbor)) is some(party) {
    return ("help {neighbor.name}", 2 + Int(party.expects(village.now, :newcomer)))
  }

  chore = village.now.chores.get(neighbor) else return ("help {neighbor.name}", 0)
  if shed.cure_for(chore.trouble) is some(tool) and village.shed[tool] == :at_home {
    return ("lend {tool.name} {neighbor.name}", 3)
  }

  ("help {neighbor.name}", 2)
}

// The line to type next.
pub fn next_line(village: Village) -> Text {
  if village.booking_this_week() is some(booking) { return "call {booking.stage.job.name}" }
  in_order: List<Job> = [:wheat, :hay, :field, :well, :barn, :house]
  open = in_order.filter_map(job => {
    village.unbooked_stage(job) catch _ { none }
  })

  for stage in open {
    if stage.is_solo() { return "home {stage.job.name}" }
    if Day.all.any(day => village.sound_out(stage, day, neighbors).is_full()) {
      return "call {stage.job.name}"
    }

    if stage.job.kind == :crop { break }  // Goodwill is saved for the crop.
  }

  if village.shed[:ladder] == :unmade and village.farm(:newcomer).done.has(:walls) {
    return "home ladder"
  }

  neighbor = neighbors.min_by(household => {
    goodwill(village, household) - 2 * favor_for(village, household).1
  }) else panic("there are neighbors")

  favor_for(village, neighbor).0
}

pub type WeeksPlayed = Int where 0 <= it <= 24

// A village some way into a game, with a lazy week now and then to stir up some grudges.
pub fn played(seed: Int, weeks: Int) -> Village {
  var village = Village(seed)
  for week in 1..=weeks {
    _ = session.respond(edit village, if week % 4 == 0 { "rest" } else { next_line(village) })
  }

  village
}
