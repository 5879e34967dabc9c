// The work parties that the player has booked ahead. A promise is a place in a booked crew, and is
// recorded nowhere else, so it can't outlast its booking.
import ./calendar { Day, Week }
import ./jobs { Stage }
import ./party { Party }
import ./people { Household, neighbors }
import ./roster { Roster, Shift }

pub const most_weeks_ahead = 4

// The crew includes the player.
pub data Booking { week: Week, day: Day, stage: Stage, crew: List<Shift>, made_in: Week }

pub fn Booking.has_promise_from(self, household: Household) -> Bool {
  household != :newcomer and @crew.any(shift => shift.person.household == household)
}

// The households that have promised.
pub fn Booking.guests(self) -> List<Household> {
  neighbors.filter(neighbor => @has_promise_from(neighbor))
}

// A new week's roster, with all of the crew but the player, whose move is still to come.
pub fn Booking.roster(self) -> Roster {
  var roster = Roster.new()
  for shift in @crew {
    if shift.person != :you { roster.assign(shift) }
  }

  roster
}

// Puts the player on the roster beside the crew. Nobody is asked again, so there are no replies.
pub fn Booking.hold(self, edit roster: Roster) -> Party {
  proved require roster.leaves_player_free()

  roster.assign(
    @crew.first_where(shift => shift.person == :you) else panic("a host is in the crew")
  )
  Party { host: :newcomer, stage: @stage, day: @day, replies: [], crew: @crew, missing: [] }
}

// Who is let down if it's called off in this week.
pub fn Booking.let_down_in(self, week: Week) -> List<Household> {
  if week == @made_in { [] } else { @guests() }
}
