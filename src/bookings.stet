// The work parties that the player has booked ahead. A promise is a place in a booked crew, and is
// recorded nowhere else, so it can't outlast its booking.
import ./calendar { Day, Week }
import ./jobs { Stage }
import ./people { Household, neighbors }
import ./roster { Shift }

pub const most_weeks_ahead = 4

// The crew includes the player.
pub data Booking { week: Week, day: Day, stage: Stage, crew: List<Shift>, made_in: Week }

pub fn Booking.has_promise_from(self, household: Household) -> Bool {
  household != :newcomer and @crew.any(shift => shift.person.household == household)
}

// The households that have promised.
pub fn Booking.guests(self) -> List<Household> {
  neighbors.filter(neighbor => @has_promise_from(neighbor))
}
