// A work party that the player has booked ahead, as the households and the diary know it. The rules
// for bookings are in village/bookings.stet.
import ./calendar { Day, Week }
import ./jobs { Stage }
import ./people { Household, neighbors }
import ./roster { Shift }

// The crew includes the player. A promise is a place in it, and is recorded nowhere else, so it
// can't outlast its booking.
pub data Booking { week: Week, day: Day, stage: Stage, crew: List<Shift>, made_in: Week }

pub fn Booking.has_promise_from(self, household: Household) -> Bool {
  household != :newcomer and @crew.any(shift => shift.person.household == household)
}

// The households that have promised.
pub fn Booking.guests(self) -> List<Household> {
  neighbors.filter(neighbor => @has_promise_from(neighbor))
}
