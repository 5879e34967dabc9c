// The work parties that the player has booked ahead. A promise is a place in a booked crew, and is
// recorded nowhere else, so it can't outlast its booking.
import ./calendar { Day, Week }
import ./jobs { Stage }
import ./party { Party }
import ./people { Household, neighbors }
import ./roster { Roster, Shift }

pub const most_weeks_ahead = 4

// The crew includes the player.
pub data Booking { week: Week, day: Day, stage: Stage, crew: List<Shift>, made_in: Week }

// It was made ahead of its week, and names each person once, for this work at the player's farm.
pub spec fn Booking.is_sound(self) -> Bool {
  @made_in < @week
    and @crew.all_distinct(shift => shift.person)
    and every shift in @crew { shift.is_at(:newcomer, @stage, @day) }
}

// Whether everyone who has promised is on the roster.
pub spec fn Booking.is_on(self, roster: Roster) -> Bool {
  every shift in @crew { shift.person == :you or roster.shifts.has(shift) }
}

pub fn Booking.has_promise_from(self, household: Household) -> Bool {
  household != :newcomer and @crew.any(shift => shift.person.household == household)
}

// The households that have promised.
pub fn Booking.guests(self) -> List<Household> {
  neighbors.filter(neighbor => @has_promise_from(neighbor))
}

// A new week's roster, with all of the crew but the player, whose move is still to come.
pub fn Booking.roster(self) -> Roster {
  proved require @is_sound()
  claim @is_on(result) and result.leaves_player_free()

  var roster = Roster.new()
  for at, shift in @crew {
    invariant every other in roster.shifts { other.person != :you and @crew[..at].has(other) }

    if shift.person != :you { roster.assign(shift) }
  }

  roster
}

// Puts the player on the roster beside the crew. Nobody is asked again, so there are no replies.
pub fn Booking.assemble(self, edit roster: Roster) -> Party {
  proved require roster.leaves_player_free() and @is_sound() and @is_on(roster)
  claim result.host == :newcomer and result.crew == @crew
  claim every shift in @crew { roster.shifts.has(shift) }

  roster.assign(
    @crew.first_where(shift => shift.person == :you) else panic("a host is in the crew")
  )
  Party { host: :newcomer, stage: @stage, day: @day, replies: [], crew: @crew, missing: [] }
}

// Who is let down if it's called off in this week.
pub fn Booking.let_down_in(self, week: Week) -> List<Household> {
  if week == @made_in { [] } else { @guests() }
}
