// Which day a call takes when the player names none.
import ./calendar { Day }
import ./jobs { Stage }
import ./party { Party }
import ./people { Household }
import ./village { Village }

// How much the hosts who'd miss the player would mind. The player's own party on this day is an
// excuse only for theirs on the same day.
fn offense(village: Village, day: Day) -> Int {
  village.parties
    .filter(party => party.day != day and party.expects(village.now, :newcomer))
    .sum(party => party.host.temper.hurt)
}

// The best day leaves the fewest places empty, then gives the least offense, then takes the fewest
// households. Among equals, it's the earliest.
pub fn best_party(village: Village, stage: Stage, asked: [Household]) -> Party {
  // If any day gives a full crew, so does this one, and it offends the hosts no more.
  claim every day: Day {
    if village.sound_out(stage, day, asked).is_full() {
      result.is_full() and offense(village, result.day) <= offense(village, day)
    }
  }

  village.sound_out_each_day(stage, asked)
      .min_by(party => (party.missing.size, offense(village, party.day), party.guests().size))
    else panic("a week has days")
}
