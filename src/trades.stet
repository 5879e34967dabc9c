// The trades that the player picks up by working beside those who know them.
import ./party { Party }
import ./people { Skill }

pub const lessons_to_learn = 2

pub type Trades { lessons: Map<Skill, Int> }

pub fn Trades.new() -> Trades { Trades { lessons: Map() } }

pub fn Trades.lessons_in(self, trade: Skill) -> Int { @lessons.get(trade) else 0 }

pub fn Trades.learned(self) -> List<Skill> {
  Skill.all.filter(trade => @lessons_in(trade) >= lessons_to_learn)
}

// What a day at this party would teach: of the trades that the player lacks, the one most at work.
pub fn Trades.lesson_at(self, party: Party) -> Skill? {
  Skill.all
    .filter(trade => {
      trade != :hand
        and @lessons_in(trade) < lessons_to_learn
        and party.crew.any(shift => shift.role == trade)
    })
    .min_by(trade => -party.stage.needs(trade))
}

// Returns whether that lesson was the last one needed.
pub fn Trades.study(edit self, trade: Skill) -> Bool {
  @lessons[trade] = @lessons_in(trade) + 1
  @lessons_in(trade) == lessons_to_learn
}
