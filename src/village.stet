// The whole game's state. The parts in village/ change it, by `play`, `book` and `cancel`.
part village/bookings
part village/moves
part village/obstacles
part village/parties
part village/tools
part village/weeks

import random { Rng }
import ./answers { Situation }
import ./booking { Booking }
import ./calendar { Day, Season, Week }
import ./chores { Trouble }
import ./diary { Entry, Event }
import ./farm { Farm }
import ./jobs { Job, Stage }
import ./memory { Grudge, Help, Memory }
import ./party { Invitation, Party, muster }
import ./people { Household, Kinship, neighbors }
import ./plans
import ./roster { Roster, Shift, Task }
import ./shed { Shed, Tool, Whereabouts }
import ./trades { Trades }

// Help that comes when it's needed counts for more than a spare hand does.
pub const favors_when_needed = 2

pub type Village {
  pub readonly now: Situation,
  pub readonly parties: List<Party> = [],  // the neighbors', this week
  pub readonly trades: Trades = Trades.new(),
  pub readonly shed: Shed = shed.new(),
  pub readonly diary: List<Entry> = [],
  farms: Map<Household, Farm>,
  rng: Rng,
}
  // Between weeks, the roster holds just the neighbors' plans and promises. `play` puts the player
  // on a copy.
  claim @now.roster.leaves_player_free()

  // Those who have promised a day in this week are on the roster, and no promise is left over from
  // an earlier one.
  claim has_sound_bookings(@now)

  // Help is never forgotten.
  claim every method { @now.memory.keeps_all_help((old self).now.memory) }

pub fn Village.new(seed: Int) -> Village {
  var rng = random.new(seed)
  now = Situation {
    week: 1,
    kinship: draw_kinship(edit rng),
    memory: Memory.new(),
    chores: Map(),
    roster: Roster.new(),
  }

  var farms = Map.of_pairs([(Household.newcomer, Farm.new(:newcomer))])
  for neighbor in neighbors {
    next =
      rng.choice(Stage.all.filter(stage => stage.job.kind != :crop)) else panic("there are stages")
    farms[neighbor] = Farm.established(neighbor, next)
  }

  var village = Village { now, farms, rng }
  village.begin_week([])
  village
}

// The neighbors are related in pairs, and one household is also the player's kin.
fn draw_kinship(edit rng: Rng) -> Kinship {
  var order = copy neighbors
  rng.shuffle(edit order)
  Kinship {
    pairs: order.chunks(2).map(pair => (pair[0], pair[1])) + [(Household.newcomer, order[0])],
  }
}

pub fn Village.week(self) -> Week { @now.week }

pub fn Village.season(self) -> Season { calendar.season_of(@now.week) }

pub fn Village.farm(self, owner: Household) -> read Farm {
  @farms.get(owner) else panic("every household has a farm")
}

pub fn Village.is_won(self) -> Bool {
  jobs.farm_jobs.all(job => @farm(:newcomer).has_finished(job))
}

// Who would come if the player called this party. Calling it gives just this result.
pub fn Village.sound_out(self, stage: Stage, day: Day, asked: [Household]) -> Party {
  muster(@now, Invitation { host: :newcomer, stage, day }, asked, @trades.learned())
}

// The party that each day would give, from Monday to Saturday.
pub fn Village.sound_out_each_day(self, stage: Stage, asked: [Household]) -> List<Party> {
  Day.all.map(day => @sound_out(stage, day, asked))
}

fn Village.note(edit self, day: Day?, take event: Event) {
  @diary.push(Entry { week: @now.week, day, event })
}

fn Village.credit_player(edit self, neighbor: Household, day: Day, task: Task, favors: Size) {
  claim every household: Household { @now.memory.adds_no_blame(old @now.memory, household) }

  @now.record_help(:newcomer, neighbor, Help { favors, week: @now.week, task })
  @note(day, :remembered(neighbor, favors, @now.memory.owes(neighbor, :newcomer)))
}
