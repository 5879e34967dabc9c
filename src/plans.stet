// Which neighbors work on their big jobs this week.
import random { Rng }
import ./answers { Situation }
import ./calendar { Day, Season, Week }
import ./farm { Farm }
import ./jobs { Job, Stage }
import ./party { Invitation, Party, muster }
import ./people { Household, neighbors }

table parties_a_week(season: Season) -> Int {
  :summer or :autumn => 3
  :spring            => 2
  :winter            => 1
}

data Wish { host: Household, stage: Stage, priority: Int }

// Work that's under way comes before new work, and a crop comes before a building.
fn wishes(farm: Farm, week: Week, edit rng: Rng) -> List<Wish> {
  claim every wish in result { wish.host == farm.owner }

  var found = List<Wish>()
  for job in Job.all {
    stage = farm.next_stage(job) else continue
    if not farm.is_ready_for(stage) or not jobs.is_open(stage.window, calendar.season_of(week)) {
      continue
    }

    if stage.is_too_late_in(week) { continue }

    priority = rng.below(10) + 7 * Int(farm.is_under_way(job)) + 4 * Int(job.kind == :crop)
    found.push(Wish { host: farm.owner, stage, priority })
  }

  found
}

// Chooses the week's parties and puts their crews on the roster. A household goes ahead when it's
// one short, in the hope that the newcomer will come, but it puts off a party that's any shorter.
pub fn announce(edit now: Situation, farms: Map<Household, Farm>, edit rng: Rng) -> List<Party> {
  claim if (old now).roster.leaves_player_free() { now.roster.leaves_player_free() }

  // Whoever already has work on a day keeps it, and nobody in their household is given more.
  claim now.roster.builds_on(old now.roster)

  // No household with a fever works at a neighbor's party, or holds one of its own.
  claim every party in result {
    every shift in party.crew { not now.has_fever(shift.person.household) }
  }

  var all = List<Wish>()
  for _, farm in farms {
    invariant every wish in all { not now.has_fever(wish.host) }

    if farm.owner != :newcomer and not now.chores.has(farm.owner) {
      all.append(wishes(farm, now.week, edit rng))
    }
  }

  var parties = List<Party>()
  for wish in all.sorted_by(each_wish => -each_wish.priority) {
    invariant every party in parties {
      every shift in party.crew { not now.has_fever(shift.person.household) }
    }

    if parties.size == parties_a_week(calendar.season_of(now.week)) { break }
    if parties.any(party => party.host == wish.host) { continue }

    day = rng.choice(Day.all.filter(day => now.roster.commitment(wish.host, day) is none))
      else panic("a week has more days than parties")
    party = muster(now, Invitation { host: wish.host, stage: wish.stage, day }, neighbors, [])
    if party.missing.size > 1 { continue }
    prove wish.host != :newcomer
    prove not neighbors.has(:newcomer)
    prove every shift in party.crew { shift.person != :you }
    party.put_on(edit now.roster)
    parties.push(party)
  }

  parties.sorted_by(party => Int(party.day))
}
