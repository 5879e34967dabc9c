// The urgent chores that keep a household at home.
import random { Rng }
import ./calendar { Day, Season, Week }
import ./people { Household, neighbors }

// How many favors' worth of pull it takes to draw a household away from a chore. It also sets how
// many days the chore takes.
pub type Urgency = Int where 1 <= it <= 3

// A fever has no urgency, since no pull draws a household away from one.
pub table Trouble | season: Season? | urgency: Urgency? | noun: Str           | excuse: Str {
  lambing         | :spring         | 3                 | "the lambing"       | "The ewes are lambing"
  ditch           | :spring         | 2                 | "a flooded ditch"   | "The ditch has flooded the yard"
  planting        | :spring         | 1                 | "the potatoes"      | "The potatoes have to go in"
  shearing        | :summer         | 2                 | "the shearing"      | "The sheep have to be shorn"
  swarm           | :summer         | 1                 | "swarming bees"     | "The bees are swarming"
  weeds           | :summer         | 1                 | "the turnips"       | "The turnips are choked with weeds"
  apples          | :autumn         | 2                 | "the apple picking" | "The apples are dropping"
  muck            | :autumn         | 1                 | "the muck heap"     | "The muck has to be spread"
  drifts          | :winter         | 2                 | "the snowdrifts"    | "The snow is up to the cowshed eaves"
  woodpile        | :winter         | 2                 | "an empty woodpile" | "We're down to our last logs"
  fever           | none            | none              | "a fever"           | "There's fever in the house"
  elm             | none            | 2                 | "a fallen elm"      | "An elm is down across our gate"
  leak            | none            | 2                 | "a leaking roof"    | "The rain is coming in on the beds"
  fence           | none            | 3                 | "a broken fence"    | "The pigs are out through the fence"
}

// A chore takes the same days in each week, up to and including `last_week`. A fever takes them
// all.
pub data Chore { trouble: Trouble, first_day: Day, last_day: Day, last_week: Week }
  where trouble != :fever or (first_day == :monday and last_day == :saturday)

pub fn Chore.falls_on(self, day: Day) -> Bool { Int(@first_day) <= Int(day) <= Int(@last_day) }

pub type Chores = Map<Household, Chore>

// The village has at most this many chores at a time.
const most_chores = 3

// Drops the chores that have run their course or that the player `ended` last week, and brings this
// week's new ones. Those that were ended don't come straight back, and nor does any fever.
pub fn turn_over(edit chores: Chores, ended: [(Household, Trouble)], week: Week, edit rng: Rng) {
  claim every household, known in old chores {
    known.trouble != :fever
      or chores.get(household)?.trouble != :fever
      or (chores.get(household) == known and known.last_week >= week)
  }

  earlier = copy chores
  chores.retain(
    (household, chore) => chore.last_week >= week and not ended.has((household, chore.trouble))
  )
  for _ in chores.size..most_chores {
    if rng.below(3) == 0 { continue }
    household = rng.choice(neighbors.filter(neighbor => not chores.has(neighbor)))
      else panic("there are more households than chores")
    chore = draw_chore(chores, week, edit rng)
    is_relapse = chore.trouble == :fever and earlier.get(household)?.trouble == :fever
    if not is_relapse and not ended.has((household, chore.trouble)) { chores[household] = chore }
  }
}

fn draw_chore(current: Chores, week: Week, edit rng: Rng) -> Chore {
  likely = Trouble.all.filter(trouble => {
    (trouble.season is none or trouble.season == calendar.season_of(week))
      and not current.any((_, chore) => chore.trouble == trouble)
  })

  trouble = rng.choice(likely) else panic("every season has more troubles than chores")

  days = if trouble.urgency is some(urgency) { urgency + 3 } else { Day.all.size }
  first = rng.below(Day.all.size - days + 1)
  weeks = rng.between(2, 3)
  Chore {
    trouble,
    first_day: Day.all[first],
    last_day: Day.all[first + days - 1],
    last_week: week
      - 1
      + if trouble.season is none {
        weeks
      } else {
        min(weeks, calendar.weeks_left_in_season(week))
      },
  }
}

test "every chore but a fever has an urgency" {
  trouble = each(Trouble.all)
  expect (trouble.urgency is none) == (trouble == :fever)
}

test "chores keep to their season, and never fall to the player" (seed: u32) {
  var chores: Chores = Map(), rng = random.new(seed)
  for week in 1..=40 {
    turn_over(edit chores, [], week, edit rng)
    expect chores.size <= 3 and not chores.has(:newcomer)
    for _, chore in chores {
      expect chore.trouble.season is none or chore.trouble.season == calendar.season_of(week)
      expect week <= chore.last_week <= week + 2 and Day.all.count(day => chore.falls_on(day)) >= 4
    }
  }
}

test "any chore but a fever can begin again as soon as it has run its course" {
  trouble = each(Trouble.fever, :elm, :leak, :fence, :lambing)
  chore = Chore { trouble, first_day: :monday, last_day: :saturday, last_week: 1 }
  var rng = random.new(1), has_returned = false
  for _ in 0..1000 {
    var chores: Chores = Map.of_pairs([(Household.ashby, chore)])
    turn_over(edit chores, [], 2, edit rng)
    if chores.get(:ashby)?.trouble == trouble { has_returned = true }
  }

  expect has_returned == (trouble != :fever)
}
