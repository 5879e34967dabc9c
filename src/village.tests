import ./answers { favors, fever_until, quiet_week }
import ./helpers { rest_until }

// A village in which every neighbor owes the player more than any chore could outweigh.
pub fn beloved(seed: Int) -> Village {
  var village = Village(seed)
  for neighbor in neighbors { village.now.record_help(:newcomer, neighbor, favors(50)) }
  village
}

// In week 2, with favors running both ways.
pub fn indebted_to_the_holts() -> Village {
  var village = Village(1)
  village.play(:rest)
  village.now.record_help(:holt, :newcomer, favors(3))
  village.now.record_help(:newcomer, :holt, favors(1))
  village.now.record_help(:newcomer, :ashby, favors(2))
  village
}

// In that week, the player owes all of its hosts but the `spared`, and everyone else is willing.
// The `sore` already hold an absence against the player.
pub fn indebted_to_the_hosts(
  seed: Int,
  week: Week,
  spared: Set<Household>,
  sore: Set<Household>,
) -> Village {
  var village = beloved(seed)
  rest_until(edit village, week)
  for host in village.parties.map(party => party.host) {
    if not spared.has(host) { village.now.record_help(host, :newcomer, favors(51)) }
    if sore.has(host) {
      village.now.memory.record_grudge(host, :newcomer, Grudge {
        cause: :absence,
        week,
        stage: :hew,
      })
    }
  }

  village
}

// Calls everyone, on a day when they'd make a full crew.
fn Village.advance(edit self, job: Job) {
  stage = @open_stage(job)
  day = Day.all.first_where(day => @sound_out(stage, day, neighbors).is_full()) else panic("no day")
  @play(:work(job, day, neighbors))
}

test "the first stage of the field is a week's work at home" {
  var village = Village(1)
  village.play(:work(:field, :monday, []))
  expect village.week() == 2 and village.farm(:newcomer).next_stage(:field) == :fell
}

test "a party that nobody is asked to builds nothing" {
  var village = beloved(1)
  village.play(:work(:well, :monday, []))
  expect village.week() == 2 and village.farm(:newcomer).next_stage(:well) == :shaft
}

test "each household that comes is owed one favor" {
  var village = beloved(1)
  village.advance(:well)
  expect village.farm(:newcomer).next_stage(:well) == :lining
  expect neighbors.map(neighbor => village.now.memory.favors(neighbor, :newcomer)).sorted()
    == [0, 0, 0, 0, 0, 0, 1, 1]
}

test "a job waits for its season, and for the job before it" {
  var village = beloved(1)
  expect village.play(:work(:hay, :monday, neighbors)) fails :out_of_season(:mow)
  expect village.play(:work(:house, :monday, neighbors)) fails :waits_for(:house, :well)
  expect village.play(:work(:roof, :monday, neighbors)) fails :not_yours(:roof)
  expect village.week() == 1
}

test "hay that's only mown spoils when summer ends, and stacked hay keeps for good" {
  var village = beloved(1)
  rest_until(edit village, 10)
  village.advance(:hay)
  expect village.farm(:newcomer).next_stage(:hay) == :mow
  expect village.diary.has(Entry { week: 10, day: none, event: :spoiled(:newcomer, :hay) })

  rest_until(edit village, 29)
  village.advance(:hay)
  village.advance(:hay)
  rest_until(edit village, 46)
  expect village.open_stage(:hay) fails :finished(:hay)
}

test "sown wheat stands until autumn ends" {
  var village = beloved(1)
  for _ in 0..3 { village.advance(:field) }
  village.advance(:wheat)
  rest_until(edit village, 15)
  expect village.open_stage(:wheat) == :reap
  village.play(:rest)
  expect village.farm(:newcomer).next_stage(:wheat) == :sow
}

// For each day's work in that year, whether it finished its stage.
fn Village.outcomes_in(self, year: Int) -> List<Bool> {
  @diary.filter_map(entry => {
    :work(_, is_built) = entry.event else return none
    if calendar.year_of(entry.week) == year { is_built } else { none }
  })
}

test "the neighbors go on building, year after year" (seed: u16) {
  var village = Village(seed)
  rest_until(edit village, 101)
  years = [1, 2, 3, 4, 5].map(year => village.outcomes_in(year))
  fewest = if seed == 39383 { 4 } else { 5 }  // Its fifth year is spent one thatcher short.
  expect years.all(
    outcomes => outcomes.size >= 40 and outcomes.count(is_built => is_built) >= fewest
  )
  fewest_in_all = if seed == 16202 { 94 } else { 100 }  // It has three such years running.
  expect years.sum(outcomes => outcomes.count(is_built => is_built)) >= fewest_in_all
}

// Many parties go ahead one place short, and an idle player never fills that place.
test "a village recovers from a lean year" {
  var village = Village(each(1409, 4773, 16202, 39383))
  rest_until(edit village, 121)
  expect village.outcomes_in(5).count(is_built => is_built) < 15
  expect village.outcomes_in(6).count(is_built => is_built) >= 15
}

// Rests until some neighbor's party is as described, and returns it.
fn Village.wait_for_party(edit self, is_wanted: fn(Party) -> Bool) -> Party {
  for _ in 0..200 {
    found = @parties.first_where(party => not party.stage.is_solo() and is_wanted(party))
    if found is some(party) { return party }
    @play(:rest)
  }

  panic("no such party in ten years")
}

test "a spare hand earns one favor, and the goodwill of everyone there" {
  var village = Village(1)
  party = village.wait_for_party(party => party.is_full() and not party.guests().is_empty())
  village.play(:help(party.host))
  expect village.now.memory.owes(party.host, :newcomer) == 1
  for neighbor in neighbors {
    expect village.now.memory.has_worked_beside_newcomer(neighbor, village.week())
      == (neighbor == party.host or party.guests().has(neighbor))
  }
}

test "the missing thatcher saves the day, but only once the player has learned the trade" {
  var village = Village(1)
  is_trained = each(false, true)
  party = village.wait_for_party(party => party.missing == [:thatcher])
  if is_trained {
    for _ in 0..2 { _ = village.trades.study(:thatcher) }
  }

  village.play(:help(party.host))
  expect village.farm(party.host).done.has(party.stage) == is_trained
  expect village.now.memory.owes(party.host, :newcomer) == if is_trained { 2 } else { 1 }
}

test "two days beside the mowers teach mowing" {
  var village = Village(1)
  for _ in 0..2 {
    expect village.trades.learned() == []
    village.play(:help(village.wait_for_party(party => party.stage == :mow).host))
  }

  expect village.trades.learned() == [:mower]
}

test "a day teaches one trade: of those not yet learned, the one that the stage needs most" {
  party =
    muster(quiet_week(), Invitation { host: :holt, stage: :thatch, day: :monday }, neighbors, [])
  var known = Trades.new(), taught = List<people.Skill>()
  while known.lesson_at(party) is some(trade) {
    _ = known.study(trade)
    taught.push(trade)
  }

  expect taught == [:thatcher, :thatcher, :carpenter, :carpenter]
}

test "helping with a chore ends it and earns two favors, and odd jobs earn one" {
  var village = Village(1)
  busy = village.now.chores.keys()[0]
  village.play(:help(busy))
  expect village.now.memory.owes(busy, :newcomer) == 2 and not village.now.chores.has(busy)

  idle = neighbors.first_where(neighbor => {
    neighbor != busy
      and not village.now.chores.has(neighbor)
      and village.parties.all(party => party.host != neighbor)
  }) else panic("someone is idle")

  village.play(:help(idle))
  expect village.now.memory.owes(idle, :newcomer) == 1
}

test "a host notices that the player stayed away only if a favor is owed" {
  var village = Village(1)
  is_owed = each(false, true)
  party = village.wait_for_party(_ => true)
  if is_owed { village.now.record_help(party.host, :newcomer, favors(1)) }
  village.play(:rest)
  expect (village.now.memory.grudge(party.host, :newcomer, village.week()) is not none) == is_owed
}

test "the player's own party is an excuse, but only on the same day" {
  var village = Village(1)
  day = each(Day.all)
  party = village.wait_for_party(_ => true)
  village.now.record_help(party.host, :newcomer, favors(1))
  village.play(:work(:well, day, neighbors))
  expect (village.now.memory.grudge(party.host, :newcomer, village.week()) is none)
    == (day == party.day)
}

test "a neighbor who owes the player and pleads a chore is noticed too" {
  var village = Village(1)
  (busy, chore) = (village.now.chores.keys()[0], village.now.chores.values()[0])
  village.now.chores[busy].trouble = :fence
  village.now.record_help(:newcomer, busy, favors(1))
  village.play(:work(:well, chore.first_day, [busy]))
  expect village.diary.has(Entry {
    week: 1,
    day: chore.first_day,
    event: :noticed(:newcomer, [busy]),
  })
}

test "the player doesn't miss a household with a fever, and what it owes is still owed" {
  var village = Village(1)
  village.now.chores[:ashby] = fever_until(1)
  village.now.record_help(:newcomer, :ashby, favors(9))
  village.play(:work(:well, each(Day.all), [:ashby]))
  expect village.now.memory.grudge(:newcomer, :ashby, 2) is none
  expect village.now.memory.owes(:ashby, :newcomer) == 9
}

test "a neighbor misses the nurse but not the sick, and an earlier absence is left to fade" {
  var village = Village(1)
  village.play(:rest)
  party = village.wait_for_party(party => party.refusal_by(:ashby) == :chore(:fever, none))
  week = village.week()
  earlier = Grudge { cause: :absence, week: 1, stage: :logging }
  village.now.record_help(party.host, :ashby, favors(9))
  village.now.record_help(party.host, :newcomer, favors(1))
  village.now.memory.record_grudge(party.host, :ashby, earlier)

  village.play(:help(:ashby))
  expect village.diary.has(Entry { week, day: party.day, event: :noticed(party.host, [:newcomer]) })
  expect village.now.memory.grudge(party.host, :ashby, 9) == earlier
  expect village.now.memory.grudge(party.host, :ashby, 10) is none
  expect village.now.memory.owes(:ashby, :newcomer) == 2 and not village.now.has_fever(:ashby)
}

test "a household that's called off is missed like any other, unless it has a fever" {
  var village = Village(177)
  _ = village.book(:well, 2, :thursday, [:brandt, :corrigan])
  village.play(:rest)
  expect village.now.has_fever(:brandt) and not village.now.has_fever(:corrigan)
  for guest in [Household.brandt, :corrigan] { village.now.record_help(:eklund, guest, favors(9)) }

  village.cancel(:well)
  village.play(:rest)
  expect village.now.memory.grudge(:eklund, :brandt, 3) is none
  expect village.now.memory.grudge(:eklund, :corrigan, 3) is not none
}

test "a loan ends the chore and earns three favors, and the tool is gone for four weeks" {
  var village = Village(1)
  busy = village.now.chores.keys()[0]
  village.now.chores[busy].trouble = :elm
  expect village.play(:lend(:spade, busy)) fails :not_wanted(:spade, _)
  village.play(:lend(:saw, busy))
  expect village.now.memory.owes(busy, :newcomer) == 3 and not village.now.chores.has(busy)

  rest_until(edit village, 4)
  expect village.play(:lend(:saw, busy)) fails :tool_is(:saw, :lent(_, 5))
  expect village.play(:work(:barn, :monday, [])) fails :tool_is(:saw, :lent(_, 5))
  village.play(:rest)
  expect village.open_stage(:barn) == :pegs
}

test "a ladder has to be made before it's lent, and is made only once" {
  var village = Village(1)
  expect village.play(:lend(:ladder, :holt)) fails :tool_is(:ladder, :unmade)
  village.play(:make(:ladder))
  expect village.play(:make(:ladder)) fails :tool_is(:ladder, :at_home)
}

test "a chore is pleaded up to the day on which the player ends it, and never after" {
  var village = Village(5)
  expect village.now.chores[:brandt].trouble == :ditch
  village.play(each(Move.help(:brandt), Move.lend(:spade, :brandt)))
  plea = village.diary.find_where(entry => {
    entry.event is :work(party, _) and party.refusal_by(:brandt) == :chore(:ditch, none)
  }) else panic("the Brandts plead their ditch on Friday")

  help = village.diary.find_where(entry => entry.event is :helped(_, _) | :lent(_, _, _))
    else panic("the help is in the diary")
  expect plea < help and village.diary[help].day == :saturday
  expect village.now.chores.get(:brandt)?.trouble != :ditch
}

test "a household that's asked twice answers once, and goes on the roster once" {
  var village = Village(5)
  village.play(:work(:well, :monday, [:dunmore, :dunmore]))
  expect village.diary.any(entry => {
    entry.event is :work(party, _)
      and party.host == :newcomer
      and party.replies.map(reply => reply.household) == [:dunmore]
  })
}

test "the game isn't won while any one job is left" {
  var village = Village(1)
  left = each(Job.wheat, Job.hay, Job.barn, Job.house)
  edit farm = village.farms[:newcomer]
  for stage in Stage.all.filter(each_stage => jobs.farm_jobs.has(each_stage.job)) {
    if stage != left.stages().last() { expect farm.work(stage, :monday, full_crew(stage), []) }
  }

  expect not village.is_won()
  last = left.stages().last() else panic("a job has stages")
  expect village.farms[:newcomer].work(last, :monday, full_crew(last), [])
  expect village.is_won()
}

fn full_crew(stage: Stage) -> Roster {
  var now = quiet_week()
  muster(now, Invitation { host: :newcomer, stage, day: :monday }, neighbors, [])
    .put_on(edit now.roster)
  now.roster
}
