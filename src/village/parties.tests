import ../answers { favors, fever_until, quiet_week }

// Rests until some neighbor's party is as described, and returns it.
fn Village.wait_for_party(edit self, is_wanted: fn(Party) -> Bool) -> Party {
  for _ in 0..200 {
    found = @parties.first_where(party => not party.stage.is_solo() and is_wanted(party))
    if found is some(party) { return party }
    @play(:rest)
  }

  panic("no such party in ten years")
}

test "each household that comes is owed one favor" {
  var village = beloved(1)
  village.advance(:well)
  expect village.farm(:newcomer).next_stage(:well) == :lining
  expect neighbors.map(neighbor => village.now.memory.favors(neighbor, :newcomer)).sorted()
    == [0, 0, 0, 0, 0, 0, 1, 1]
}

test "a spare hand earns one favor, and the goodwill of everyone there" {
  var village = Village(1)
  party = village.wait_for_party(party => party.is_full() and not party.guests().is_empty())
  village.play(:help(party.host))
  expect village.now.memory.owes(party.host, :newcomer) == 1
  for neighbor in neighbors {
    expect village.now.memory.has_worked_beside_newcomer(neighbor, village.week())
      == (neighbor == party.host or party.guests().has(neighbor))
  }
}

test "the missing thatcher saves the day, but only once the player has learned the trade" {
  var village = Village(1)
  is_trained = each(false, true)
  party = village.wait_for_party(party => party.missing == [:thatcher])
  if is_trained {
    for _ in 0..2 { _ = village.trades.study(:thatcher) }
  }

  village.play(:help(party.host))
  expect village.farm(party.host).done.has(party.stage) == is_trained
  expect village.now.memory.owes(party.host, :newcomer) == if is_trained { 2 } else { 1 }
}

test "two days beside the mowers teach mowing" {
  var village = Village(1)
  for _ in 0..2 {
    expect village.trades.learned() == []
    village.play(:help(village.wait_for_party(party => party.stage == :mow).host))
  }

  expect village.trades.learned() == [:mower]
}

test "a day teaches one trade: of those not yet learned, the one that the stage needs most" {
  party =
    muster(quiet_week(), Invitation { host: :holt, stage: :thatch, day: :monday }, neighbors, [])
  var known = Trades.new(), taught = List<people.Skill>()
  while known.lesson_at(party) is some(trade) {
    _ = known.study(trade)
    taught.push(trade)
  }

  expect taught == [:thatcher, :thatcher, :carpenter, :carpenter]
}

test "a host notices that the player stayed away only if a favor is owed" {
  var village = Village(1)
  is_owed = each(false, true)
  party = village.wait_for_party(_ => true)
  if is_owed { village.now.record_help(party.host, :newcomer, favors(1)) }
  village.play(:rest)
  expect (village.now.memory.grudge(party.host, :newcomer, village.week()) is not none) == is_owed
}

test "the player's own party is an excuse, but only on the same day" {
  var village = Village(1)
  day = each(Day.all)
  party = village.wait_for_party(_ => true)
  village.now.record_help(party.host, :newcomer, favors(1))
  village.play(:work(:well, day, neighbors))
  expect (village.now.memory.grudge(party.host, :newcomer, village.week()) is none)
    == (day == party.day)
}

test "a neighbor who owes the player and pleads a chore is noticed too" {
  var village = Village(1)
  (busy, chore) = (village.now.chores.keys()[0], village.now.chores.values()[0])
  village.now.chores[busy].trouble = :fence
  village.now.record_help(:newcomer, busy, favors(1))
  village.play(:work(:well, chore.first_day, [busy]))
  expect village.diary.has(Entry {
    week: 1,
    day: chore.first_day,
    event: :noticed(:newcomer, [busy]),
  })
}

test "the player doesn't miss a household with a fever, and what it owes is still owed" {
  var village = Village(1)
  village.now.chores[:ashby] = fever_until(1)
  village.now.record_help(:newcomer, :ashby, favors(9))
  village.play(:work(:well, each(Day.all), [:ashby]))
  expect village.now.memory.grudge(:newcomer, :ashby, 2) is none
  expect village.now.memory.owes(:ashby, :newcomer) == 9
}

test "a neighbor misses the nurse but not the sick, and an earlier absence is left to fade" {
  var village = Village(1)
  village.play(:rest)
  party = village.wait_for_party(party => party.refusal_by(:ashby) == :chore(:fever, none))
  week = village.week()
  earlier = Grudge { cause: :absence, week: 1, stage: :logging }
  village.now.record_help(party.host, :ashby, favors(9))
  village.now.record_help(party.host, :newcomer, favors(1))
  village.now.memory.record_grudge(party.host, :ashby, earlier)

  village.play(:help(:ashby))
  expect village.diary.has(Entry { week, day: party.day, event: :noticed(party.host, [:newcomer]) })
  expect village.now.memory.grudge(party.host, :ashby, 9) == earlier
  expect village.now.memory.grudge(party.host, :ashby, 10) is none
  expect village.now.memory.owes(:ashby, :newcomer) == 2 and not village.now.has_fever(:ashby)
}
