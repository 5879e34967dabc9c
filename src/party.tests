import ./answers { chore_until_thursday, favors, quiet_week }
import ./farm { Farm }
import ./people { neighbors }
import ./wording

fn at_your_farm(stage: Stage) -> Invitation { Invitation { host: :newcomer, stage, day: :monday } }

test "a party takes no more households than it needs" {
  party = muster(quiet_week(), at_your_farm(:lining), neighbors, [])
  expect party.is_full() and party.guests() == [:brandt, :garner]
}

test "a learned trade saves asking for it" {
  expect muster(quiet_week(), at_your_farm(:shaft), [:corrigan, :fairley], []).missing == [:mason]
  expect muster(quiet_week(), at_your_farm(:shaft), [:corrigan, :fairley], [:mower, :mason])
    .is_full()
}

test "two parties on one day can't share a household" {
  var now = quiet_week()
  first = muster(now, Invitation { host: :holt, stage: :lining, day: :monday }, neighbors, [])
  first.put_on(edit now.roster)
  second = muster(now, at_your_farm(:lining), neighbors, [])
  expect first.is_full() and not second.is_full()
  expect second.guests().all(guest => guest != :holt and not first.guests().has(guest))
}

test "a household that pleads a chore stays at it" {
  var now = quiet_week()
  now.chores[:ashby] = chore_until_thursday(:lambing)
  now.memory.record_help(:newcomer, :ashby, favors(9))
  muster(now, Invitation { host: :brandt, stage: :fell, day: :monday }, neighbors, [])
    .put_on(edit now.roster)
  expect now.answer(:ashby, :newcomer, :monday) == :no(:chore(:lambing, :brandt))
}

test "only the player hears who was told of a chore, and that's the first host to be told" {
  var now = quiet_week()
  now.chores[:ashby] = chore_until_thursday(:lambing)
  now.memory.record_help(:ashby, :garner, favors(9))
  for creditor in [Household.newcomer, :holt] {
    now.memory.record_help(creditor, :ashby, favors(9))
  }

  var heard = List<Text>()
  for host in [Household.garner, :dunmore, :holt, :newcomer] {
    party = muster(now, Invitation { host, stage: :fell, day: :monday }, [:ashby], [])
    party.put_on(edit now.roster)
    heard.push(wording.refusal(host, party.refusal_by(:ashby) else panic("they came")))
  }

  expect heard == [
    `"We came in week 2 to fell the trees. You've yet to do a thing for us."`,
    `"The ewes are lambing."`,
    `"The ewes are lambing."`,
    `"The ewes are lambing. We've told the Dunmores that we're staying home."`,
  ]
}

// A crew exists if there are enough people, and enough of each trade, with the player in one role.
pub fn crew_exists(stage: Stage, willing: [Person], learned: [Skill]) -> Bool {
  trades = Skill.all.filter(role => role != :hand)
  short = trades.flat_map(trade => {
    List.filled(max(stage.needs(trade) - willing.count(person => person.trade == trade), 0), trade)
  })

  willing.size + 1 >= stage.places().size
    and short.size <= 1
    and short.all(trade => learned.has(trade))
}

test "a full crew is found whenever the willing could make one" (
  stage: Stage,
  unwilling: Set<Household>,
  learned: List<Skill>,
) {
  var now = quiet_week()
  for household in unwilling { now.memory.record_help(household, :newcomer, favors(9)) }
  willing = neighbors.filter(household => not unwilling.has(household))
  party = muster(now, at_your_farm(stage), neighbors, learned)
  expect party.is_full()
    == crew_exists(stage, willing.flat_map(household => household.members()), learned)
  expect party.guests().all(guest => willing.has(guest))

  party.put_on(edit now.roster)
  var farm = Farm.established(:newcomer, stage)
  if stage.job != :field {
    expect farm.work(stage, :monday, now.roster, learned) == party.is_full()
  }
}
