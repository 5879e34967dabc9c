test "the first stage of the field is a week's work at home" {
  var village = Village(1)
  village.play(:work(:field, :monday, []))
  expect village.week() == 2 and village.farm(:newcomer).next_stage(:field) == :fell
}

test "a party that nobody is asked to builds nothing" {
  var village = beloved(1)
  village.play(:work(:well, :monday, []))
  expect village.week() == 2 and village.farm(:newcomer).next_stage(:well) == :shaft
}

test "a household that's asked twice answers once, and goes on the roster once" {
  var village = Village(5)
  village.play(:work(:well, :monday, [:dunmore, :dunmore]))
  expect village.diary.any(entry => {
    entry.event is :work(party, _)
      and party.host == :newcomer
      and party.replies.map(reply => reply.household) == [:dunmore]
  })
}

test "helping with a chore ends it and earns two favors, and odd jobs earn one" {
  var village = Village(1)
  busy = village.now.chores.keys()[0]
  village.play(:help(busy))
  expect village.now.memory.owes(busy, :newcomer) == 2 and not village.now.chores.has(busy)

  idle = neighbors.first_where(neighbor => {
    neighbor != busy
      and not village.now.chores.has(neighbor)
      and village.parties.all(party => party.host != neighbor)
  }) else panic("someone is idle")

  village.play(:help(idle))
  expect village.now.memory.owes(idle, :newcomer) == 1
}

test "a chore is pleaded up to the day on which the player ends it, and never after" {
  var village = Village(5)
  expect village.now.chores[:brandt].trouble == :ditch
  village.play(each(Move.help(:brandt), Move.lend(:spade, :brandt)))
  plea = village.diary.find_where(entry => {
    entry.event is :work(party, _) and party.refusal_by(:brandt) == :chore(:ditch, none)
  }) else panic("the Brandts plead their ditch on Friday")

  help = village.diary.find_where(entry => entry.event is :helped(_, _) | :lent(_, _, _))
    else panic("the help is in the diary")
  expect plea < help and village.diary[help].day == :saturday
  expect village.now.chores.get(:brandt)?.trouble != :ditch
}
