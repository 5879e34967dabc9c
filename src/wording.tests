import ./answers { chore_until_thursday, favors, quiet_week }
import ./memory { Absence }
import ./party { Invitation, muster }

test "each refusal names the commitment or the memory behind it" {
  shift = Shift { person: :abel, day: :monday, farm: :holt, task: :stage(:mow) }
  expect refusal(:ashby, :committed(shift))
    == `"We're promised to the Holts that day, to mow the meadow."`
  expect refusal(:ashby, :committed(Shift { ..shift, farm: :ashby }))
    == `"That's our own day to mow the meadow."`
  expect refusal(:ashby, :chore(:lambing)) == `"The ewes are lambing."`
  expect refusal(:ashby, :unreturned(favors(3), 1))
    == `"We came in week 2 to fell the trees. That's 3 favors to your 1."`
  expect refusal(:ashby, :absence(Absence { week: 7, stage: :raising }))
    == `"Where were you in week 7, when we had to raise the barn?"`
}

test "an entry says who turned up, what was missing and who refused" {
  var now = quiet_week()
  now.chores[:garner] = chore_until_thursday(:fever)
  party = muster(
    now,
    Invitation { host: :newcomer, stage: :lining, day: :monday },
    [:brandt, :garner],
    [],
  )
  written = Entry { week: 5, day: :monday, event: :work(party, false) }
  expect entry(written, false).lines() == [
    "  Mon  You called a party to line the well. Turned up: you; Bruno (mason),",
    "       Berta (teamster) and Ben Brandt. Nothing got done, for want of 1 mason.",
    "       - The Garners said no: \"There's fever in the house.\"",
  ]
  expect entry(written, true).contains("line the well, with the Brandts.")
}
