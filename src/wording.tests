import ./answers { favors, fever_until, quiet_week }
import ./helpers { unwrapped }
import ./memory { Grudge }
import ./jobs { Stage }
import ./party { Invitation, muster }
import ./people { Person, neighbors }

test "each refusal names the commitment or the memory behind it" {
  shift = Shift { person: :abel, day: :monday, farm: :holt, task: :stage(:mow) }
  expect refusal(:newcomer, :working(shift))
    == `"We're promised to the Holts that day, to mow the meadow."`
  expect refusal(:newcomer, :working(Shift { ..shift, farm: :ashby }))
    == `"That's our own day to mow the meadow."`
  expect refusal(:newcomer, :working(Shift { ..shift, farm: :newcomer }))
    == `"We're promised to you that day, to mow the meadow."`
  expect refusal(:holt, :working(Shift { ..shift, farm: :newcomer }))
    == `"We're promised to the newcomer that day."`
  expect refusal(:newcomer, :chore(:elm, :holt))
    == `"An elm is down across our gate. We've told the Holts that we're staying home."`
  expect refusal(:newcomer, :chore(:elm, none)) == `"An elm is down across our gate."`
  expect refusal(:newcomer, :unreturned(favors(1), 0))
    == `"We came in week 2 to fell the trees. You've yet to do a thing for us."`
  expect refusal(:newcomer, :chore(:lambing, none)) == `"The ewes are lambing."`
  expect refusal(:newcomer, :unreturned(favors(3), 1))
    == `"We came in week 2 to fell the trees. That's 3 favors to your 1."`
  expect refusal(:newcomer, :grudge(Grudge { cause: :absence, week: 7, stage: :raising }))
    == `"Where were you in week 7, when we had to raise the barn?"`
  expect refusal(:newcomer, :promised(3)) == `"We've already promised you a day in week 3."`
}

test "an entry says who turned up, what was missing and who refused" {
  var now = quiet_week()
  now.chores[:garner] = fever_until(5)
  party = muster(
    now,
    Invitation { host: :newcomer, stage: :lining, day: :monday },
    [:brandt, :garner],
    [],
  )
  written = Entry { week: 5, day: :monday, event: :work(party, false) }
  expect entry(written, :full).lines() == [
    "  Mon  You called a party to line the well. Turned up: you; Bruno (mason),",
    "       Berta (teamster) and Ben Brandt. Nothing got done, for want of 1 mason.",
    "       - The Garners said no: \"There's fever in the house.\"",
  ]
  expect entry(written, :brief).contains("line the well, with the Brandts.")
}

fn told(event: Event) -> Text {
  unwrapped(entry(Entry { week: 5, day: :friday, event }, :full))
}

test told {
  :noticed(:holt, [:newcomer, :ashby]) => "Fri The Holts noticed that you and the Ashbys stayed away, with a favor still owing."
  :noticed(:newcomer, [:holt])         => "Fri You noticed that the Holts stayed away, with a favor still owing."
  :remembered(:holt, 2, 3)             => "The Holts count that as 2 favors, so they owe you 3."
  :remembered(:holt, 1, -2)            => "The Holts count that as 1 favor, so you owe them 2."
  :remembered(:holt, 3, 0)             => "The Holts count that as 3 favors, so you're square."
  :helped(:holt, :chore(:ditch))       => "Fri You went over to the Holts to deal with a flooded ditch."
  :helped(:holt, :odd_jobs)            => "Fri You went over to the Holts to do odd jobs."
  :lent(:saw, :holt, :elm)             => "Fri You lent your saw to the Holts, which took care of a fallen elm."
  :returned(:saw, :holt)               => "Fri The Holts brought back your saw."
  :lesson(:mason, false)               => "You watched the masons closely. Another such day, and you'll have the knack."
  :lesson(:mason, true)                => "You've learned the trade, and can now take a mason's place."
  :made(:ladder)                       => "Fri You worked at home, and made a ladder."
  :rested                              => "Fri You kept to your own yard, and hoed and mended."
  :spoiled(:newcomer, :hay)            => "Fri Your hay was left too long, and has spoiled."
  :spoiled(:holt, :wheat)              => "Fri The Holts' wheat was left too long, and has spoiled."
}

test "any party's entry names its host, its work, and just those who came or refused" (
  host: Household,
  stage: Stage,
  unwilling: Set<Household>,
  learned: List<Skill>,
) {
  var now = quiet_week()
  for household in unwilling {
    now.memory.record_help(household, host, favors(9 + Int(household)))
  }

  party = muster(now, Invitation { host, stage, day: :friday }, neighbors, learned)
  text = told(:work(party, party.is_full()))
  who = if host == :newcomer { "You" } else { "The {host.surname}s" }
  if stage.is_solo() {
    expect text == "Fri {who} worked at home to {stage.task}. {stage.outcome}."
    return
  }

  (opening, some(rest)) = text.cut_text(". Turned up: ") else panic("nobody is listed")
  (came, some(outcome)) = rest.cut_text(". ") else panic("there's no outcome")
  expect opening == "Fri {who} called a party to {stage.task}"
  expect outcome.starts_with(
    if party.is_full() {
      stage.outcome
    } else {
      "Nothing got done, for want of {places(party.missing)}."
    }
  )

  words = came.replace(",", "").replace(";", "").words().map(word => copy word)
  for person in Person.all {
    expect words.count(word => word == person.title)
      == party.crew.count(shift => shift.person == person)
  }

  for trade in Skill.all.filter(role => role != :hand) {
    expect came.count("({trade.name})") == party.crew.count(shift => shift.role == trade)
  }

  expect not came.contains("(hand)")
  brief =
    unwrapped(entry(Entry { week: 5, day: :friday, event: :work(party, party.is_full()) }, :brief))
  for guest in neighbors.filter(neighbor => neighbor != host) {
    expect brief.contains(guest.surname) == party.crew.any(shift => shift.person.household == guest)
    expect outcome.contains(guest.surname) == unwilling.has(guest)
    expect outcome.contains(
      "The {guest.surname}s said no: {refusal(host, :unreturned(favors(9 + Int(guest)), 0))}"
    ) == unwilling.has(guest)
  }
}

test "the player is listed under the trade whose place they took" {
  shift = Shift { person: :you, day: :monday, farm: :holt, task: :stage(:shaft), role: :mason }
  expect attendance([shift]) == "you (mason)"
}
