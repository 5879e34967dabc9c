// Books parties as the player does, by typing.
import ../answers { favors, fever_until, quiet_week }
import ../helpers { goodwill, rest_until, say }

// The last line's reply, in that week of a village where everyone is willing.
fn reply_in_week(week: Week, lines: Str) -> Text {
  var village = beloved(1)
  rest_until(edit village, week)
  say(edit village, lines)
}

test reply_in_week {
  3, "book well 3 mon"                                   => "You can only book one to four weeks ahead."
  3, "book well 8 mon"                                   => "You can only book one to four weeks ahead."
  3, "book well -9223372036854775808 mon"                => "You can only book one to four weeks ahead."
  3, "book well 9223372036854775807 mon"                 => "You can only book one to four weeks ahead."
  3, "book well 6 mon; book hay 6 tue"                   => "Week 6 is booked already."
  3, "book well 6 mon; book well 5 tue"                  => "That has to come after week 6."
  1, "book field 2 mon"                                  => "You need no party to grub out the brush. Try: home field"
  1, "book well 2 mon; book well 3 mon; book well 4 mon" => "You need no party to build the windlass. Do it at home after week 3."
  2, "book well 3 mon; book hay 6 mon; book well 4 mon; book well 5 mon" => "You need no party to build the windlass. Do it at home after week 4."
  1, "call well; book well 3 mon; cancel well; call well; book well 4 mon" => "You need no party to build the windlass. Try: home well"
  1, "book wheat 2 mon"                                  => "The field has to be finished first."
  1, "home field; book field 3 mon; book field 4 mon; book wheat 5 mon" => "The field has to be finished first."
  1, "book roof 2 mon"                                   => "The roof isn't one of your farm's jobs."
  6, "call hay; call hay; book hay 9 mon"                => "Your hay is done already."
  3, "book hay 6 mon; book hay 7 mon; book hay 7 tue"    => "Week 7 is booked already."
  5, "book hay 6 mon; book hay 7 mon; book hay 8 tue"    => "All that's left of the hay is booked already."
  1, "book hay 5 mon"                                    => "Mow the meadow: only in summer."
  8, "book hay 9 mon; book hay 11 mon"                   => "Stack the hay: only in summer."
  14, "book well 16 mon"                                 => "Dig the well shaft: only when there's no frost."
  8, "book hay 10 mon"                                   => "That would be too late to stack it, so the hay would spoil."
  1, "book well 2 mon fairley"                           => "You'd be short of 1 mason, so nothing is booked."
}

test "each booking is for the job's next stage, in season then, and other jobs can come between" {
  var village = beloved(1)
  rest_until(edit village, 5)
  expect say(edit village, "book hay 6 tue").starts_with("You booked Tue of week 6 to mow the")
  expect say(edit village, "book hay 9 sat").starts_with("You booked Sat of week 9 to stack the")
  expect say(edit village, "book well 7 mon").starts_with("You booked Mon of week 7 to dig the")
  expect village.week() == 5
}

test "before its week, a call, an ask or work at home only says when the job is booked" {
  line = each("call hay", "call hay mon", "call hay holt", "ask hay", "home hay")
  expect reply_in_week(4, "book hay 6 tue; book hay 7 wed; {line}")
    == "Mow the meadow: booked for Tue of week 6. Stack the hay: booked for Wed of week 7."
}

test "this week's parties don't stand in a booking's way" {
  var village = Village(1)
  expect village.now.answer(:brandt, :newcomer, :tuesday) is :no(:working(_))
  expect say(edit village, "book well 2 tue brandt corrigan").starts_with("You booked")
}

test "a chore counts against a booking only if it will still fall on that day" {
  var village = Village(28)
  expect village.now.chores[:dunmore].first_day == :wednesday
  week = village.now.chores[:dunmore].last_week
  expect say(edit village, "book well {week} wed dunmore garner").contains("The potatoes")
  when = each("{week} tue", "{week + 1} wed")
  expect say(edit village, "book well {when} dunmore garner").starts_with("You booked")
}

test "a fever counts for a later week only if it will last until then" {
  var now = quiet_week()
  now.chores[:ashby] = fever_until(7)
  now.memory.record_help(:newcomer, :ashby, favors(9))
  expect looking_ahead(now, 7).answer(:ashby, :newcomer, :saturday) == :no(:chore(:fever, none))
  expect looking_ahead(now, 8).answer(:ashby, :newcomer, :monday) == :yes(10)
}

test "a booking goes by today's goodwill, even if a grudge will have faded by then" {
  var village = Village(172)
  _ = say(edit village, "call well; call well")
  rest_until(edit village, 10)
  expect looking_ahead(village.now, 14).weigh(:fairley, :newcomer, none).grudge == 1
}

test "a booking is on the page of each household in its crew, and isn't in the week's news" {
  var village = Village(1)
  entry = say(edit village, "book well 3 wed")
  expect entry
    == "You booked Wed of week 3 to dig the well shaft, with the Corrigans and the Eklunds."
  for neighbor in neighbors {
    expect say(edit village, "diary {neighbor.name}").contains(entry)
      == (neighbor is :corrigan | :eklund)
  }

  expect not say(edit village, "rest").contains("You booked")
  expect say(edit village, "diary").starts_with("Week 1, spring of year 1 {entry} Tue")
}

test "in a booked week, every other move is turned down" {
  var village = Village(1)
  _ = say(edit village, "book well 2 wed; book well 3 mon; rest")
  reminder = "This week is booked. Type: call well, or cancel well"
  line = each(
    "rest",
    "home",
    "home field",
    "home well",
    "home ladder",
    "help holt",
    "lend saw eklund",
    "call barn",
    "call well wed",
    "call well brandt corrigan",
    "call well ashby brandt corrigan dunmore eklund fairley garner holt",
  )
  expect say(edit village, line) == reminder and village.week() == 2
  expect say(edit village, "week").ends_with(reminder)
  expect say(edit village, "ask well").starts_with("Dig the well shaft: booked for Wed of week 2.")
}

test "a household that has promised comes despite a new chore, and tells the neighbors so" {
  var village = Village(14)
  _ = say(edit village, "book well 2 thu; rest")
  expect village.now.trouble_on(:brandt, :thursday) == :lambing
  page = say(edit village, "call well; diary")
  expect page.contains(`The Brandts said no: "We're promised to the newcomer that day."`)
  expect page.contains("Berta and Ben Brandt; Dora Dunmore. The shaft has struck water. Fri")
}

test "once the party is held, a promise has become a favor, and the later ones stand" {
  var village = Village(1)
  _ = say(edit village, "book well 2 wed; book well 4 sat; rest")
  expect goodwill(village, :corrigan) == 1 and village.now.memory.owes(:newcomer, :corrigan) == 0
  _ = say(edit village, "call well")
  expect goodwill(village, :corrigan) == 1 and village.now.memory.owes(:newcomer, :corrigan) == 1
  expect village.now.bookings.map(booking => booking.stage) == [:lining]
}

test "a crop that's booked for the last week that it can wait is brought in" {
  var village = beloved(1)
  _ = say(edit village, "home field; call field; call field; book wheat 5 mon; rest; call wheat")
  _ = say(edit village, "book hay 9 sat; book hay 10 mon; rest; rest; rest; call hay; call hay")
  _ = say(edit village, "book wheat 15 sat; rest; rest; rest; rest; call wheat")
  _ = say(edit village, "book wheat 20 sat; rest; rest; rest; rest; call wheat")
  expect village.week() == 21
  expect [Job.hay, :wheat].all(crop => village.farm(:newcomer).has_finished(crop))
}

test "calling off in the week of the booking leaves the game as if it had never been made" {
  var village = Village(1), untouched = Village(1)
  expect say(edit village, "book well 2 wed; book well 4 sat; cancel well")
    == "You called off Wed of week 2, the day to dig the well shaft. You called off Sat of week 4, the day to line the well."
  expect say(edit village, "diary garner").ends_with("the day to line the well.")
  expect say(edit village, "cancel well") == "Nothing is booked for the well."
  for line in ["neighbors", "ask well", "rest", "rest"] {
    expect say(edit village, line) == say(edit untouched, line)
  }
}

test "of one job's bookings, only those from an earlier week let anyone down" {
  var village = Village(1)
  reply = say(edit village, "book well 3 wed; rest; book well 5 sat; cancel well")
  expect reply
    == "You called off Wed of week 3, the day to dig the well shaft. The Corrigans and the Eklunds are let down. You called off Sat of week 5, the day to line the well."
  for neighbor in neighbors {
    grudge = village.now.memory.grudge(neighbor, :newcomer, 2)
    expect (grudge == Grudge { cause: :letdown, week: 2, stage: :shaft })
      == (neighbor is :corrigan | :eklund)
  }
}

test "a household that's let down twice at once minds the later booking, and only once" {
  var village = beloved(1)
  _ = say(edit village, "book well 3 wed brandt garner; book well 4 wed brandt garner; rest")
  promised = goodwill(village, :brandt)
  _ = say(edit village, "cancel well")
  expect village.now.memory.grudge(:brandt, :newcomer, 2)?.stage == :lining
  expect goodwill(village, :brandt) == promised  // Two promises end, and the Brandts are proud.
}

test "being let down fades after eight weeks, and help makes up for it sooner" {
  var village = Village(1)
  _ = say(edit village, "book well 2 wed garner holt; rest; cancel well; help holt")
  expect village.now.memory.grudge(:holt, :newcomer, 3) is none
  rest_until(edit village, 10)
  expect say(edit village, "neighbors").contains("Goodwill 0: fair +1, let down in week 2 -1.")
  expect not say(edit village, "rest; neighbors").contains("let down")
}

test "calling off the booked week frees the crew, and the neighbors' parties stay as announced" {
  var village = Village(14)
  _ = say(edit village, "book well 2 thu; rest")
  announced = copy village.parties
  expect village.now.answer(:dunmore, :newcomer, :thursday) is :no(:working(_))
  _ = say(edit village, "cancel well")
  expect village.now.roster.commitment(:dunmore, :thursday) is none
  expect village.now.roster.commitment(:garner, :thursday) is not none
  expect village.parties == announced and not say(edit village, "week").contains("booked")
  expect say(edit village, "rest").starts_with("From the village diary, week 2 Thu The Garners")
}

test "a household that's called off is missed like any other, unless it has a fever" {
  var village = Village(177)
  _ = village.book(:well, 2, :thursday, [:brandt, :corrigan])
  village.play(:rest)
  expect village.now.has_fever(:brandt) and not village.now.has_fever(:corrigan)
  for guest in [Household.brandt, :corrigan] { village.now.record_help(:eklund, guest, favors(9)) }

  village.cancel(:well)
  village.play(:rest)
  expect village.now.memory.grudge(:eklund, :brandt, 3) is none
  expect village.now.memory.grudge(:eklund, :corrigan, 3) is not none
}

test "calling off another job leaves this week's party booked" {
  var village = beloved(1)
  _ = say(edit village, "rest; book well 3 mon; book hay 6 mon; rest; cancel hay")
  expect say(edit village, "call well").contains("The shaft has struck water.")
}

test "a promise made before a fever is kept, and the household is home on the other days" {
  var village = Village(177)
  _ = say(edit village, "book well 2 thu; rest")
  expect village.now.has_fever(:brandt)
  (thursday, some(friday)) =
    say(edit village, "call well; diary").cut_text(" Fri ") else panic("Friday has a party")
  expect thursday.contains(`The Brandts said no: "We're promised to the newcomer that day."`)
  expect thursday.ends_with("Berta and Ben Brandt; Con Corrigan. The shaft has struck water.")
  expect friday.contains(`The Brandts said no: "There's fever in the house."`)
}

test "a household that promises from its sickbed is seen to be well before it comes" (seed: u16) {
  set_time_limit(120s)
  var village = beloved(seed)
  for today in 1..=40 {
    rest_until(edit village, today)
    ill = neighbors.first_where(neighbor => village.now.has_fever(neighbor)) else continue

    // The shaft takes a mason and two households, so the sick one has to be in the crew.
    masons = if ill == :brandt { Household.garner } else { Household.brandt }
    for week in today + 1..=today + 4 {
      var later = copy village, is_seen_well = false
      reply = say(edit later, "book well {week} mon {ill.name} {masons.name}")
      if not reply.starts_with("You booked") { continue }
      while later.week() < week {
        if not say(edit later, "rest").contains("The {ill.surname}s: a fever.") {
          is_seen_well = true
        }
      }

      expect is_seen_well
    }
  }
}
