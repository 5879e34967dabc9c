// What the households remember of each other: help given, grudges held and company kept.
import ./calendar { Week }
import ./jobs { Stage }
import ./people { Household }
import ./roster { Task }

pub const weeks_a_grudge_lasts = 8
pub const weeks_company_lasts = 6

// All that one household has done for another, and the latest occasion.
pub data Help { favors: Size, week: Week, task: Task }

// Someone stayed away from a work party, or the player called off a booked one.
pub type Cause = absence | letdown

// What one household holds against another. `stage` is the work that the party was for.
pub data Grudge { cause: Cause, week: Week, stage: Stage }

pub type Memory {
  help: Map<(Household, Household), Help>,       // by giver and receiver
  grudges: Map<(Household, Household), Grudge>,  // by holder and offender
  company: Map<Household, Week>,                 // when each last worked beside the newcomer
}

// Whether every favor that was remembered earlier still is.
pub spec fn Memory.keeps_all_help(self, earlier: Memory) -> Bool {
  every giver: Household {
    every receiver: Household { @favors(giver, receiver) >= earlier.favors(giver, receiver) }
  }
}

// Whether every grudge that's held against this household was held against it earlier too.
pub spec fn Memory.adds_no_blame(self, earlier: Memory, offender: Household) -> Bool {
  every holder: Household {
    not @grudges.has((holder, offender))
      or @grudges.get((holder, offender)) == earlier.grudges.get((holder, offender))
  }
}

pub fn Memory.new() -> Memory { Memory { help: Map(), grudges: Map(), company: Map() } }

pub fn Memory.help_from(self, giver: Household, receiver: Household) -> Help? {
  @help.get((giver, receiver))
}

pub fn Memory.favors(self, giver: Household, receiver: Household) -> Size {
  @help_from(giver, receiver)?.favors else 0
}

// How many favors the debtor has yet to return. It's negative if the debt runs the other way.
pub fn Memory.owes(self, debtor: Household, creditor: Household) -> Int {
  @favors(creditor, debtor) - @favors(debtor, creditor)
}

// Helping a household also ends any grudge that it holds against the giver.
pub fn Memory.record_help(edit self, giver: Household, receiver: Household, help: Help) {
  claim @favors(giver, receiver) == (old self).favors(giver, receiver) + help.favors
  claim every a: Household {
    every b: Household {
      if (a, b) != (giver, receiver) { @help_from(a, b) == (old self).help_from(a, b) }
    }
  }

  claim every week: Week { @grudge(receiver, giver, week) is none }
  claim every household: Household { @adds_no_blame(old self, household) }

  @help[(giver, receiver)] = Help { ..help, favors: @favors(giver, receiver) + help.favors }
  _ = @grudges.swap_remove((receiver, giver))
}

pub fn Memory.record_grudge(edit self, holder: Household, offender: Household, grudge: Grudge) {
  claim every a: Household {
    every b: Household { @help_from(a, b) == (old self).help_from(a, b) }
  }

  claim every other: Household { other == offender or @adds_no_blame(old self, other) }

  @grudges[(holder, offender)] = grudge
}

// The grudge that's still held against the offender in this week, if there is one.
pub fn Memory.grudge(self, holder: Household, offender: Household, week: Week) -> Grudge? {
  grudge = try @grudges.get((holder, offender))
  if week - grudge.week <= weeks_a_grudge_lasts { grudge } else { none }
}

pub fn Memory.record_company(edit self, household: Household, week: Week) {
  @company[household] = week
}

pub fn Memory.has_worked_beside_newcomer(self, household: Household, week: Week) -> Bool {
  @company.get(household) is some(last) and week - last <= weeks_company_lasts
}

test "favors add up, and are set against those that were returned" {
  var memory = Memory.new()
  memory.record_help(:ashby, :holt, Help { favors: 2, week: 1, task: :odd_jobs })
  memory.record_help(:ashby, :holt, Help { favors: 1, week: 4, task: :stage(:mow) })
  memory.record_help(:holt, :ashby, Help { favors: 1, week: 5, task: :odd_jobs })
  expect memory.owes(:holt, :ashby) == 2 and memory.owes(:ashby, :holt) == -2
  expect memory.help_from(:ashby, :holt) == Help { favors: 3, week: 4, task: :stage(:mow) }
}

test "an absence stings for eight weeks, or until the absentee helps" {
  var memory = Memory.new()
  memory.record_grudge(:holt, :newcomer, Grudge { cause: :absence, week: 2, stage: :hew })
  expect memory.grudge(:holt, :newcomer, 10) == Grudge { cause: :absence, week: 2, stage: :hew }
  expect memory.grudge(:holt, :newcomer, 11) is none and memory.grudge(:newcomer, :holt, 3) is none
  memory.record_help(:newcomer, :holt, Help { favors: 1, week: 3, task: :odd_jobs })
  expect memory.grudge(:holt, :newcomer, 4) is none
}

test "company is remembered for six weeks" {
  var memory = Memory.new()
  memory.record_company(:holt, 2)
  expect memory.has_worked_beside_newcomer(:holt, 8)
    and not memory.has_worked_beside_newcomer(:holt, 9)
}
