import ./chores { Chore }
import ./people { Person }

// The Garners are the player's kin, and the Ashbys are kin to the Holts.
pub fn quiet_week() -> Situation {
  Situation {
    week: 5,
    kinship: Kinship { pairs: [(:newcomer, :garner), (:ashby, :holt)] },
    memory: Memory.new(),
    chores: Map(),
    roster: Roster.new(),
  }
}

pub fn favors(count: Size) -> Help { Help { favors: count, week: 2, task: :stage(:fell) } }

pub fn chore_until_thursday(trouble: Trouble) -> Chore {
  Chore { trouble, first_day: :monday, last_day: :thursday, last_week: 5 }
}

pub fn fever_until(last_week: Week) -> Chore {
  Chore { trouble: :fever, first_day: :monday, last_day: :saturday, last_week }
}

test "a stranger gets one favor on trust, and is then reminded of it" {
  var now = quiet_week()
  expect now.answer(:ashby, :newcomer, :monday) == :yes(1)
  now.memory.record_help(:ashby, :newcomer, favors(1))
  expect now.answer(:ashby, :newcomer, :monday) == :no(:unreturned(favors(1), 0))
  now.memory.record_help(:newcomer, :ashby, favors(1))
  expect now.answer(:ashby, :newcomer, :monday) == :yes(1)
}

test "kinship, help to kin, company and old acquaintance all count" {
  var now = quiet_week()
  expect now.answer(:garner, :newcomer, :monday) == :yes(3)
  expect now.answer(:dunmore, :brandt, :monday) == :yes(2)
  now.memory.record_help(:newcomer, :holt, favors(1))
  expect now.answer(:ashby, :newcomer, :monday) == :yes(2)
  now.memory.record_company(:ashby, 4)
  expect now.answer(:ashby, :newcomer, :monday) == :yes(3)
}

test "a chore keeps a household home on its days, unless they owe enough" {
  var now = quiet_week()
  now.chores[:ashby] = chore_until_thursday(:lambing)
  expect now.answer(:ashby, :newcomer, :thursday) == :no(:chore(:lambing, none))
  expect now.answer(:ashby, :newcomer, :friday) == :yes(1)
  now.memory.record_help(:newcomer, :ashby, favors(3))
  expect now.answer(:ashby, :newcomer, :thursday) == :yes(1)
}

test "the heaviest reason is the one that's given" {
  var now = quiet_week()
  grudge = Grudge { cause: :absence, week: 4, stage: :hew }
  now.memory.record_help(:brandt, :newcomer, favors(1))
  now.memory.record_grudge(:brandt, :newcomer, grudge)
  expect now.answer(:brandt, :newcomer, :monday) == :no(:grudge(grudge))
  now.chores[:brandt] = chore_until_thursday(:fence)
  expect now.answer(:brandt, :newcomer, :monday) == :no(:chore(:fence, none))
}

test "a promise to someone else comes before any debt" {
  var now = quiet_week()
  shift = Shift { person: :alfie, day: :monday, farm: :holt, task: :stage(:mow) }
  now.roster.assign(shift)
  now.memory.record_help(:newcomer, :ashby, favors(50))
  expect now.answer(:ashby, :newcomer, :monday) == :no(:working(shift))
}

fn promise(person: Person, week: Week) -> Booking {
  shift = Shift { person, day: :friday, farm: :newcomer, task: :stage(:fell) }
  Booking { week, day: :friday, stage: :fell, crew: [shift], made_in: 5 }
}

test "each promise takes 1 off that household's goodwill, and only toward the player" {
  var now = quiet_week()
  now.bookings = [promise(:gil, 8), promise(:gwen, 6)]
  expect now.answer(:garner, :newcomer, :monday) == :yes(1)
  expect now.answer(:garner, :holt, :monday) == :yes(2)
  expect now.answer(:ashby, :newcomer, :monday) == :yes(1)
}

test "a household that's held back by its promises names its own earliest" {
  var now = quiet_week()
  now.bookings = [promise(:abel, 9), promise(:gil, 6), promise(:ada, 7), promise(:abel, 8)]
  expect now.answer(:ashby, :newcomer, :monday) == :no(:promised(7))
}

test "promises lose a tie with any other reason, and together can outweigh it" {
  var now = quiet_week()
  grudge = Grudge { cause: :absence, week: 4, stage: :hew }
  reason = each(Refusal.chore(:planting, none), :grudge(grudge), :unreturned(favors(1), 0))
  match reason {
    :chore(trouble, _) => now.chores[:ashby] = chore_until_thursday(trouble)
    :grudge(_) => now.memory.record_grudge(:ashby, :newcomer, grudge)
    else => now.memory.record_help(:ashby, :newcomer, favors(1))
  }

  now.bookings.push(promise(:abel, 7))
  expect now.answer(:ashby, :newcomer, :monday) == :no(reason)
  now.bookings.push(promise(:abel, 8))
  expect now.answer(:ashby, :newcomer, :monday) == :no(:promised(7))
}

test "a fever keeps a household home all week, whoever asks and whatever it owes" {
  var now = quiet_week()
  host = each(Household.newcomer, Household.holt)
  now.chores[:ashby] = fever_until(5)
  now.memory.record_help(host, :ashby, favors(1000))
  expect now.answer(:ashby, host, each(Day.all)) == :no(:chore(:fever, none))
}

test "a fever is given ahead of any debt, grudge or promise for a later week" {
  var now = quiet_week()
  now.chores[:brandt] = fever_until(5)
  now.memory.record_help(:brandt, :newcomer, favors(each(0, 9)))
  now.memory.record_grudge(:brandt, :newcomer, Grudge { cause: :absence, week: 4, stage: :hew })
  now.bookings = [5, 6, 7, 8, 9].map(week => promise(:bruno, week))
  expect now.answer(:brandt, :newcomer, :monday) == :no(:chore(:fever, none))
}
