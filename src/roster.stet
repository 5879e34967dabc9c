// Who works where in one week. Every crew and visit is listed here, and nobody twice on a day.
import ./calendar { Day }
import ./chores { Trouble }
import ./jobs { Stage }
import ./people { Household, Person, Skill }
import ./shed { Tool }

pub type Task =
  | stage(Stage)
  | chore(Trouble)                           // a neighbor's, which the player helps with
  | plea(trouble: Trouble, told: Household)  // staying home, having pleaded a chore to that host
  | odd_jobs
  | loan(Tool)

// Where one person is for one day, and what for.
pub data Shift { person: Person, day: Day, farm: Household, task: Task, role: Skill = :hand }

pub fn Shift.is_at(self, farm: Household, stage: Stage, day: Day) -> Bool {
  @farm == farm and @task == :stage(stage) and @day == day
}

pub type Roster { pub readonly shifts: List<Shift> }
  // Nobody works in two places on the same day, or counts twice in one.
  claim every person: Person {
    every day: Day {
      @shifts.count(shift => shift.person == person and shift.day == day) <= 1
    }
  }

pub fn Roster.new() -> Roster { Roster { shifts: [] } }

pub fn Roster.is_free(self, person: Person, day: Day) -> Bool {
  not @shifts.any(shift => shift.person == person and shift.day == day)
}

// Whether none of the household has work on that day.
pub spec fn Roster.has_none_of(self, household: Household, day: Day) -> Bool {
  every shift in @shifts { shift.person.household != household or shift.day != day }
}

pub spec fn Roster.leaves_player_free(self) -> Bool {
  every shift in @shifts { shift.person != :you }
}

// Whether it has all the earlier shifts, and adds none for a household that had one that day.
pub spec fn Roster.builds_on(self, earlier: Roster) -> Bool {
  every shift in earlier.shifts { @shifts.has(shift) } and every shift in @shifts {
    earlier.shifts.has(shift) or earlier.has_none_of(shift.person.household, shift.day)
  }
}

// Every caller has to prove that the person is free, so the game never reaches this panic.
pub fn Roster.assign(edit self, shift: Shift) {
  proved require @is_free(shift.person, shift.day)
  claim @shifts == old @shifts + [shift]

  if not @is_free(shift.person, shift.day) {
    panic("only someone who is free that day is given work")
  }

  @shifts.push(shift)
}

// Frees all who were to work at this farm.
pub fn Roster.release(edit self, farm: Household) { @shifts.retain(shift => shift.farm != farm) }

// A household goes to one place in a day, so any member's shift commits them all.
pub fn Roster.commitment(self, household: Household, day: Day) -> Shift? {
  claim (result is none)
    == @shifts.all(shift => shift.person.household != household or shift.day != day)
  claim if result is some(shift) {
    @shifts.has(shift) and shift.person.household == household and shift.day == day
  }

  @shifts.first_where(shift => shift.person.household == household and shift.day == day)
}

pub fn Roster.is_at_a_party(self, household: Household, day: Day) -> Bool {
  @shifts.any(shift => {
    shift.person.household == household
      and shift.day == day
      and shift.task is :stage(stage)
      and not stage.is_solo()
  })
}

test "a person takes one shift a day" {
  var roster = Roster.new()
  shift = Shift { person: :abel, day: :monday, farm: :holt, task: :stage(:hew) }
  shifts: List<Shift> = [
    shift,
    Shift { ..shift, farm: :garner, day: :tuesday },
    Shift { ..shift, person: :ada },
  ]
  for next in shifts {
    expect roster.is_free(next.person, next.day)
    roster.assign(next)
    expect not roster.is_free(next.person, next.day)
  }

  expect roster.shifts == shifts
  expect roster.commitment(:ashby, :tuesday)?.farm == :garner
  expect roster.commitment(:ashby, :friday) is none
}
