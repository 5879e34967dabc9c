// What has been built on one farm. `Farm.work` is the only way to finish a stage.
import ./calendar { Day, Season }
import ./jobs { Job, Stage }
import ./people { Household, Skill }
import ./roster { Roster, Shift }

pub type Farm { pub readonly owner: Household, pub readonly done: Set<Stage> }
  // No stage is done unless all the earlier ones are.
  claim every later in @done {
    every earlier: Stage {
      if is_earlier(earlier, later) { @done.has(earlier) }
    }
  }

// The order of work, spelled out for the claims. Wheat needs a field, and a house needs a well.
spec fn is_earlier(earlier: Stage, later: Stage) -> Bool {
  if earlier.job == later.job { return Int(earlier) < Int(later) }
  (earlier.job, later.job) is (:field, :wheat) | (:well, :house)
}

spec fn has_full_crew(
  shifts: [Shift],
  owner: Household,
  stage: Stage,
  day: Day,
  learned: [Skill],
) -> Bool {
  every role: Skill {
    stage.needs(role) <= shifts.count(shift => {
      shift.farm == owner
        and shift.day == day
        and shift.task == :stage(stage)
        and shift.role == role
        and shift.person.can_work_as(role, learned)
    })
  }
}

pub fn Farm.new(owner: Household) -> Farm { Farm { owner, done: Set() } }

// A neighbor's farm on the day that the game begins. It has a field, and is ready for `next`.
pub fn Farm.established(owner: Household, next: Stage) -> Farm {
  Farm {
    owner,
    done: Set.of(Stage.all.filter(stage => stage.job == :field or stage.comes_before(next))),
  }
}

pub fn Farm.next_stage(self, job: Job) -> Stage? {
  Stage.all.first_where(stage => stage.job == job and not @done.has(stage))
}

pub fn Farm.has_finished(self, job: Job) -> Bool { @next_stage(job) is none }

pub fn Farm.is_under_way(self, job: Job) -> Bool {
  @done.any(stage => stage.job == job) and not @has_finished(job)
}

// Whether this is a half-done crop, and the last season for its next stage.
pub fn Farm.spoils_after(self, job: Job, season: Season) -> Bool {
  stage = @next_stage(job) else return false
  job.kind == :crop
    and @is_under_way(job)
    and jobs.is_open(stage.window, season)
    and not jobs.is_open(stage.window, season.next())
}

pub fn Farm.is_ready_for(self, stage: Stage) -> Bool {
  claim result
    == (not @done.has(stage) and every earlier: Stage {
      if is_earlier(earlier, stage) { @done.has(earlier) }
    })

  not @done.has(stage)
    and Stage.all.all(earlier => not earlier.comes_before(stage) or @done.has(earlier))
}

// Does a day's work with whoever the roster has here, and returns whether that finished the stage.
pub fn Farm.work(edit self, stage: Stage, day: Day, roster: Roster, learned: [Skill]) -> Bool {
  // The stage advances exactly when it's next and its whole crew is here together.
  claim result
    == ((old self).is_ready_for(stage)
      and has_full_crew(roster.shifts, @owner, stage, day, learned))
  claim every other: Stage {
    @done.has(other) == ((old @done).has(other) or (result and other == stage))
  }

  claim @owner == old @owner

  // The newcomer can't do a party's work alone.
  claim if result and not stage.is_solo() {
    roster.shifts.any(shift => shift.person != :you and shift.farm == @owner and shift.day == day)
  }

  is_full = Skill.all.all(role => {
    stage.needs(role) <= roster.shifts.count(shift => {
      shift.is_at(@owner, stage, day)
        and shift.role == role
        and shift.person.can_work_as(role, learned)
    })
  })

  if not is_full or not @is_ready_for(stage) { return false }
  proof needs_a_neighbor(roster, @owner, stage, day, learned)
  @done.add(stage)
  true
}

// Every party needs two hands or more, and the roster has the player at most once that day.
proof fn needs_a_neighbor(
  roster: Roster,
  owner: Household,
  stage: Stage,
  day: Day,
  learned: [Skill],
) {
  require has_full_crew(roster.shifts, owner, stage, day, learned)
  claim stage.is_solo()
    or roster.shifts.any(shift => shift.person != :you and shift.farm == owner and shift.day == day)

  prove stage.is_solo() or stage.needs(:hand) >= 2
  prove roster.shifts.count(shift => shift.person == :you and shift.day == day) <= 1
}

// Sets a crop or a yearly job back to its beginning.
pub fn Farm.start_over(edit self, job: Job) {
  require job.kind != :building
  claim every stage: Stage {
    @done.has(stage) == ((old @done).has(stage) and stage.job != job)
  }

  @done.retain(stage => stage.job != job)
}
