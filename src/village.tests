import ./answers { favors, quiet_week }
import ./helpers { rest_until }

// A village in which every neighbor owes the player more than any chore could outweigh.
pub fn beloved(seed: Int) -> Village {
  var village = Village(seed)
  for neighbor in neighbors { village.now.record_help(:newcomer, neighbor, favors(50)) }
  village
}

// In week 2, with favors running both ways.
pub fn indebted_to_the_holts() -> Village {
  var village = Village(1)
  village.play(:rest)
  village.now.record_help(:holt, :newcomer, favors(3))
  village.now.record_help(:newcomer, :holt, favors(1))
  village.now.record_help(:newcomer, :ashby, favors(2))
  village
}

// In that week, the player owes all of its hosts but the `spared`, and everyone else is willing.
// The `sore` already hold an absence against the player.
pub fn indebted_to_the_hosts(
  seed: Int,
  week: Week,
  spared: Set<Household>,
  sore: Set<Household>,
) -> Village {
  var village = beloved(seed)
  rest_until(edit village, week)
  for host in village.parties.map(party => party.host) {
    if not spared.has(host) { village.now.record_help(host, :newcomer, favors(51)) }
    if sore.has(host) {
      village.now.memory.record_grudge(host, :newcomer, Grudge {
        cause: :absence,
        week,
        stage: :hew,
      })
    }
  }

  village
}

// Calls everyone, on a day when they'd make a full crew.
fn Village.advance(edit self, job: Job) {
  stage = @open_stage(job)
  day = Day.all.first_where(day => @sound_out(stage, day, neighbors).is_full()) else panic("no day")
  @play(:work(job, day, neighbors))
}

test "the game isn't won while any one job is left" {
  var village = Village(1)
  left = each(Job.wheat, Job.hay, Job.barn, Job.house)
  edit farm = village.farms[:newcomer]
  for stage in Stage.all.filter(each_stage => jobs.farm_jobs.has(each_stage.job)) {
    if stage != left.stages().last() { expect farm.work(stage, :monday, full_crew(stage), []) }
  }

  expect not village.is_won()
  last = left.stages().last() else panic("a job has stages")
  expect village.farms[:newcomer].work(last, :monday, full_crew(last), [])
  expect village.is_won()
}

fn full_crew(stage: Stage) -> Roster {
  var now = quiet_week()
  muster(now, Invitation { host: :newcomer, stage, day: :monday }, neighbors, [])
    .put_on(edit now.roster)
  now.roster
}
