// What can stand in the way of the player's work.
part of village

// Why a move or a booking can't be made.
pub type Obstacle =
  | finished(Job)
  | waits_for(job: Job, earlier: Job)
  | out_of_season(Stage)
  | not_yours(Job)
  | tool_is(Tool, Whereabouts)
  | not_wanted(Tool, Household)
  | needs_no_party(Stage)
  | home_work_after(Stage, Week)  // the job's last booked week
  | booked_for(List<Booking>)     // all of the job's bookings
  | week_is_booked(Job)
  | out_of_reach
  | week_taken(Week)
  | not_after(Week)
  | all_booked(Job)
  | too_late_to_stack
  | nothing_booked(Job)

// Fails with an Obstacle unless the job is the player's, is unfinished and waits for no other.
fn Village.next_stage(self, job: Job) -> Stage {
  if not jobs.farm_jobs.has(job) { fail Obstacle.not_yours(job) }
  farm = @farm(:newcomer)
  stage = farm.next_stage(job) else fail Obstacle.finished(job)
  if job.after is some(earlier) and not farm.has_finished(earlier) {
    fail Obstacle.waits_for(job, earlier)
  }

  stage
}

// The stage of this job that the player could work on this week. Fails with an Obstacle.
pub fn Village.open_stage(self, job: Job) -> Stage {
  stage = @next_stage(job)
  if not jobs.is_open(stage.window, @season()) { fail Obstacle.out_of_season(stage) }
  if shed.needed_for(stage) is some(tool) { @check_tool(tool, :at_home) }
  stage
}
