import ./farm { Farm }
import ./jobs

fn main() {
  farm = Farm.new(:newcomer)
  for job in jobs.farm_jobs {
    if farm.next_stage(job) is some(stage) { Console.print("{job.noun}: {stage.task}") }
  }
}
