import ./jobs

fn main() {
  for job in jobs.farm_jobs {
    Console.print("{job.noun}: {job.stages().map(stage => stage.task).join(", ")}")
  }
}
