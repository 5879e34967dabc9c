import ../helpers { rest_until }

test "hay that's only mown spoils when summer ends, and stacked hay keeps for good" {
  var village = beloved(1)
  rest_until(edit village, 10)
  village.advance(:hay)
  expect village.farm(:newcomer).next_stage(:hay) == :mow
  expect village.diary.has(Entry { week: 10, day: none, event: :spoiled(:newcomer, :hay) })

  rest_until(edit village, 29)
  village.advance(:hay)
  village.advance(:hay)
  rest_until(edit village, 46)
  expect village.open_stage(:hay) fails :finished(:hay)
}

test "sown wheat stands until autumn ends" {
  var village = beloved(1)
  for _ in 0..3 { village.advance(:field) }
  village.advance(:wheat)
  rest_until(edit village, 15)
  expect village.open_stage(:wheat) == :reap
  village.play(:rest)
  expect village.farm(:newcomer).next_stage(:wheat) == :sow
}

// For each day's work in that year, whether it finished its stage.
fn Village.outcomes_in(self, year: Int) -> List<Bool> {
  @diary.filter_map(entry => {
    :work(_, is_built) = entry.event else return none
    if calendar.year_of(entry.week) == year { is_built } else { none }
  })
}

// How many stages the neighbors build in each of five years, if the player only rests.
fn stages_built_each_year(seed: Int) -> List<Int> {
  var village = Village(seed)
  rest_until(edit village, 101)
  years = [1, 2, 3, 4, 5].map(year => village.outcomes_in(year))
  expect years.all(outcomes => outcomes.size >= 40)  // They keep trying, even in a lean year.
  years.map(outcomes => Int(outcomes.count(is_built => is_built)))
}

// Of the first 65,536 villages, only these build less than the test below asks, because their
// parties keep going ahead a thatcher or a mason short. Each is held to its own count.
const leanest_villages: Map<Int, List<Int>> =
  Map.of_pairs([(16202, [40, 26, 6, 8, 14]), (39383, [35, 41, 39, 23, 4])])

test "the neighbors go on building, year after year" (seed: u16) {
  if leanest_villages.has(seed) { return }
  built = stages_built_each_year(seed)
  expect built.all(count => count >= 5) and built.sum() >= 100
}

test "the leanest villages go on building too" {
  for seed, built in leanest_villages { expect stages_built_each_year(seed) == built }
}

// Many parties go ahead one place short, and an idle player never fills that place.
test "a village recovers from a lean year" {
  var village = Village(each(1409, 4773, 16202, 39383))
  rest_until(edit village, 121)
  expect village.outcomes_in(5).count(is_built => is_built) < 15
  expect village.outcomes_in(6).count(is_built => is_built) >= 15
}
