import ./people { Person }

fn roster_of(stage: Stage, crew: [(Person, Skill)]) -> Roster {
  var roster = Roster.new()
  for (person, role) in crew {
    roster.assign(Shift { person, day: :monday, farm: :newcomer, task: :stage(stage), role })
  }

  roster
}

const diggers: List<(Person, Skill)> = [
  (:con, :hand),
  (:clara, :hand),
  (:cissy, :hand),
  (:ben, :hand),
]

test "a full crew finishes a stage, once" {
  var farm = Farm.new(:newcomer)
  roster = roster_of(:shaft, diggers + [(:bruno, :mason)])
  expect farm.work(:shaft, :monday, roster, [])
  expect farm.next_stage(:well) == :lining and farm.is_under_way(:well)
  expect not farm.work(:shaft, :monday, roster, [])
}

test "no number of hands makes up for a missing trade" {
  var farm = Farm.new(:newcomer)
  expect not farm.work(
    :shaft,
    :monday,
    roster_of(:shaft, diggers + [(:dot, :hand), (:hob, :hand)]),
    [],
  )
  expect not farm.work(:shaft, :monday, roster_of(:shaft, diggers + [(:dot, :mason)]), [])
}

test "the player fills a trade's place only after learning it" {
  var farm = Farm.new(:newcomer)
  roster = roster_of(:shaft, diggers + [(:you, :mason)])
  expect not farm.work(:shaft, :monday, roster, [:mower])
  expect farm.work(:shaft, :monday, roster, [:mason])
}

test "the crew has to be on the same farm on the same day" {
  var farm = Farm.new(:newcomer), roster = roster_of(:shaft, diggers)
  mason = Shift {
    person: :bruno,
    day: :monday,
    farm: :newcomer,
    task: :stage(:shaft),
    role: :mason,
  }

  roster.assign(each(Shift { ..mason, day: :tuesday }, Shift { ..mason, farm: :holt }))
  expect not farm.work(:shaft, each(Day.all), roster, [])
}

test "a stage waits for the earlier ones, and for the job before it" {
  var farm = Farm.new(:newcomer)
  stage = each(Stage.windlass, Stage.cellar)
  expect not farm.work(stage, :monday, roster_of(stage, [(:you, :hand)]), [])
}

test "a crop can start over, and the field stays" {
  var farm = Farm.established(:holt, :thresh)
  farm.start_over(:wheat)
  expect farm.next_stage(:wheat) == :sow and farm.has_finished(:field)
}
