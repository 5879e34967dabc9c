// The big jobs, their stages, and the crew that each stage needs.
import ./calendar { Season, Week }
import ./people { Skill }

// A building stays for good. Upkeep comes around every year, and so does a crop, which also spoils
// if it's left half done.
pub type Kind = building | crop | upkeep

// `after` is a job that has to be finished before this one can begin.
pub table Job | noun: Str  | kind: Kind | after: Job? {
  field       | "field"    | :building  | none
  well        | "well"     | :building  | none
  hay         | "hay"      | :crop      | none
  wheat       | "wheat"    | :crop      | :field
  barn        | "barn"     | :building  | none
  house       | "house"    | :building  | :well
  roof        | "roof"     | :upkeep    | none
  wall        | "wall"     | :upkeep    | none
  wood        | "firewood" | :upkeep    | none
}

// The player's farm is finished when these are. The others are only for neighbors.
pub const farm_jobs: List<Job> = [:field, :well, :hay, :wheat, :barn, :house]

pub table Window | phrase: Str {
  always         | "at any time"
  no_frost       | "when there's no frost"
  spring         | "in spring"
  summer         | "in summer"
  autumn         | "in autumn"
  after_reap     | "in autumn or winter"
  winter         | "in winter"
}

pub table is_open(window: Window, season: Season) -> Bool {
  :always     | _                             => true
  :no_frost   | :spring or :summer or :autumn => true
  :spring     | :spring                       => true
  :summer     | :summer                       => true
  :autumn     | :autumn                       => true
  :after_reap | :autumn or :winter            => true
  :winter     | :winter                       => true
  _           | _                             => false
}

// A job's stages are in the order in which they have to be done.
pub table Stage | job: Job | window: Window | task: Str                | outcome: Str {
  brush         | :field   | :always        | "grub out the brush"     | "The brush is grubbed out"
  fell          | :field   | :always        | "fell the trees"         | "The trees are down"
  stumps        | :field   | :no_frost      | "pull the stumps"        | "The last stump is out, and the field lies clear"
  shaft         | :well    | :no_frost      | "dig the well shaft"     | "The shaft has struck water"
  lining        | :well    | :always        | "line the well"          | "The well is lined with stone"
  windlass      | :well    | :always        | "build the windlass"     | "The first bucket comes up cold and sweet"
  mow           | :hay     | :summer        | "mow the meadow"         | "The meadow lies in swaths"
  stack         | :hay     | :summer        | "stack the hay"          | "The hay is in, and the stack is capped"
  sow           | :wheat   | :spring        | "plow and sow"           | "The wheat is sown"
  reap          | :wheat   | :autumn        | "reap the wheat"         | "The wheat stands in sheaves"
  thresh        | :wheat   | :after_reap    | "thresh the wheat"       | "The grain is threshed and sacked"
  pegs          | :barn    | :always        | "cut pegs for the barn"  | "Four hundred oak pegs are cut"
  hew           | :barn    | :always        | "hew the barn timbers"   | "The timbers are squared and numbered"
  footings      | :barn    | :no_frost      | "lay the barn footings"  | "The footings are laid true"
  raising       | :barn    | :always        | "raise the barn"         | "The frame is up, with a green bough on the ridge"
  thatch        | :barn    | :always        | "thatch the barn"        | "The barn is thatched and dry"
  cellar        | :house   | :no_frost      | "dig the cellar"         | "The cellar is dug"
  walls         | :house   | :no_frost      | "build the house walls"  | "The walls and the chimney stand"
  rafters       | :house   | :always        | "set the rafters"        | "The rafters are pegged home"
  roofing       | :house   | :always        | "thatch the house"       | "The house has its roof"
  limewash      | :house   | :always        | "limewash the house"     | "The house is white, and there's smoke in the chimney"
  strip         | :roof    | :no_frost      | "strip the old roof"     | "The rotten thatch is off"
  rethatch      | :roof    | :always        | "put on new thatch"      | "The roof is tight again"
  haul          | :wall    | :always        | "haul stone for a wall"  | "The stone is hauled"
  walling       | :wall    | :no_frost      | "wall the pasture"       | "The pasture wall is sound"
  logging       | :wood    | :winter        | "sledge in the firewood" | "The woodshed is full"
}

// How many people a stage needs in each role, counting the hosts.
pub data Needs {
  carpenters: u8 = 0,
  masons: u8 = 0,
  thatchers: u8 = 0,
  mowers: u8 = 0,
  teamsters: u8 = 0,
  hands: u8,
}

fn Stage.crew(self) -> Needs {
  match self {
    :brush | :windlass | :pegs | :cellar | :limewash => Needs { hands: 1 }
    :fell => Needs { carpenters: 1, hands: 4 }
    :stumps => Needs { teamsters: 2, hands: 4 }
    :shaft => Needs { masons: 1, hands: 4 }
    :lining => Needs { masons: 2, teamsters: 1, hands: 2 }
    :mow => Needs { mowers: 3, hands: 4 }
    :stack => Needs { thatchers: 1, teamsters: 2, hands: 5 }
    :sow => Needs { teamsters: 1, hands: 2 }
    :reap => Needs { mowers: 3, hands: 5 }
    :thresh => Needs { teamsters: 1, hands: 5 }
    :hew => Needs { carpenters: 2, teamsters: 1, hands: 3 }
    :footings => Needs { masons: 2, teamsters: 1, hands: 4 }
    :raising => Needs { carpenters: 3, teamsters: 1, hands: 11 }
    :thatch => Needs { carpenters: 1, thatchers: 2, hands: 4 }
    :walls => Needs { carpenters: 1, masons: 2, teamsters: 1, hands: 6 }
    :rafters => Needs { carpenters: 3, hands: 7 }
    :roofing => Needs { thatchers: 2, hands: 6 }
    :strip => Needs { thatchers: 1, hands: 6 }
    :rethatch => Needs { thatchers: 2, hands: 5 }
    :haul => Needs { teamsters: 2, hands: 6 }
    :walling => Needs { masons: 2, hands: 6 }
    :logging => Needs { carpenters: 1, teamsters: 2, hands: 6 }
  }
}

pub fn Stage.needs(self, role: Skill) -> Int {
  crew = @crew()
  match role {
    :carpenter => crew.carpenters
    :mason => crew.masons
    :thatcher => crew.thatchers
    :mower => crew.mowers
    :teamster => crew.teamsters
    :hand => crew.hands
  }
}

// One role for each place in the crew, with the trades first.
pub fn Stage.places(self) -> List<Skill> {
  Skill.all.flat_map(role => List.filled(@needs(role), role))
}

// Whether one person can do it, with no work party.
pub fn Stage.is_solo(self) -> Bool { @crew() == Needs { hands: 1 } }

// How many neighbors the newcomer needs for it.
pub fn Stage.helping_hands(self) -> Int { @places().size - 1 }

pub fn Stage.comes_before(self, later: Stage) -> Bool {
  (@job == later.job and Int(self) < Int(later)) or later.job.after == @job
}

// Hay that's mown in summer's last week spoils before anyone can stack it.
pub fn Stage.is_too_late_in(self, week: Week) -> Bool {
  self == :mow and calendar.season_of(week) == :summer and calendar.weeks_left_in_season(week) == 1
}

pub fn Job.stages(self) -> List<Stage> { Stage.all.filter(stage => stage.job == self) }

expect farm_jobs.flat_map(job => job.stages()).sum(stage => stage.helping_hands()) == 100
expect Stage.lining.places() == [:mason, :mason, :teamster, :hand, :hand]
expect Stage.hew.comes_before(:raising) and not Stage.raising.comes_before(:hew)
expect Stage.stumps.comes_before(:sow) and not Stage.stumps.comes_before(:mow)

test "no job can be done alone" {
  expect each(Job.all).stages().any(stage => not stage.is_solo())
}

test "each window is open in just the seasons that it names" {
  window = each(Window.all)
  season = each(Season.all)
  expect is_open(window, season) == match window {
    :always => true
    :no_frost => season != :winter
    else => window.phrase.contains(season.name)
  }
}
