// The player's tools, and where each one is.
import ./calendar { Week }
import ./chores { Trouble }
import ./jobs { Stage }
import ./people { Household }

pub const weeks_on_loan = 4
pub const favors_for_a_loan = 3

pub type Tool = saw | spade | ladder | handcart

pub type Whereabouts = unmade | at_home | lent(borrower: Household, back_in_week: Week)

pub type Shed = Map<Tool, Whereabouts>

pub fn new() -> Shed {
  Map.of(
    Tool.all,
    tool => (tool, if tool is :saw | :spade { Whereabouts.at_home } else { Whereabouts.unmade }),
  )
}

// The tool that would put an end to a neighbor's chore.
pub table cure_for(trouble: Trouble) -> Tool? {
  :elm or :fence                  => :saw
  :ditch or :weeds or :drifts     => :spade
  :swarm or :apples or :leak      => :ladder
  :planting or :muck or :woodpile => :handcart
  :lambing or :shearing or :fever => none
}

// The tool that the player needs for a stage at home. A party brings its own.
pub table needed_for(stage: Stage) -> Tool? {
  :windlass or :pegs => :saw
  :brush or :cellar  => :spade
  :limewash          => :ladder
  else               => none
}
