// What the village diary records. wording.stet puts it into words.
import ./calendar { Day, Week }
import ./chores { Trouble }
import ./jobs { Job }
import ./party { Party }
import ./people { Household, Skill }
import ./roster { Task }
import ./shed { Tool }

pub type Event =
  | work(party: Party, is_built: Bool)
  | helped(neighbor: Household, task: Task)
  | remembered(neighbor: Household, favors: Int, now_owes: Int)  // what the player's help earned
  | lesson(trade: Skill, is_learned: Bool)
  | noticed(host: Household, absentees: List<Household>)
  | lent(tool: Tool, borrower: Household, trouble: Trouble)
  | returned(tool: Tool, borrower: Household)
  | made(Tool)
  | rested
  | spoiled(farm: Household, job: Job)

// An entry with no day is about the week as a whole.
pub data Entry { week: Week, day: Day?, event: Event }
