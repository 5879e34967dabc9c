// What the village diary records. wording.stet puts it into words.
import ./booking { Booking }
import ./calendar { Day, Week }
import ./chores { Trouble }
import ./jobs { Job }
import ./party { Party }
import ./people { Household, Skill }
import ./roster { Task }
import ./shed { Tool }

pub type Event =
  | work(party: Party, is_built: Bool)
  | helped(neighbor: Household, task: Task)
  | remembered(neighbor: Household, favors: Int, now_owes: Int)  // what the player's help earned
  | lesson(trade: Skill, is_learned: Bool)
  | noticed(host: Household, absentees: List<Household>)
  | lent(tool: Tool, borrower: Household, trouble: Trouble)
  | returned(tool: Tool, borrower: Household)
  | made(Tool)
  | rested
  | spoiled(farm: Household, job: Job)
  | booked(Booking)
  | called_off(booking: Booking, let_down: List<Household>)

// An entry with no day is about the week as a whole.
pub data Entry { week: Week, day: Day?, event: Event }

// A part of the diary to read. `about` is the player's dealings with one neighbor.
pub type Page = latest | week(Int) | about(Household) | all

// The chore that this puts an end to, and whose it was.
pub fn Event.ended_chore(self) -> (Household, Trouble)? {
  if self is :helped(neighbor, :chore(trouble)) | :lent(_, neighbor, trouble) {
    (neighbor, trouble)
  } else {
    none
  }
}

pub fn Event.involves(self, household: Household) -> Bool {
  match self {
    :work(party, _) => party.host == household
      or party.guests().has(household)
      or (party.host == :newcomer and party.refusal_by(household) is not none)
    :noticed(host, absentees) => host == household or absentees.has(household)
    :spoiled(farm, _) => farm == household
    :helped(other, _) | :remembered(other, _, _) | :lent(_, other, _) | :returned(_, other) =>
      household == other or household == :newcomer
    :booked(booking) | :called_off(booking, _) =>
      household == :newcomer or booking.has_promise_from(household)
    :lesson(_, _) | :made(_) | :rested => household == :newcomer
  }
}
