// What the village diary records. wording.stet puts it into words.
import ./calendar { Day, Week }
import ./jobs { Job }
import ./party { Party }
import ./people { Household }

pub type Event = work(party: Party, is_built: Bool) | rested | spoiled(farm: Household, job: Job)

// An entry with no day is about the week as a whole.
pub data Entry { week: Week, day: Day?, event: Event }
