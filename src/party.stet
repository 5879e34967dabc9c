// Gathering a crew: who is asked, who says no, and who takes which place.
import ./answers { Answer, Refusal, Situation }
import ./calendar { Day }
import ./jobs { Stage }
import ./people { Household, Person, Skill }
import ./roster { Shift }

pub data Invitation { host: Household, stage: Stage, day: Day }

pub data Reply { household: Household, answer: Answer }

pub data Party {
  host: Household,
  stage: Stage,
  day: Day,
  replies: List<Reply>,
  crew: List<Shift>,
  missing: List<Skill>,  // the places that nobody fills
}

pub fn Party.is_full(self) -> Bool { @missing.is_empty() }

// The households that send someone, apart from the hosts.
pub fn Party.guests(self) -> List<Household> {
  Household.all.filter(
    guest => guest != @host and @crew.any(shift => shift.person.household == guest)
  )
}

pub fn Party.refusal_by(self, household: Household) -> Refusal? {
  reply = try @replies.first_where(each_reply => each_reply.household == household)
  if reply.answer is :no(reason) { reason } else { none }
}

// Works out who would come, and books nobody. The hosts have to be free that day.
pub fn muster(
  now: Situation,
  invitation: Invitation,
  asked: [Household],
  learned: [Skill],
) -> Party {
  Invitation { host, stage, day } = invitation
  var guests = List<Household>()
  for guest in asked {
    if not stage.is_solo() and guest != host { _ = guests.push_unique(guest) }
  }

  var party = Party {
    host,
    stage,
    day,
    replies: guests.map(guest => Reply { household: guest, answer: now.answer(guest, host, day) }),
    crew: [],
    missing: stage.places(),
  }

  if host != :newcomer {
    party.seat_household(host)
    party.seat_the_willing()
    return party
  }

  // The player may know several trades, and takes the place that leaves the least to ask for.
  options = Skill.all
    .filter(role => stage.needs(role) > 0 and Person.you.can_work_as(role, learned))
    .map(role => {
      var option = copy party
      option.seat(:you, role)
      option.seat_the_willing()
      option
    })

  options.min_by(option => (option.missing.size, option.guests().size))
    else panic("every stage has a place for a hand")
}

// Each household that comes is a favor owed, so this takes those that fill the most trades and then
// the most places. Among equals it takes the most eager, who are likely to be returning a favor.
fn Party.seat_the_willing(edit self) {
  while not @is_full() {
    offers = @replies.filter_map(reply => {
      :yes(eagerness) = reply.answer else return none
      var trial = copy self
      trial.seat_household(reply.household)
      if trial.crew.size == @crew.size { return none }
      (
        reply.household,
        (trial.missing.count(role => role != :hand), trial.missing.size, -eagerness),
      )
    })

    (household, _) = offers.min_by(offer => offer.1) else return
    @seat_household(household)
  }
}

fn Party.seat_household(edit self, household: Household) {
  for person in household.members() {
    if @crew.any(shift => shift.person == person) { continue }
    role = if @missing.has(person.trade) { person.trade } else { Skill.hand }
    if @missing.has(role) { @seat(person, role) }
  }
}

// Someone who fills no empty place is a spare hand.
fn Party.seat(edit self, person: Person, role: Skill) {
  if @missing.find(role) is some(at) { _ = @missing.remove(at) }
  @crew.push(Shift { person, day: @day, farm: @host, task: :stage(@stage), role })
}

// Whether it's a party that the player could join at this farm.
pub fn Party.is_open_at(self, farm: Household) -> Bool { @host == farm and not @stage.is_solo() }

// The empty place that the player could fill, if there is one.
pub fn Party.place_for_player(self, learned: [Skill]) -> Skill? {
  @missing.first_where(role => Person.you.can_work_as(role, learned))
}

// Adds the player to a neighbor's crew, and returns the shift to book.
pub fn Party.join(edit self, learned: [Skill]) -> Shift {
  @seat(:you, @place_for_player(learned) else Skill.hand)
  @crew[@crew.size - 1]
}

// Puts the crew on the roster. Those who pleaded a chore are held to it, and go nowhere else.
pub fn Party.book(self, edit now: Situation) {
  for shift in @crew { now.roster.assign(shift) }
  for reply in @replies {
    :no(:chore(trouble)) = reply.answer else continue
    for person in reply.household.members() {
      now.roster.assign(Shift { person, day: @day, farm: reply.household, task: :chore(trouble) })
    }
  }
}

// Whether the host would look for this household, and mind if it stayed away.
pub fn Party.expects(self, now: Situation, household: Household) -> Bool {
  not @stage.is_solo() and now.memory.owes(household, @host) > 0
}

// Those whose absence the host notices, once the day's roster is complete. The player is always
// asked. Being at another work party is the only excuse.
pub fn Party.absentees(self, now: Situation) -> List<Household> {
  // Nobody is blamed who owed nothing, or who was at a work party that day.
  claim every absentee in result {
    now.memory.favors(@host, absentee) > now.memory.favors(absentee, @host)
      and now.roster.shifts.all(shift => {
        not (shift.person.household == absentee
          and shift.day == @day
          and shift.task is :stage(stage)
          and not stage.is_solo())
      })
  }

  Household.all.filter(household => {
    has_declined = household == :newcomer or @refusal_by(household) is not none
    has_declined and @expects(now, household) and not now.roster.is_at_a_party(household, @day)
  })
}
