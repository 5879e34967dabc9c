// Gathering a crew: who is asked, who says no, and who takes which place.
import ./answers { Answer, Refusal, Situation }
import ./calendar { Day }
import ./jobs { Stage }
import ./people { Household, Person, Skill }
import ./roster { Roster, Shift, Task }

pub data Invitation { host: Household, stage: Stage, day: Day }

pub data Reply { household: Household, answer: Answer }

pub data Party {
  host: Household,
  stage: Stage,
  day: Day,
  replies: List<Reply>,
  crew: List<Shift>,
  missing: List<Skill>,  // the places that nobody fills
}

pub fn Party.is_full(self) -> Bool { @missing.is_empty() }

// The households that send someone, apart from the hosts.
pub fn Party.guests(self) -> List<Household> {
  Household.all.filter(
    guest => guest != @host and @crew.any(shift => shift.person.household == guest)
  )
}

pub fn Party.refusal_by(self, household: Household) -> Refusal? {
  reply = try @replies.first_where(each_reply => each_reply.household == household)
  if reply.answer is :no(reason) { reason } else { none }
}

spec fn Party.is_willing(self, household: Household) -> Bool {
  household == @host
    or any reply in @replies { reply.household == household and reply.answer is :yes(_) }
}

// Nobody is in the crew twice, and each is a host or said yes, for this work on this day.
spec fn Party.has_willing_crew(self) -> Bool {
  @crew.all_distinct(shift => shift.person) and every shift in @crew {
    shift.is_at(@host, @stage, @day) and @is_willing(shift.person.household)
  }
}

// Whether the two differ only in who has been seated.
spec fn Party.is_same_call(self, other: Party) -> Bool {
  @host == other.host
    and @stage == other.stage
    and @day == other.day
    and identical(@replies, other.replies)
}

// Each household that's asked to a party replies once, with its own answer, and no other does.
spec fn are_true_replies(
  replies: [Reply],
  now: Situation,
  invitation: Invitation,
  asked: [Household],
) -> Bool {
  replies.all_distinct(reply => reply.household)
    and every reply in replies {
      reply.household != invitation.host
        and asked.has(reply.household)
        and reply.answer == now.answer(reply.household, invitation.host, invitation.day)
    }
    and every guest in asked {
      invitation.stage.is_solo()
        or guest == invitation.host
        or replies.any(reply => reply.household == guest)
    }
}

fn ask_around(now: Situation, invitation: Invitation, asked: [Household]) -> List<Reply> {
  claim are_true_replies(result, now, invitation, asked)

  var replies = List<Reply>()
  if invitation.stage.is_solo() { return replies }
  for guest in asked {
    if guest == invitation.host or replies.any(reply => reply.household == guest) { continue }
    replies.push(Reply {
      household: guest,
      answer: now.answer(guest, invitation.host, invitation.day),
    })
  }

  replies
}

// Whether the whole crew is free, nobody is named twice, and none of the crew has pleaded a chore.
pub spec fn Party.fits(self, roster: Roster) -> Bool {
  @crew.all_distinct(shift => shift.person)
    and @replies.all_distinct(reply => reply.household)
    and every shift in @crew {
      shift.day == @day and roster.has_none_of(shift.person.household, @day)
    }
    and every reply in @replies {
      if reply.answer is :no(:chore(_, _)) {
        every shift in @crew { shift.person.household != reply.household }
      }
    }
}

// Works out who would come, and puts nobody on the roster.
pub fn muster(
  now: Situation,
  invitation: Invitation,
  asked: [Household],
  learned: [Skill],
) -> Party {
  claim result.host == invitation.host
    and result.stage == invitation.stage
    and result.day == invitation.day
  claim are_true_replies(result.replies, now, invitation, asked)
  claim result.has_willing_crew()
  claim every guest in result.guests() { not now.has_fever(guest) }
  claim if now.roster.has_none_of(invitation.host, invitation.day) { result.fits(now.roster) }

  Invitation { host, stage, day } = invitation
  var party = Party {
    host,
    stage,
    day,
    replies: ask_around(now, invitation, asked),
    crew: [],
    missing: stage.places(),
  }

  if host == :newcomer { return party.with_best_crew_for_player(learned) }
  party.seat_household(host)
  party.seat_the_willing()
  party
}

// The player may know several trades, and takes the place that leaves the least to ask for.
fn Party.with_best_crew_for_player(self, learned: [Skill]) -> Party {
  proved require @host == :newcomer and @crew.is_empty()
  claim result.is_same_call(self) and result.has_willing_crew()

  var options = List<Party>()
  for role in Skill.all {
    invariant every option in options { option.is_same_call(self) and option.has_willing_crew() }

    if @stage.needs(role) == 0 or not Person.you.can_work_as(role, learned) { continue }
    var option = copy self
    option.seat(:you, role)
    option.seat_the_willing()
    options.push(option)
  }

  options.min_by(option => (option.missing.size, option.guests().size))
    else panic("every stage has a place for a hand")
}

fn Party.seat_the_willing(edit self) {
  claim @is_same_call(old self)
  claim if (old self).has_willing_crew() { @has_willing_crew() }

  while not @is_full() {
    household = @most_useful_guest() else return
    @seat_household(household)
  }
}

// Each household that comes is a favor owed, so this takes those that fill the most trades and then
// the most places. Among equals it takes the most eager, who are likely to be returning a favor.
fn Party.most_useful_guest(self) -> Household? {
  claim if result is some(household) { @is_willing(household) }

  offers = @replies.filter_map(reply => {
    :yes(eagerness) = reply.answer else return none
    var trial = copy self
    trial.seat_household(reply.household)
    if trial.crew.size == @crew.size { return none }
    (reply.household, (trial.missing.count(role => role != :hand), trial.missing.size, -eagerness))
  })

  (household, _) = try offers.min_by(offer => offer.1)
  household
}

fn Party.seat_household(edit self, household: Household) {
  claim @is_same_call(old self)
  claim if (old self).has_willing_crew() and @is_willing(household) { @has_willing_crew() }

  for person in household.members() {
    if @crew.any(shift => shift.person == person) { continue }
    role = if @missing.has(person.trade) { person.trade } else { Skill.hand }
    if @missing.has(role) { @seat(person, role) }
  }
}

// Someone who fills no empty place is a spare hand.
fn Party.seat(edit self, person: Person, role: Skill) {
  if @missing.find(role) is some(at) { _ = @missing.remove(at) }
  @crew.push(Shift { person, day: @day, farm: @host, task: :stage(@stage), role })
}

// Whether it's a party that the player could join at this farm.
pub fn Party.is_open_at(self, farm: Household) -> Bool { @host == farm and not @stage.is_solo() }

// The empty place that the player could fill, if there is one.
pub fn Party.place_for_player(self, learned: [Skill]) -> Skill? {
  @missing.first_where(role => Person.you.can_work_as(role, learned))
}

// Adds the player to a neighbor's crew, and returns their shift for the roster.
pub fn Party.join(edit self, learned: [Skill]) -> Shift {
  claim result.person == :you and @crew == old @crew + [result] and @is_same_call(old self)

  @seat(:you, @place_for_player(learned) else Skill.hand)
  @crew[@crew.size - 1]
}

// Puts the crew on the roster. Those who pleaded a chore are held to it, and go nowhere else.
pub fn Party.put_on(self, edit roster: Roster) {
  proved require @fits(roster)

  // The whole crew is added, and no earlier shift is lost.
  claim ((old roster).shifts + @crew).is_prefix_of(roster.shifts)

  // It adds nobody but the crew and those who replied.
  claim every shift in roster.shifts {
    (old roster).shifts.has(shift)
      or @crew.has(shift)
      or @replies.any(reply => reply.household == shift.person.household)
  }

  // It gives no work to a household that already had some that day.
  claim roster.builds_on(old roster)

  for at, shift in @crew {
    invariant roster.shifts == (old roster).shifts + @crew[..at]

    roster.assign(shift)
  }

  for reply in @replies {
    :no(:chore(trouble, _)) = reply.answer else continue
    is_first_plea = roster.commitment(reply.household, @day) is none
    if is_first_plea {
      keep_home(edit roster, reply.household, @day, :plea(trouble, @host))
    }
  }
}

fn keep_home(edit roster: Roster, household: Household, day: Day, task: Task) {
  proved require roster.has_none_of(household, day)
  claim (old roster).shifts.is_prefix_of(roster.shifts)
  claim every shift in roster.shifts {
    (old roster).shifts.has(shift) or (shift.person.household == household and shift.day == day)
  }

  members = household.members()
  for at, person in members {
    invariant every shift in roster.shifts {
      (old roster).shifts.has(shift) or (members[..at].has(shift.person) and shift.day == day)
    }

    roster.assign(Shift { person, day, farm: household, task })
  }
}

// Whether the host would look for this household, and mind if it stayed away.
pub fn Party.expects(self, now: Situation, household: Household) -> Bool {
  not @stage.is_solo() and now.memory.owes(household, @host) > 0 and not now.has_fever(household)
}

// Those whose absence the host notices, once the day's roster is complete. The player is always
// asked. A fever and being at another work party are the only excuses.
pub fn Party.absentees(self, now: Situation, roster: Roster) -> List<Household> {
  // Nobody is blamed who owed nothing, or who was at a work party that day.
  claim every absentee in result {
    now.memory.favors(@host, absentee) > now.memory.favors(absentee, @host)
      and roster.shifts.all(shift => {
        not (shift.person.household == absentee
          and shift.day == @day
          and shift.task is :stage(stage)
          and not stage.is_solo())
      })
  }

  // Nor is anyone who has a fever.
  claim every household, chore in now.chores {
    chore.trouble != :fever or not result.has(household)
  }

  // Nor is anyone who wasn't asked, or who was willing.
  claim every absentee in result {
    absentee == :newcomer
      or @replies.any(reply => reply.household == absentee and reply.answer is :no(_))
  }

  // Nobody who owed a favor and had no such excuse goes unnoticed.
  claim every debtor: Household {
    is_unwilling = @replies.any(reply => reply.household == debtor)
      and @replies.all(reply => reply.household != debtor or reply.answer is :no(_))
    is_idle = roster.shifts.all(shift => {
      shift.person.household != debtor
        or shift.day != @day
        or not (shift.task is :stage(stage) and not stage.is_solo())
    })

    if not @stage.is_solo()
        and (debtor == :newcomer or is_unwilling)
        and is_idle
        and now.chores.get(debtor)?.trouble != :fever
        and now.memory.favors(@host, debtor) > now.memory.favors(debtor, @host) {
      result.has(debtor)
    }
  }

  Household.all.filter(household => {
    has_declined = household == :newcomer or @refusal_by(household) is not none
    has_declined and @expects(now, household) and not roster.is_at_a_party(household, @day)
  })
}
