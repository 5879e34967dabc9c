// Checks whole games against the rules, by keeping separate books from the diary alone.
import ./booking { Booking }
import ./calendar { Day }
import ./diary { Entry, Event }
import ./helpers { goodwill }
import ./jobs { Job, Stage }
import ./memory { Grudge, Help }
import ./party { Party, crew_exists }
import ./people { Household, Person, Skill }
import ./roster { Task }
import ./village { Village }
import ./wording

pub type Books {
  help: Map<(Household, Household), Help> = Map(),       // by giver and receiver
  grudges: Map<(Household, Household), Grudge> = Map(),  // by holder and offender
  built: Map<Household, Set<Stage>>,
  lessons: List<Skill> = [],
  booked: List<Booking> = [],
  // when the neighbors asked, even if since called off
  promised_this_week: List<roster.Shift> = [],
}

// The neighbors' farms as they stand in week 1 are all that the diary doesn't tell.
pub fn Books.new(village: Village) -> Books {
  expect village.week() == 1 and village.farm(:newcomer).done.is_empty()
  Books { built: Map.of(Household.all, owner => (owner, copy village.farm(owner).done)) }
}

// Each stage needs all those to its left. This is written out so that it doesn't rest on jobs.stet.
const orders_of_work: List<List<Stage>> = [
  [:brush, :fell, :stumps, :sow, :reap, :thresh],
  [:shaft, :lining, :windlass, :cellar, :walls, :rafters, :roofing, :limewash],
  [:mow, :stack],
  [:pegs, :hew, :footings, :raising, :thatch],
  [:strip, :rethatch],
  [:haul, :walling],
  [:logging],
]

fn Books.is_next(self, owner: Household, stage: Stage) -> Bool {
  orders_of_work.any(order => order.first_where(other => not @built[owner].has(other)) == stage)
}

// Whether this farm has a half-done crop, and the last week for its next stage is over.
fn Books.is_spoiled(self, owner: Household, job: Job, week: Int) -> Bool {
  (begun, next) = match (job, week % 20) {
    (:hay, 10) => (Stage.mow, Stage.stack)
    (:wheat, 15) => (Stage.sow, Stage.reap)
    (:wheat, 0) => (Stage.reap, Stage.thresh)
    else => return false
  }

  @built[owner].has(begun) and not @built[owner].has(next)
}

// Each spring, the neighbors begin again on the crops and the upkeep that they had finished.
fn Books.begin_year(edit self) {
  for owner in people.neighbors {
    for last in [Stage.stack, :thresh, :rethatch, :walling, :logging] {
      if @built[owner].has(last) { @built[owner].retain(stage => stage.job != last.job) }
    }
  }
}

fn Books.given(self, giver: Household, receiver: Household) -> Int {
  @help.get((giver, receiver))?.favors else 0
}

// A grudge is held for eight weeks. `credit` strikes it out sooner.
fn Books.held(self, holder: Household, offender: Household, week: Int) -> Grudge? {
  grudge = try @grudges.get((holder, offender))
  if week <= grudge.week + 8 { grudge } else { none }
}

fn Books.credit(edit self, giver: Household, receiver: Household, help: Help) {
  @help[(giver, receiver)] = Help { ..help, favors: @given(giver, receiver) + help.favors }
  _ = @grudges.swap_remove((receiver, giver))
}

fn parties_in(entries: [Entry]) -> List<Party> {
  entries.filter_map(entry => if entry.event is :work(party, _) { party } else { none })
}

fn has_sent_someone(party: Party, household: Household) -> Bool {
  party.crew.any(shift => shift.person.household == household)
}

fn check_nobody_is_in_two_places(entries: [Entry]) {
  var seen = List<(Person, Day?)>()
  for entry in entries {
    if entry.event is :helped(_, _) | :lent(_, _, _) | :made(_) { seen.push((:you, entry.day)) }
    :work(party, _) = entry.event else continue
    for shift in party.crew { seen.push((shift.person, entry.day)) }
  }

  expect Set.of(seen).size == seen.size
}

fn Books.has_learned(self, trade: Skill) -> Bool { @lessons.count(lesson => lesson == trade) >= 2 }

// A day at a neighbor's party teaches one of the trades at work there, if the player lacks any.
fn Books.check_lessons(self, entries: [Entry]) {
  on_offer = Skill.all.filter(trade => {
    trade != :hand
      and not @has_learned(trade)
      and players_deed(entries) is :work(party, _)
      and party.host != :newcomer
      and party.crew.any(shift => shift.role == trade)
  })

  expect entries.count(entry => entry.event is :lesson(_, _)) == min(on_offer.size, 1)
  for entry in entries {
    :lesson(trade, is_learned) = entry.event else continue
    expect on_offer.has(trade) and is_learned == @lessons.has(trade)
  }
}

// A tool comes back from whoever borrowed it, at the end of its fourth week away.
fn check_returns(entries: [Entry], before: Village) {
  due = before.diary.filter_map(entry => {
    :lent(tool, borrower, _) = entry.event else return none
    if entry.week + 3 == before.week() { Event.returned(tool, borrower) } else { none }
  })

  expect entries.map(entry => copy entry.event).filter(event => event is :returned(_, _)) == due
}

fn Books.has_full_crew(self, party: Party) -> Bool {
  party.crew.size >= party.stage.places().size and Skill.all.all(trade => {
    trade == :hand
      or party.stage.needs(trade) <= party.crew.count(shift => {
        shift.role == trade
          and if shift.person == :you { @has_learned(trade) } else { shift.person.trade == trade }
      })
  })
}

// The entry agrees with itself: those who turned up were willing, and what's missing is the rest.
fn Books.check_attendance(self, party: Party, day: Day?) {
  expect day == party.day
  for shift in party.crew {
    household = shift.person.household
    expect shift.day == party.day and shift.farm == party.host and shift.task == :stage(party.stage)
    expect household == party.host
      or household == :newcomer
      or @booked.any(booking => booking.crew.has(shift))
      or party.replies.any(reply => reply.household == household and reply.answer is :yes(_))
  }

  for role in Skill.all {
    present = party.crew.count(shift => shift.role == role)
    expect party.missing.count(place => place == role) == max(party.stage.needs(role) - present, 0)
  }
}

// The neighbors' parties are held just as they were announced, apart from the player.
fn check_announcements(announced: [Party], held: [Party]) {
  expect held.count(party => party.host != :newcomer) == announced.size
  for party in announced {
    expect held.any(other => {
      (other.host, other.stage, other.day) == (party.host, party.stage, party.day)
        and other.replies == party.replies
        and other.crew.filter(shift => shift.person != :you) == party.crew
    })
  }
}

// What the player's deed should earn, and from whom.
fn Books.earned_by(self, deed: Event) -> (Household, Int)? {
  match deed {
    :lent(_, neighbor, _) => (neighbor, 3)
    :helped(neighbor, task) => (neighbor, if task is :chore(_) { 2 } else { 1 })
    :work(party, is_built) if party.host != :newcomer => {
      others = Party { ..party, crew: party.crew.filter(shift => shift.person != :you) }
      (party.host, if is_built and not @has_full_crew(others) { 2 } else { 1 })
    }
    else => none
  }
}

// The one thing that the player did with the week.
pub fn players_deed(entries: [Entry]) -> Event {
  deeds = entries.filter(entry => match entry.event {
    :work(party, _) => has_sent_someone(party, :newcomer)
    :helped(_, _) | :lent(_, _, _) | :made(_) | :rested => true
    :remembered(_, _, _)
      | :lesson(_, _)
      | :noticed(_, _)
      | :returned(_, _)
      | :spoiled(_, _)
      | :booked(_)
      | :called_off(_, _) => false
  })

  expect deeds.size == 1
  deeds[0].event
}

// None of the player's help goes unthanked, and nothing else is thanked.
fn Books.check_thanks(self, entries: [Entry]) {
  thanks = entries.filter_map(entry => {
    if entry.event is :remembered(neighbor, favors, _) { (neighbor, favors) } else { none }
  })

  expect thanks.size <= 1 and thanks.first() == @earned_by(players_deed(entries))
}

// The day on which the player put an end to this household's chore, if the week has one.
fn day_chore_ended(household: Household, entries: [Entry]) -> Day? {
  entry = try entries.first_where(each_entry => {
    each_entry.event is :helped(other, :chore(_)) | :lent(_, other, _) and other == household
  })

  entry.day
}

// Help at a neighbor's home is for the chore that they really had, comes on its last day, and
// leaves them rid of it.
fn check_home_help(entry: Entry, before: Village, after: Village) {
  match entry.event {
    :helped(neighbor, :chore(trouble)) | :lent(_, neighbor, trouble) => {
      expect before.now.chores.get(neighbor) is some(chore)
        and chore.trouble == trouble
        and entry.day == chore.last_day
      expect after.now.chores.get(neighbor)?.trouble != trouble
    }
    :helped(neighbor, task) => {
      expect task == :odd_jobs and not before.now.chores.has(neighbor)
    }
    else => {}
  }
}

fn Books.check_refusals(self, party: Party, entries: [Entry], before: Village) {
  all = parties_in(entries)
  for reply in party.replies {
    :no(reason) = reply.answer else continue
    guest = reply.household
    expect not has_sent_someone(party, guest)
    match reason {
      :chore(trouble, _) => {
        expect before.now.chores.get(guest) is some(chore)
          and chore.trouble == trouble
          and Int(chore.first_day) <= Int(party.day) <= Int(chore.last_day)
        if day_chore_ended(guest, entries) is some(ended) { expect Int(party.day) <= Int(ended) }
        expect not all.any(other => other.day == party.day and has_sent_someone(other, guest))
      }
      :working(shift) if shift.farm == :newcomer => {
        expect @promised_this_week.has(shift)
          and shift.person.household == guest
          and shift.day == party.day
      }
      :working(shift) => {
        expect shift.person.household == guest and all.any(other => {
          other.host == shift.farm
            and other.host != party.host
            and other.day == party.day
            and shift.task == :stage(other.stage)
            and other.crew.has(shift)
        })
      }
      :unreturned(given, returned) => {
        expect @help.get((guest, party.host)) == given
        expect given.favors > returned == @given(party.host, guest)
      }
      :grudge(grudge) => { expect @held(guest, party.host, before.week()) == grudge }
      :promised(week) => {
        expect party.host == :newcomer and @weeks_promised(guest).min() == week
      }
    }
  }
}

// The absences that the diary has to mention, no more and no fewer.
fn Books.check_absences(self, party: Party, all: [Party], entries: [Entry], before: Village) {
  expected = Household.all.filter(household => {
    said_no = household == :newcomer
      or party.replies.any(reply => reply.household == household and reply.answer is :no(_))
    is_excused = all.any(
      other => other.day == party.day
        and not other.stage.is_solo()
        and has_sent_someone(other, household)
    )
    not party.stage.is_solo()
      and said_no
      and not is_excused
      and not is_ill(before, household, before.week())
      and @given(party.host, household) > @given(household, party.host)
  })

  written = entries.flat_map(entry => {
    if entry.event is :noticed(host, absentees) and host == party.host { absentees } else { [] }
  })

  expect written == expected
}

fn task_of(deed: Event) -> Task {
  match deed {
    :helped(_, task) => task
    :lent(tool, _, _) => :loan(tool)
    :work(party, _) => :stage(party.stage)
    else => panic("only help is thanked")
  }
}

fn Books.enter(edit self, entry: Entry, entries: [Entry]) {
  week = entry.week
  match entry.event {
    :work(party, is_built) => {
      expect @is_next(party.host, party.stage)
      expect jobs.is_open(party.stage.window, calendar.season_of(week))
      if is_built { _ = @built[party.host].add(party.stage) }

      for guest in people.neighbors {
        if guest != party.host and has_sent_someone(party, guest) {
          @credit(guest, party.host, Help { favors: 1, week, task: :stage(party.stage) })
        }
      }
    }
    :remembered(neighbor, favors, now_owes) => {
      @credit(:newcomer, neighbor, Help { favors, week, task: task_of(players_deed(entries)) })
      expect now_owes == @given(:newcomer, neighbor) - @given(neighbor, :newcomer)
    }
    :noticed(host, absentees) => {
      party = parties_in(entries).first_where(party => party.host == host) else panic("no party")
      expect entry.day == party.day and not absentees.is_empty()
      for absentee in absentees {
        @grudges[(host, absentee)] = Grudge { cause: :absence, week, stage: party.stage }
      }
    }
    :spoiled(owner, job) => {
      expect @is_spoiled(owner, job, week)
      @built[owner].retain(stage => stage.job != job)
    }
    :lesson(trade, _) => @lessons.push(trade)
    else => {}
  }
}

fn Books.weeks_promised(self, household: Household) -> List<Int> {
  @booked
    .filter(booking => booking.crew.any(shift => shift.person.household == household))
    .map(booking => Int(booking.week))
}

// A booked week has its party, with just the crew that promised, and the stage gets built.
fn Books.check_promises_kept(self, week: Int, entries: [Entry]) {
  booking = @booked.first_where(each_booking => each_booking.week == week) else return
  :work(party, is_built) = players_deed(entries) else panic("a booked week went to something else")
  expect is_built and party.replies.is_empty()
  expect (party.host, party.stage, party.day) == (:newcomer, booking.stage, booking.day)
  expect party.crew == booking.crew
  for other in parties_in(entries).filter(each_party => each_party.host != :newcomer) {
    expect other.day != party.day
      or party.crew.all(shift => not has_sent_someone(other, shift.person.household))
  }
}

// The stage that the rules would let the player book, if a crew will promise.
fn Books.bookable(self, job: Job, week: Int, now: Int) -> Stage? {
  if not now + 1 <= week <= now + 4 or job is :roof | :wall | :wood { return none }
  if @booked.any(other => other.week == week or (other.stage.job == job and other.week > week)) {
    return none
  }

  done = @built[:newcomer]
  if (job == :wheat and not done.has(:stumps)) or (job == :house and not done.has(:windlass)) {
    return none
  }

  stage = try job.stages()
    .first_where(next => not done.has(next) and @booked.all(other => other.stage != next))
  is_open = jobs.is_open(stage.window, calendar.season_of(week))
  if stage.is_solo() or not is_open or (stage == :mow and week % 20 == 10) { none } else { stage }
}

// Whether the household has a fever today that will last until that week.
fn is_ill(village: Village, household: Household, week: Int) -> Bool {
  village.now.chores.get(household) is some(chore)
    and chore.trouble == :fever
    and chore.last_week >= week
}

// A household with a fever works only where it had promised to. It gives the fever as its reason,
// unless it had promised that day.
fn Books.check_fevers(self, party: Party, before: Village) {
  for ill in people.neighbors.filter(neighbor => is_ill(before, neighbor, before.week())) {
    promised = @promised_this_week.filter(shift => shift.person.household == ill)
    expect party.crew.all(shift => shift.person.household != ill or promised.has(shift))
    reason = party.refusal_by(ill) else continue
    expect wording.refusal(party.host, reason) == `"There's fever in the house."`
      or (reason is :working(shift) and promised.has(shift))
  }
}

// Whether the household knows of no fever then, and its goodwill today is more than any chore that
// it will still have.
fn would_promise(village: Village, guest: Household, week: Int, day: Day) -> Bool {
  if is_ill(village, guest, week) { return false }
  urgency = if village.now.chores.get(guest) is some(chore)
      and chore.last_week >= week
      and chore.falls_on(day) {
    chore.trouble.urgency else panic("only a fever has no urgency")
  } else {
    0
  }

  goodwill(village, guest) > urgency
}

// Checks a `book` that took the village from `before` to `after`.
pub fn Books.check_booking(
  edit self,
  before: Village,
  after: Village,
  job: Job,
  week: Int,
  day: Day,
  asked: [Household],
) {
  entries = after.diary[before.diary.size..]
  willing = asked.filter(guest => would_promise(before, guest, week, day))
  able = willing.flat_map(guest => guest.members())
  if @bookable(job, week, before.week()) is some(stage)
      and crew_exists(stage, able, before.trades.learned()) {
    [Entry { week: made_in, day: none, event: :booked(booking) }] =
      entries else panic("nothing was booked")
    expect made_in == booking.made_in == before.week()
    expect (booking.stage, booking.week, booking.day) == (stage, week, day)
    expect booking.crew.all(shift => shift.person == :you or able.has(shift.person))
    @booked.push(booking)
  } else {
    expect entries.is_empty()
  }

  expect after.now.roster.shifts == before.now.roster.shifts and after.parties == before.parties
  @check_memory(after)
}

// Checks a `cancel` that took the village from `before` to `after`.
pub fn Books.check_calling_off(edit self, before: Village, after: Village, job: Job) {
  week = before.week()
  var expected = List<Entry>(), shifts = copy before.now.roster.shifts
  for booking in @booked.filter(other => other.stage.job == job).sorted_by(other => other.week) {
    let_down = people.neighbors.filter(neighbor => {
      booking.made_in < week and booking.crew.any(shift => shift.person.household == neighbor)
    })

    for guest in let_down {
      @grudges[(guest, :newcomer)] = Grudge { cause: :letdown, week, stage: booking.stage }
    }

    if booking.week == week { shifts.retain(shift => not booking.crew.has(shift)) }
    expected.push(Entry { week, day: none, event: :called_off(booking, let_down) })
  }

  @booked.retain(booking => booking.stage.job != job)
  expect after.diary[before.diary.size..] == expected
  expect after.now.roster.shifts == shifts and after.parties == before.parties
  @check_memory(after)
}

// Checks the week that took the village from `before` to `after`.
pub fn Books.check_week(edit self, before: Village, after: Village) {
  entries = after.diary[before.diary.size..]
  parties = parties_in(entries)
  expect entries.all(entry => entry.week == before.week())
  expect after.week() == before.week() + 1 and after.diary[..before.diary.size] == before.diary
  expect entries.filter_map(entry => entry.day.map(day => Int(day))).is_sorted()
  check_announcements(before.parties, parties)
  @check_promises_kept(before.week(), entries)
  @check_thanks(entries)
  @check_lessons(entries)
  check_returns(entries, before)
  check_nobody_is_in_two_places(entries)
  for entry in entries {
    check_home_help(entry, before, after)
    :work(party, is_built) = entry.event else continue
    expect is_built == @has_full_crew(party)
    @check_attendance(party, entry.day)
    @check_refusals(party, entries, before)
    @check_fevers(party, before)
    @check_absences(party, parties, entries, before)
  }

  for entry in entries { @enter(entry, entries) }
  @booked.retain(booking => booking.week > before.week())
  @promised_this_week =
    @booked.filter(booking => booking.week == after.week()).flat_map(booking => booking.crew)
  if before.week() % 20 == 0 { @begin_year() }
  for owner in Household.all {
    expect Job.all.all(job => not @is_spoiled(owner, job, before.week()))
    expect after.farm(owner).done == @built[owner]
  }

  expect after.trades.learned() == Skill.all.filter(trade => @has_learned(trade))
  expect after.is_won()
    == [Stage.thresh, :limewash, :stack, :thatch].all(last => @built[:newcomer].has(last))
  @check_memory(after)
}

// The households remember just what the diary says, so a refusal has nothing else to cite.
fn Books.check_memory(self, village: Village) {
  expect village.now.bookings == @booked
  for neighbor in people.neighbors {
    expect village.now.weigh(neighbor, :newcomer, none).promises == @weeks_promised(neighbor).size
  }

  for one in Household.all {
    for other in Household.all {
      expect village.now.memory.help_from(one, other) == @help.get((one, other))
      expect village.now.memory.grudge(one, other, village.week())
        == @held(one, other, village.week())
    }
  }
}
