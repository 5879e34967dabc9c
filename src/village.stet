// The whole game's state, and how one week leads to the next.
part village/bookings

import random { Rng }
import ./answers { Situation }
import ./booking { Booking }
import ./calendar { Day, Season, Week }
import ./chores { Trouble }
import ./diary { Entry, Event }
import ./farm { Farm }
import ./jobs { Job, Stage }
import ./memory { Grudge, Help, Memory }
import ./party { Invitation, Party, muster }
import ./people { Household, Kinship, neighbors }
import ./plans
import ./roster { Roster, Shift, Task }
import ./shed { Shed, Tool, Whereabouts }
import ./trades { Trades }

// Help that comes when it's needed counts for more than a spare hand does.
pub const favors_when_needed = 2

// What the player does with a week. Work that needs no party is a `work` that asks nobody.
pub type Move =
  | work(job: Job, day: Day, asked: List<Household>)
  | hold_booking
  | help(Household)
  | lend(Tool, Household)
  | make(Tool)
  | rest

// Why a move or a booking can't be made.
pub type Obstacle =
  | finished(Job)
  | waits_for(job: Job, earlier: Job)
  | out_of_season(Stage)
  | not_yours(Job)
  | tool_is(Tool, Whereabouts)
  | not_wanted(Tool, Household)
  | needs_no_party(Stage)
  | home_work_after(Stage, Week)  // the job's last booked week
  | booked_for(List<Booking>)     // all of the job's bookings
  | week_is_booked(Job)
  | out_of_reach
  | week_taken(Week)
  | not_after(Week)
  | all_booked(Job)
  | too_late_to_stack
  | nothing_booked(Job)

pub type Village {
  pub readonly now: Situation,
  pub readonly parties: List<Party> = [],  // the neighbors', this week
  pub readonly trades: Trades = Trades.new(),
  pub readonly shed: Shed = shed.new(),
  pub readonly diary: List<Entry> = [],
  farms: Map<Household, Farm>,
  rng: Rng,
}
  // Between weeks, the roster holds just the neighbors' plans and promises. `play` puts the player
  // on a copy.
  claim @now.roster.leaves_player_free()

  // Those who have promised a day in this week are on the roster, and no promise is left over from
  // an earlier one.
  claim has_sound_bookings(@now)

  // Help is never forgotten.
  claim every method { @now.memory.keeps_all_help((old self).now.memory) }

pub fn Village.new(seed: Int) -> Village {
  var rng = random.new(seed)
  now = Situation {
    week: 1,
    kinship: draw_kinship(edit rng),
    memory: Memory.new(),
    chores: Map(),
    roster: Roster.new(),
  }

  var farms = Map.of_pairs([(Household.newcomer, Farm.new(:newcomer))])
  for neighbor in neighbors {
    next =
      rng.choice(Stage.all.filter(stage => stage.job.kind != :crop)) else panic("there are stages")
    farms[neighbor] = Farm.established(neighbor, next)
  }

  var village = Village { now, farms, rng }
  village.begin_week([])
  village
}

// The neighbors are related in pairs, and one household is also the player's kin.
fn draw_kinship(edit rng: Rng) -> Kinship {
  var order = copy neighbors
  rng.shuffle(edit order)
  Kinship {
    pairs: order.chunks(2).map(pair => (pair[0], pair[1])) + [(Household.newcomer, order[0])],
  }
}

pub fn Village.week(self) -> Week { @now.week }

pub fn Village.season(self) -> Season { calendar.season_of(@now.week) }

pub fn Village.farm(self, owner: Household) -> read Farm {
  @farms.get(owner) else panic("every household has a farm")
}

pub fn Village.is_won(self) -> Bool {
  jobs.farm_jobs.all(job => @farm(:newcomer).has_finished(job))
}

// Fails with an Obstacle unless the job is the player's, is unfinished and waits for no other.
fn Village.next_stage(self, job: Job) -> Stage {
  if not jobs.farm_jobs.has(job) { fail Obstacle.not_yours(job) }
  farm = @farm(:newcomer)
  stage = farm.next_stage(job) else fail Obstacle.finished(job)
  if job.after is some(earlier) and not farm.has_finished(earlier) {
    fail Obstacle.waits_for(job, earlier)
  }

  stage
}

// The stage of this job that the player could work on this week. Fails with an Obstacle.
pub fn Village.open_stage(self, job: Job) -> Stage {
  stage = @next_stage(job)
  if not jobs.is_open(stage.window, @season()) { fail Obstacle.out_of_season(stage) }
  if shed.needed_for(stage) is some(tool) { @check_tool(tool, :at_home) }
  stage
}

fn Village.check_tool(self, tool: Tool, wanted: Whereabouts) {
  if @shed[tool] != wanted { fail Obstacle.tool_is(tool, @shed[tool]) }
}

// Who would come if the player called this party. Calling it gives just this result.
pub fn Village.sound_out(self, stage: Stage, day: Day, asked: [Household]) -> Party {
  muster(@now, Invitation { host: :newcomer, stage, day }, asked, @trades.learned())
}

// The party that each day would give, from Monday to Saturday.
pub fn Village.sound_out_each_day(self, stage: Stage, asked: [Household]) -> List<Party> {
  Day.all.map(day => @sound_out(stage, day, asked))
}

// Whether each household in this crew, apart from the hosts, has gained a favor with them.
spec fn has_credited(later: Memory, earlier: Memory, party: Party) -> Bool {
  every shift in party.crew {
    guest = shift.person.household
    guest == party.host or later.favors(guest, party.host) > earlier.favors(guest, party.host)
  }
}

// Plays out the week. Fails with an Obstacle.
pub fn Village.play(edit self, move: Move) {
  // A move that can't be made costs nothing.
  claim if fails { identical(self, old self) }
  claim if succeeds { @now.week == old @now.week + 1 }

  // In a booked week, its party is the only move. In any other, the player can always rest or help.
  spec is_booked = (old @now.bookings).any(booking => booking.week == old @now.week)
  claim if is_booked { succeeds == (move == :hold_booking) }
  claim if not is_booked and move is :rest | :help(_) { succeeds }

  // The week's promises end with it, and the later ones stand.
  claim if succeeds {
    @now.bookings == (old @now.bookings).filter(booking => booking.week != old @now.week)
  }

  // All of the week's help is remembered: the neighbors' for each other, theirs for the player, and
  // the player's for them.
  spec earlier = old @now.memory
  claim if succeeds {
    every party in old @parties { has_credited(@now.memory, earlier, party) }
  }

  claim if succeeds and move is :work(job, day, asked) {
    has_credited(@now.memory, earlier, (old self).sound_out((old self).open_stage(job), day, asked))
  }

  claim if succeeds {
    every booking in old @now.bookings {
      booking.week != old @now.week or every shift in booking.crew {
        shift.person == :you
          or @now.memory.favors(shift.person.household, :newcomer)
            > earlier.favors(shift.person.household, :newcomer)
      }
    }
  }

  claim if succeeds and move is :help(neighbor) | :lend(_, neighbor) {
    neighbor == :newcomer
      or @now.memory.favors(:newcomer, neighbor) > earlier.favors(:newcomer, neighbor)
  }

  // Nobody is blamed who began the week with a fever, whatever the player does with it.
  claim every household: Household {
    if (old @now).has_fever(household) { @now.memory.adds_no_blame(earlier, household) }
  }

  // No fever runs on past its last week. Its household only promises a later week, so it's well for
  // a week first.
  claim if succeeds { @now.prolongs_no_fever(old @now) }

  known = @diary.size
  var roster = copy @now.roster
  parties = @make_move(move, edit roster)
  @hold_all(parties, roster)
  @end_week(known)
}

// Returns the week's parties, with the player's part in them. Fails with an Obstacle.
fn Village.make_move(edit self, move: Move, edit roster: Roster) -> List<Party> {
  proved require identical(roster, @now.roster)
  claim @now.week == old @now.week and identical(@now.bookings, old @now.bookings)

  claim identical(@now.chores, old @now.chores)
  claim every household: Household { @now.memory.adds_no_blame(old @now.memory, household) }

  // Nobody is dropped from the neighbors' parties.
  claim if succeeds {
    result.size >= (old @parties).size and every at, party in old @parties {
      result[at].host == party.host and every shift in party.crew { result[at].crew.has(shift) }
    }
  }

  // A booked week has its party, and all of its crew are on the roster.
  claim if succeeds {
    every booking in old @now.bookings {
      booking.week != old @now.week
        or (booking.crew.all(shift => roster.shifts.has(shift))
          and result.any(party => party.host == :newcomer and party.crew == booking.crew))
    }
  }

  // The player's help is either recorded already, or will be when the party is held.
  claim if succeeds and move is :help(neighbor) | :lend(_, neighbor) {
    @now.memory.favors(:newcomer, neighbor) > (old @now.memory).favors(:newcomer, neighbor)
      or result.any(
        party => party.host == neighbor and party.crew.any(shift => shift.person == :you)
      )
  }

  if move != :hold_booking { @check_week_is_free() }
  var parties = copy @parties
  match move {
    :work(job, day, asked) => {
      party = @sound_out(@unbooked_stage(job), day, asked)
      party.put_on(edit roster)
      parties.push(party)
    }
    :hold_booking => {
      booking = @booking_this_week() else panic("only a booked week has a party to hold")
      parties.push(assemble(booking, edit roster))
    }
    :help(neighbor) => {
      if parties.find_where(party => party.is_open_at(neighbor)) is some(at) {
        @join(edit parties[at], edit roster)
      } else {
        @help_at_home(neighbor, edit roster)
      }
    }
    :lend(tool, neighbor) => @lend(tool, neighbor, edit roster)
    :make(tool) => {
      @check_tool(tool, :unmade)
      @shed[tool] = :at_home
      @note(:monday, :made(tool))
    }
    :rest => @note(none, :rested)
  }

  parties
}

// `known` is how many entries the diary had when the week began.
fn Village.end_week(edit self, known: Size) {
  claim identical(@now.memory, old @now.memory) and @now.week == old @now.week + 1
  claim @now.bookings == (old @now.bookings).filter(booking => booking.week != old @now.week)
  claim @now.prolongs_no_fever(old @now)

  @spoil_crops()
  @take_back_tools()
  @diary[known..].sort_by_int(entry => if entry.day is some(day) { Int(day) } else { Day.all.size })
  last_week = @now.week
  @now.week += 1
  turn_over_bookings(edit @now, last_week)
  @begin_week(@diary[known..].filter_map(entry => entry.event.ended_chore()))
}

fn Village.note(edit self, day: Day?, take event: Event) {
  @diary.push(Entry { week: @now.week, day, event })
}

fn Village.begin_week(edit self, ended_chores: [(Household, Trouble)]) {
  chores.turn_over(edit @now.chores, ended_chores, @now.week, edit @rng)
  if calendar.is_new_year(@now.week) { @renew_yearly_jobs() }
  @parties = plans.announce(edit @now, @farms, edit @rng)
}

// The player only has to bring each crop in once.
fn Village.renew_yearly_jobs(edit self) {
  for owner in neighbors {
    edit farm = @farms.get(owner) else panic("every household has a farm")
    for job in Job.all {
      if job.kind != :building and farm.has_finished(job) { farm.start_over(job) }
    }
  }
}

fn Village.join(edit self, edit party: Party, edit roster: Roster) {
  proved require roster.leaves_player_free()
  claim party.host == old party.host and party.crew.any(shift => shift.person == :you)

  roster.assign(party.join(@trades.learned()))
  for household in party.guests() + [party.host] {
    if household != :newcomer { @now.memory.record_company(household, @now.week) }
  }
}

// Sees a neighbor's chore through to its end, or does odd jobs if they have none. Help with a
// chore, like a loan, comes on its last day, so that it's still a true excuse for the week's
// parties. The chore stays until the week turns over, so a fever that's nursed still spares blame.
fn Village.help_at_home(edit self, neighbor: Household, edit roster: Roster) {
  proved require roster.leaves_player_free()
  claim @now.memory.favors(:newcomer, neighbor) > (old @now.memory).favors(:newcomer, neighbor)

  (day, task, favors) = if @now.chores.get(neighbor) is some(chore) {
    (chore.last_day, Task.chore(chore.trouble), favors_when_needed)
  } else {
    (Day.saturday, Task.odd_jobs, 1)
  }

  roster.assign(Shift { person: :you, day, farm: neighbor, task })
  @note(day, :helped(neighbor, task))
  @credit_player(neighbor, day, task, favors)
}

// The right tool ends a neighbor's chore, but the player has to do without it for a while.
fn Village.lend(edit self, tool: Tool, neighbor: Household, edit roster: Roster) {
  proved require roster.leaves_player_free()
  claim if succeeds {
    @now.memory.favors(:newcomer, neighbor) > (old @now.memory).favors(:newcomer, neighbor)
  }

  @check_tool(tool, :at_home)
  chore = @now.chores.get(neighbor) else fail Obstacle.not_wanted(tool, neighbor)
  if shed.cure_for(chore.trouble) != tool { fail Obstacle.not_wanted(tool, neighbor) }

  @shed[tool] = :lent(neighbor, @now.week + shed.weeks_on_loan)
  roster.assign(Shift { person: :you, day: chore.last_day, farm: neighbor, task: :loan(tool) })

  @note(chore.last_day, :lent(tool, neighbor, chore.trouble))
  @credit_player(neighbor, chore.last_day, :loan(tool), shed.favors_for_a_loan)
}

fn Village.take_back_tools(edit self) {
  for tool in Tool.all {
    if @shed[tool] is :lent(borrower, back_in_week) and back_in_week == @now.week + 1 {
      @shed[tool] = :at_home
      @note(none, :returned(tool, borrower))
    }
  }
}

fn Village.credit_player(edit self, neighbor: Household, day: Day, task: Task, favors: Size) {
  claim every household: Household { @now.memory.adds_no_blame(old @now.memory, household) }

  @now.record_help(:newcomer, neighbor, Help { favors, week: @now.week, task })
  @note(day, :remembered(neighbor, favors, @now.memory.owes(neighbor, :newcomer)))
}

// Hosts look for those who owed them when the week began, which is what the board showed.
fn Village.hold_all(edit self, parties: [Party], roster: Roster) {
  claim every party in parties { has_credited(@now.memory, old @now.memory, party) }
  claim every household: Household {
    if (old @now).has_fever(household) { @now.memory.adds_no_blame(old @now.memory, household) }
  }

  by_day = parties.sorted_by(party => Int(party.day))
  absentees = by_day.map(party => party.absentees(@now, roster))
  prove every missed in absentees {
    every absentee in missed { not @now.has_fever(absentee) }
  }

  for at, party in by_day {
    invariant @now.memory.keeps_all_help(old @now.memory)
    invariant every held in by_day[..at] { has_credited(@now.memory, old @now.memory, held) }
    invariant every household: Household {
      if (old @now).has_fever(household) { @now.memory.adds_no_blame(old @now.memory, household) }
    }

    @hold(party, roster)
    for absentee in absentees[at] {
      invariant every household: Household {
        if (old @now).has_fever(household) { @now.memory.adds_no_blame(old @now.memory, household) }
      }

      @now.memory.record_grudge(party.host, absentee, Grudge {
        cause: :absence,
        week: @now.week,
        stage: party.stage,
      })
    }

    if not absentees[at].is_empty() { @note(party.day, :noticed(party.host, absentees[at])) }
  }
}

// Turning up is a favor, whether or not the crew was enough.
fn Village.hold(edit self, party: Party, roster: Roster) {
  claim has_credited(@now.memory, old @now.memory, party)
  claim every household: Household { @now.memory.adds_no_blame(old @now.memory, household) }

  edit farm = @farms.get(party.host) else panic("every household has a farm")
  is_built = farm.work(party.stage, party.day, roster, @trades.learned())
  @note(party.day, :work(party, is_built))

  task = Task.stage(party.stage)
  guests = party.guests()
  for at, guest in guests {
    invariant @now.memory.keeps_all_help(old @now.memory)
    invariant every household: Household { @now.memory.adds_no_blame(old @now.memory, household) }
    invariant every done in guests[..at] {
      @now.memory.favors(done, party.host) > (old @now.memory).favors(done, party.host)
    }

    if guest != :newcomer {
      @now.record_help(guest, party.host, Help { favors: 1, week: @now.week, task })
      continue
    }

    was_needed = is_built and party.crew.size == party.stage.places().size
    @credit_player(party.host, party.day, task, if was_needed { favors_when_needed } else { 1 })
    trade = @trades.lesson_at(party) else continue
    is_learned = @trades.study(trade)
    @note(party.day, :lesson(trade, is_learned))
  }
}

fn Village.spoil_crops(edit self) {
  if calendar.weeks_left_in_season(@now.week) > 1 { return }
  season = @season()
  for owner in Household.all {
    for job in Job.all {
      edit farm = @farms.get(owner) else panic("every household has a farm")
      if farm.spoils_after(job, season) {
        farm.start_over(job)
        @note(none, :spoiled(owner, job))
      }
    }
  }
}
