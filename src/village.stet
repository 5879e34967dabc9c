// The whole game's state, and how one week leads to the next.
part village/bookings
part village/moves
part village/obstacles
part village/tools

import random { Rng }
import ./answers { Situation }
import ./booking { Booking }
import ./calendar { Day, Season, Week }
import ./chores { Trouble }
import ./diary { Entry, Event }
import ./farm { Farm }
import ./jobs { Job, Stage }
import ./memory { Grudge, Help, Memory }
import ./party { Invitation, Party, muster }
import ./people { Household, Kinship, neighbors }
import ./plans
import ./roster { Roster, Shift, Task }
import ./shed { Shed, Tool, Whereabouts }
import ./trades { Trades }

// Help that comes when it's needed counts for more than a spare hand does.
pub const favors_when_needed = 2

pub type Village {
  pub readonly now: Situation,
  pub readonly parties: List<Party> = [],  // the neighbors', this week
  pub readonly trades: Trades = Trades.new(),
  pub readonly shed: Shed = shed.new(),
  pub readonly diary: List<Entry> = [],
  farms: Map<Household, Farm>,
  rng: Rng,
}
  // Between weeks, the roster holds just the neighbors' plans and promises. `play` puts the player
  // on a copy.
  claim @now.roster.leaves_player_free()

  // Those who have promised a day in this week are on the roster, and no promise is left over from
  // an earlier one.
  claim has_sound_bookings(@now)

  // Help is never forgotten.
  claim every method { @now.memory.keeps_all_help((old self).now.memory) }

pub fn Village.new(seed: Int) -> Village {
  var rng = random.new(seed)
  now = Situation {
    week: 1,
    kinship: draw_kinship(edit rng),
    memory: Memory.new(),
    chores: Map(),
    roster: Roster.new(),
  }

  var farms = Map.of_pairs([(Household.newcomer, Farm.new(:newcomer))])
  for neighbor in neighbors {
    next =
      rng.choice(Stage.all.filter(stage => stage.job.kind != :crop)) else panic("there are stages")
    farms[neighbor] = Farm.established(neighbor, next)
  }

  var village = Village { now, farms, rng }
  village.begin_week([])
  village
}

// The neighbors are related in pairs, and one household is also the player's kin.
fn draw_kinship(edit rng: Rng) -> Kinship {
  var order = copy neighbors
  rng.shuffle(edit order)
  Kinship {
    pairs: order.chunks(2).map(pair => (pair[0], pair[1])) + [(Household.newcomer, order[0])],
  }
}

pub fn Village.week(self) -> Week { @now.week }

pub fn Village.season(self) -> Season { calendar.season_of(@now.week) }

pub fn Village.farm(self, owner: Household) -> read Farm {
  @farms.get(owner) else panic("every household has a farm")
}

pub fn Village.is_won(self) -> Bool {
  jobs.farm_jobs.all(job => @farm(:newcomer).has_finished(job))
}

// Who would come if the player called this party. Calling it gives just this result.
pub fn Village.sound_out(self, stage: Stage, day: Day, asked: [Household]) -> Party {
  muster(@now, Invitation { host: :newcomer, stage, day }, asked, @trades.learned())
}

// The party that each day would give, from Monday to Saturday.
pub fn Village.sound_out_each_day(self, stage: Stage, asked: [Household]) -> List<Party> {
  Day.all.map(day => @sound_out(stage, day, asked))
}

// Whether each household in this crew, apart from the hosts, has gained a favor with them.
spec fn has_credited(later: Memory, earlier: Memory, party: Party) -> Bool {
  every shift in party.crew {
    guest = shift.person.household
    guest == party.host or later.favors(guest, party.host) > earlier.favors(guest, party.host)
  }
}

// Plays out the week. Fails with an Obstacle.
pub fn Village.play(edit self, move: Move) {
  // A move that can't be made costs nothing.
  claim if fails { identical(self, old self) }
  claim if succeeds { @now.week == old @now.week + 1 }

  // In a booked week, its party is the only move. In any other, the player can always rest or help.
  spec is_booked = (old @now.bookings).any(booking => booking.week == old @now.week)
  claim if is_booked { succeeds == (move == :hold_booking) }
  claim if not is_booked and move is :rest | :help(_) { succeeds }

  // The week's promises end with it, and the later ones stand.
  claim if succeeds {
    @now.bookings == (old @now.bookings).filter(booking => booking.week != old @now.week)
  }

  // All of the week's help is remembered: the neighbors' for each other, theirs for the player, and
  // the player's for them.
  spec earlier = old @now.memory
  claim if succeeds {
    every party in old @parties { has_credited(@now.memory, earlier, party) }
  }

  claim if succeeds and move is :work(job, day, asked) {
    has_credited(@now.memory, earlier, (old self).sound_out((old self).open_stage(job), day, asked))
  }

  claim if succeeds {
    every booking in old @now.bookings {
      booking.week != old @now.week or every shift in booking.crew {
        shift.person == :you
          or @now.memory.favors(shift.person.household, :newcomer)
            > earlier.favors(shift.person.household, :newcomer)
      }
    }
  }

  claim if succeeds and move is :help(neighbor) | :lend(_, neighbor) {
    neighbor == :newcomer
      or @now.memory.favors(:newcomer, neighbor) > earlier.favors(:newcomer, neighbor)
  }

  // Nobody is blamed who began the week with a fever, whatever the player does with it.
  claim every household: Household {
    if (old @now).has_fever(household) { @now.memory.adds_no_blame(earlier, household) }
  }

  // No fever runs on past its last week. Its household only promises a later week, so it's well for
  // a week first.
  claim if succeeds { @now.prolongs_no_fever(old @now) }

  known = @diary.size
  var roster = copy @now.roster
  parties = @make_move(move, edit roster)
  @hold_all(parties, roster)
  @end_week(known)
}

// `known` is how many entries the diary had when the week began.
fn Village.end_week(edit self, known: Size) {
  claim identical(@now.memory, old @now.memory) and @now.week == old @now.week + 1
  claim @now.bookings == (old @now.bookings).filter(booking => booking.week != old @now.week)
  claim @now.prolongs_no_fever(old @now)

  @spoil_crops()
  @take_back_tools()
  @diary[known..].sort_by_int(entry => if entry.day is some(day) { Int(day) } else { Day.all.size })
  last_week = @now.week
  @now.week += 1
  turn_over_bookings(edit @now, last_week)
  @begin_week(@diary[known..].filter_map(entry => entry.event.ended_chore()))
}

fn Village.note(edit self, day: Day?, take event: Event) {
  @diary.push(Entry { week: @now.week, day, event })
}

fn Village.begin_week(edit self, ended_chores: [(Household, Trouble)]) {
  chores.turn_over(edit @now.chores, ended_chores, @now.week, edit @rng)
  if calendar.is_new_year(@now.week) { @renew_yearly_jobs() }
  @parties = plans.announce(edit @now, @farms, edit @rng)
}

// The player only has to bring each crop in once.
fn Village.renew_yearly_jobs(edit self) {
  for owner in neighbors {
    edit farm = @farms.get(owner) else panic("every household has a farm")
    for job in Job.all {
      if job.kind != :building and farm.has_finished(job) { farm.start_over(job) }
    }
  }
}

fn Village.credit_player(edit self, neighbor: Household, day: Day, task: Task, favors: Size) {
  claim every household: Household { @now.memory.adds_no_blame(old @now.memory, household) }

  @now.record_help(:newcomer, neighbor, Help { favors, week: @now.week, task })
  @note(day, :remembered(neighbor, favors, @now.memory.owes(neighbor, :newcomer)))
}

// Hosts look for those who owed them when the week began, which is what the board showed.
fn Village.hold_all(edit self, parties: [Party], roster: Roster) {
  claim every party in parties { has_credited(@now.memory, old @now.memory, party) }
  claim every household: Household {
    if (old @now).has_fever(household) { @now.memory.adds_no_blame(old @now.memory, household) }
  }

  by_day = parties.sorted_by(party => Int(party.day))
  absentees = by_day.map(party => party.absentees(@now, roster))
  prove every missed in absentees {
    every absentee in missed { not @now.has_fever(absentee) }
  }

  for at, party in by_day {
    invariant @now.memory.keeps_all_help(old @now.memory)
    invariant every held in by_day[..at] { has_credited(@now.memory, old @now.memory, held) }
    invariant every household: Household {
      if (old @now).has_fever(household) { @now.memory.adds_no_blame(old @now.memory, household) }
    }

    @hold(party, roster)
    for absentee in absentees[at] {
      invariant every household: Household {
        if (old @now).has_fever(household) { @now.memory.adds_no_blame(old @now.memory, household) }
      }

      @now.memory.record_grudge(party.host, absentee, Grudge {
        cause: :absence,
        week: @now.week,
        stage: party.stage,
      })
    }

    if not absentees[at].is_empty() { @note(party.day, :noticed(party.host, absentees[at])) }
  }
}

// Turning up is a favor, whether or not the crew was enough.
fn Village.hold(edit self, party: Party, roster: Roster) {
  claim has_credited(@now.memory, old @now.memory, party)
  claim every household: Household { @now.memory.adds_no_blame(old @now.memory, household) }

  edit farm = @farms.get(party.host) else panic("every household has a farm")
  is_built = farm.work(party.stage, party.day, roster, @trades.learned())
  @note(party.day, :work(party, is_built))

  task = Task.stage(party.stage)
  guests = party.guests()
  for at, guest in guests {
    invariant @now.memory.keeps_all_help(old @now.memory)
    invariant every household: Household { @now.memory.adds_no_blame(old @now.memory, household) }
    invariant every done in guests[..at] {
      @now.memory.favors(done, party.host) > (old @now.memory).favors(done, party.host)
    }

    if guest != :newcomer {
      @now.record_help(guest, party.host, Help { favors: 1, week: @now.week, task })
      continue
    }

    was_needed = is_built and party.crew.size == party.stage.places().size
    @credit_player(party.host, party.day, task, if was_needed { favors_when_needed } else { 1 })
    trade = @trades.lesson_at(party) else continue
    is_learned = @trades.study(trade)
    @note(party.day, :lesson(trade, is_learned))
  }
}

fn Village.spoil_crops(edit self) {
  if calendar.weeks_left_in_season(@now.week) > 1 { return }
  season = @season()
  for owner in Household.all {
    for job in Job.all {
      edit farm = @farms.get(owner) else panic("every household has a farm")
      if farm.spoils_after(job, season) {
        farm.start_over(job)
        @note(none, :spoiled(owner, job))
      }
    }
  }
}
