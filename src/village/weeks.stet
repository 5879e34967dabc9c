// How one week is played, and leads to the next.
part of village

// Whether each household that has a fever at both times has just the fever that it knew of earlier,
// and that fever's last week hasn't passed.
spec fn prolongs_no_fever(later: Situation, earlier: Situation) -> Bool {
  every household, known in earlier.chores {
    known.trouble != :fever
      or not later.has_fever(household)
      or (later.chores.get(household) == known and known.last_week >= later.week)
  }
}

// Plays out the week. Fails with an Obstacle.
pub fn Village.play(edit self, move: Move) {
  // A move that can't be made costs nothing.
  claim if fails { identical(self, old self) }
  claim if succeeds { @now.week == old @now.week + 1 }

  // In a booked week, its party is the only move. In any other, the player can always rest or help.
  spec is_booked = (old @now.bookings).any(booking => booking.week == old @now.week)
  claim if is_booked { succeeds == (move == :hold_booking) }
  claim if not is_booked and move is :rest | :help(_) { succeeds }

  // The week's promises end with it, and the later ones stand.
  claim if succeeds {
    @now.bookings == (old @now.bookings).filter(booking => booking.week != old @now.week)
  }

  // All of the week's help is remembered: the neighbors' for each other, theirs for the player, and
  // the player's for them.
  spec earlier = old @now.memory
  claim if succeeds {
    every party in old @parties { has_credited(@now.memory, earlier, party) }
  }

  claim if succeeds and move is :work(job, day, asked) {
    has_credited(@now.memory, earlier, (old self).sound_out((old self).open_stage(job), day, asked))
  }

  claim if succeeds {
    every booking in old @now.bookings {
      booking.week != old @now.week or every shift in booking.crew {
        shift.person == :you
          or @now.memory.favors(shift.person.household, :newcomer)
            > earlier.favors(shift.person.household, :newcomer)
      }
    }
  }

  claim if succeeds and move is :help(neighbor) | :lend(_, neighbor) {
    neighbor == :newcomer
      or @now.memory.favors(:newcomer, neighbor) > earlier.favors(:newcomer, neighbor)
  }

  // Nobody is blamed who began the week with a fever, whatever the player does with it.
  claim every household: Household {
    if (old @now).has_fever(household) { @now.memory.adds_no_blame(earlier, household) }
  }

  // No fever runs on past its last week. Its household only promises a later week, so it's well for
  // a week first.
  claim if succeeds { prolongs_no_fever(@now, old @now) }

  known = @diary.size
  var roster = copy @now.roster
  parties = @make_move(move, edit roster)
  @hold_all(parties, roster)
  @end_week(known)
}

// `known` is how many entries the diary had when the week began.
fn Village.end_week(edit self, known: Size) {
  claim identical(@now.memory, old @now.memory) and @now.week == old @now.week + 1
  claim @now.bookings == (old @now.bookings).filter(booking => booking.week != old @now.week)
  claim prolongs_no_fever(@now, old @now)

  @spoil_crops()
  @take_back_tools()
  @diary[known..].sort_by_int(entry => if entry.day is some(day) { Int(day) } else { Day.all.size })
  last_week = @now.week
  @now.week += 1
  turn_over_bookings(edit @now, last_week)
  @begin_week(@diary[known..].filter_map(entry => entry.event.ended_chore()))
}

fn Village.spoil_crops(edit self) {
  if calendar.weeks_left_in_season(@now.week) > 1 { return }
  season = @season()
  for owner in Household.all {
    for job in Job.all {
      edit farm = @farms.get(owner) else panic("every household has a farm")
      if farm.spoils_after(job, season) {
        farm.start_over(job)
        @note(none, :spoiled(owner, job))
      }
    }
  }
}

fn Village.begin_week(edit self, ended_chores: [(Household, Trouble)]) {
  chores.turn_over(edit @now.chores, ended_chores, @now.week, edit @rng)
  if calendar.is_new_year(@now.week) { @renew_yearly_jobs() }
  @parties = plans.announce(edit @now, @farms, edit @rng)
}

// The player only has to bring each crop in once.
fn Village.renew_yearly_jobs(edit self) {
  for owner in neighbors {
    edit farm = @farms.get(owner) else panic("every household has a farm")
    for job in Job.all {
      if job.kind != :building and farm.has_finished(job) { farm.start_over(job) }
    }
  }
}
