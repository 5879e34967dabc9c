// How a booking works: making it, what it rules out meanwhile, keeping it and calling it off.
part of village

const most_weeks_ahead = 4

// A booking that too few would promise to come to.
pub data ShortCrew { party: Party }

// Whether it was made ahead, and names each person once, for this work at the player's farm.
spec fn is_sound(booking: Booking) -> Bool {
  booking.made_in < booking.week
    and booking.crew.all_distinct(shift => shift.person)
    and every shift in booking.crew { shift.is_at(:newcomer, booking.stage, booking.day) }
}

// Whether everyone who has promised is on the roster.
spec fn is_on(booking: Booking, roster: Roster) -> Bool {
  every shift in booking.crew { shift.person == :you or roster.shifts.has(shift) }
}

// No booking is for a week that's past or shares its week, and this week's crew is on the roster.
spec fn has_sound_bookings(now: Situation) -> Bool {
  now.bookings.all_distinct(booking => booking.week) and every booking in now.bookings {
    is_sound(booking)
      and booking.week >= now.week
      and (booking.week != now.week or is_on(booking, now.roster))
  }
}

// Whether all is the same, apart from the bookings and the diary.
spec fn Village.differs_only_in_bookings(self, other: Village) -> Bool {
  identical(Situation { ..@now, bookings: other.now.bookings }, other.now)
    and identical(@parties, other.parties)
    and identical(@trades, other.trades)
    and identical(@shed, other.shed)
    and identical(@farms, other.farms)
    and identical(@rng, other.rng)
}

// Earliest first.
pub fn Village.bookings_for(self, job: Job) -> List<Booking> {
  @now.bookings.filter(booking => booking.stage.job == job)
}

fn current_booking(now: Situation) -> read Booking? {
  now.bookings.first_where(booking => booking.week == now.week)
}

pub fn Village.booking_this_week(self) -> read Booking? { current_booking(@now) }

// Gets a crew's word for a coming week, which takes no time. Fails with an Obstacle or a ShortCrew.
pub fn Village.book(edit self, job: Job, week: Int, day: Day, asked: [Household]) -> Booking {
  // A booking that's turned down changes nothing, and one that's made adds just itself.
  claim if fails { identical(self, old self) }
  claim if succeeds {
    @now.bookings == old @now.bookings + [result] and @differs_only_in_bookings(old self)
  }

  claim if succeeds {
    result.made_in == @now.week and result.week == week and 1 <= week - @now.week <= 4
  }

  // No household promises a day in a week that its fever will last until.
  claim if succeeds {
    every household, chore in @now.chores {
      chore.trouble != :fever or chore.last_week < week or not result.has_promise_from(household)
    }
  }

  if week <= @now.week or week - @now.week > most_weeks_ahead { fail Obstacle.out_of_reach }

  stage = @stage_to_book(job, week)
  invitation = Invitation { host: :newcomer, stage, day }
  party = muster(looking_ahead(@now, week), invitation, asked, @trades.learned())
  if not party.is_full() { fail ShortCrew { party } }

  booking = Booking { week, day, stage, crew: party.crew, made_in: @now.week }
  @now.bookings.push(booking)
  @note(none, :booked(booking))
  booking
}

// The job's first stage that's neither done nor booked, if that week will do for it. Fails with an
// Obstacle.
fn Village.stage_to_book(self, job: Job, week: Week) -> Stage {
  if @now.bookings.any(booking => booking.week == week) { fail Obstacle.week_taken(week) }
  booked = @bookings_for(job)
  if booked.last() is some(latest) and latest.week > week { fail Obstacle.not_after(latest.week) }

  // A job's bookings are for its next stages, one each.
  next = @next_stage(job)
  left = job.stages().filter(stage => not stage.comes_before(next))
  stage = left.get(booked.size) else fail Obstacle.all_booked(job)
  if stage.is_solo() {
    latest = booked.last() else fail Obstacle.needs_no_party(stage)
    fail Obstacle.home_work_after(stage, latest.week)
  }

  if not jobs.is_open(stage.window, calendar.season_of(week)) { fail Obstacle.out_of_season(stage) }
  if stage.is_too_late_in(week) { fail Obstacle.too_late_to_stack }
  stage
}

// What a household goes by when it's asked about a later week: today's goodwill, none of this
// week's parties, and just the chores that will last until then.
fn looking_ahead(now: Situation, week: Week) -> Situation {
  var ahead = Situation { ..now, roster: Roster.new() }
  ahead.chores.retain((_, chore) => chore.last_week >= week)
  ahead
}

// The job's open stage, unless it has bookings. Fails with an Obstacle.
pub fn Village.unbooked_stage(self, job: Job) -> Stage {
  booked = @bookings_for(job)
  if not booked.is_empty() { fail Obstacle.booked_for(booked) }
  @open_stage(job)
}

// Fails with an Obstacle if this week has a booking.
pub fn Village.check_week_is_free(self) {
  if @booking_this_week() is some(booking) { fail Obstacle.week_is_booked(booking.stage.job) }
}

// For a week that has just begun. Last week's booking has been held, so its promises end. Those for
// this week go on the roster before any neighbor can ask.
fn turn_over_bookings(edit now: Situation, last_week: Week) {
  proved require now.week == last_week + 1
  proved require has_sound_bookings(Situation { ..now, week: last_week })
  claim has_sound_bookings(now) and now.roster.leaves_player_free()
  claim now.bookings == (old now.bookings).filter(booking => booking.week != last_week)

  now.bookings.retain(booking => booking.week != last_week)
  now.roster = if current_booking(now) is some(booking) {
    roster_for(booking)
  } else {
    Roster.new()
  }
}

// A new week's roster, with all of the crew but the player, whose move is still to come.
fn roster_for(booking: Booking) -> Roster {
  proved require is_sound(booking)
  claim is_on(booking, result) and result.leaves_player_free()

  var roster = Roster.new()
  for at, shift in booking.crew {
    invariant every other in roster.shifts {
      other.person != :you and booking.crew[..at].has(other)
    }

    if shift.person != :you { roster.assign(shift) }
  }

  roster
}

// Puts the player on the roster beside the crew. Nobody is asked again, so there are no replies.
fn assemble(booking: Booking, edit roster: Roster) -> Party {
  proved require roster.leaves_player_free() and is_sound(booking) and is_on(booking, roster)
  claim result.host == :newcomer and result.crew == booking.crew
  claim every shift in booking.crew { roster.shifts.has(shift) }

  roster.assign(
    booking.crew.first_where(shift => shift.person == :you) else panic("a host is in the crew")
  )
  Party {
    host: :newcomer,
    stage: booking.stage,
    day: booking.day,
    replies: [],
    crew: booking.crew,
    missing: [],
  }
}

// Calls off all of the job's bookings, which takes no time. Fails with an Obstacle.
pub fn Village.cancel(edit self, job: Job) {
  // All of the job's promises end, and no other does.
  claim fails == (old @now.bookings).all(booking => booking.stage.job != job)
  claim if fails { identical(self, old self) }
  claim if succeeds {
    @now.bookings == (old @now.bookings).filter(booking => booking.stage.job != job)
  }

  claim @now.week == old @now.week and identical(@parties, old @parties)
  claim identical(@now.chores, old @now.chores)

  // Bookings that were made this week cost nothing to call off.
  claim if (old @now.bookings).all(
    booking => booking.stage.job != job or booking.made_in == @now.week
  ) {
    @differs_only_in_bookings(old self)
  }

  booked = @bookings_for(job)
  if booked.is_empty() { fail Obstacle.nothing_booked(job) }

  @now.bookings.retain(booking => booking.stage.job != job)
  if booked.any(booking => booking.week == @now.week) { @now.roster.release(:newcomer) }
  for booking in booked {
    invariant if booked.all(other => other.made_in == @now.week) {
      identical(@now.memory, old @now.memory)
    }

    let_down = guests_let_down(booking, @now.week)
    grudge = Grudge { cause: :letdown, week: @now.week, stage: booking.stage }
    for guest in let_down { @now.memory.record_grudge(guest, :newcomer, grudge) }

    @note(none, :called_off(booking, let_down))
  }
}

// Who is let down if it's called off in this week.
fn guests_let_down(booking: Booking, week: Week) -> List<Household> {
  if week == booking.made_in { [] } else { booking.guests() }
}
