// What the player can do with a week.
part of village

// Work that needs no party is a `work` that asks nobody.
pub type Move =
  | work(job: Job, day: Day, asked: List<Household>)
  | hold_booking
  | help(Household)
  | lend(Tool, Household)
  | make(Tool)
  | rest

// Returns the week's parties, with the player's part in them. Fails with an Obstacle.
fn Village.make_move(edit self, move: Move, edit roster: Roster) -> List<Party> {
  proved require identical(roster, @now.roster)
  claim @now.week == old @now.week and identical(@now.bookings, old @now.bookings)

  claim identical(@now.chores, old @now.chores)
  claim every household: Household { @now.memory.adds_no_blame(old @now.memory, household) }

  // Nobody is dropped from the neighbors' parties.
  claim if succeeds {
    result.size >= (old @parties).size and every at, party in old @parties {
      result[at].host == party.host and every shift in party.crew { result[at].crew.has(shift) }
    }
  }

  // A booked week has its party, and all of its crew are on the roster.
  claim if succeeds {
    every booking in old @now.bookings {
      booking.week != old @now.week
        or (booking.crew.all(shift => roster.shifts.has(shift))
          and result.any(party => party.host == :newcomer and party.crew == booking.crew))
    }
  }

  // The player's help is either recorded already, or will be when the party is held.
  claim if succeeds and move is :help(neighbor) | :lend(_, neighbor) {
    @now.memory.favors(:newcomer, neighbor) > (old @now.memory).favors(:newcomer, neighbor)
      or result.any(
        party => party.host == neighbor and party.crew.any(shift => shift.person == :you)
      )
  }

  if move != :hold_booking { @check_week_is_free() }
  var parties = copy @parties
  match move {
    :work(job, day, asked) => {
      party = @sound_out(@unbooked_stage(job), day, asked)
      party.put_on(edit roster)
      parties.push(party)
    }
    :hold_booking => {
      booking = @booking_this_week() else panic("only a booked week has a party to hold")
      parties.push(assemble(booking, edit roster))
    }
    :help(neighbor) => {
      if parties.find_where(party => party.is_open_at(neighbor)) is some(at) {
        @join(edit parties[at], edit roster)
      } else {
        @help_at_home(neighbor, edit roster)
      }
    }
    :lend(tool, neighbor) => @lend(tool, neighbor, edit roster)
    :make(tool) => @make_tool(tool)
    :rest => @note(none, :rested)
  }

  parties
}

fn Village.join(edit self, edit party: Party, edit roster: Roster) {
  proved require roster.leaves_player_free()
  claim party.host == old party.host and party.crew.any(shift => shift.person == :you)

  roster.assign(party.join(@trades.learned()))
  for household in party.guests() + [party.host] {
    if household != :newcomer { @now.memory.record_company(household, @now.week) }
  }
}

// Sees a neighbor's chore through to its end, or does odd jobs if they have none. Help with a
// chore, like a loan, comes on its last day, so that it's still a true excuse for the week's
// parties. The chore stays until the week turns over, so a fever that's nursed still spares blame.
fn Village.help_at_home(edit self, neighbor: Household, edit roster: Roster) {
  proved require roster.leaves_player_free()
  claim @now.memory.favors(:newcomer, neighbor) > (old @now.memory).favors(:newcomer, neighbor)

  (day, task, favors) = if @now.chores.get(neighbor) is some(chore) {
    (chore.last_day, Task.chore(chore.trouble), favors_when_needed)
  } else {
    (Day.saturday, Task.odd_jobs, 1)
  }

  roster.assign(Shift { person: :you, day, farm: neighbor, task })
  @note(day, :helped(neighbor, task))
  @credit_player(neighbor, day, task, favors)
}
