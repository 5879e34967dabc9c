// Holding the week's parties: what gets built, who earns a favor and who is missed.
part of village

// Whether each household in this crew, apart from the hosts, has gained a favor with them.
spec fn has_credited(later: Memory, earlier: Memory, party: Party) -> Bool {
  every shift in party.crew {
    guest = shift.person.household
    guest == party.host or later.favors(guest, party.host) > earlier.favors(guest, party.host)
  }
}

// Hosts look for those who owed them when the week began, which is what the board showed.
fn Village.hold_all(edit self, parties: [Party], roster: Roster) {
  claim every party in parties { has_credited(@now.memory, old @now.memory, party) }
  claim every household: Household {
    if (old @now).has_fever(household) { @now.memory.adds_no_blame(old @now.memory, household) }
  }

  by_day = parties.sorted_by(party => Int(party.day))
  absentees = by_day.map(party => party.absentees(@now, roster))
  prove every missed in absentees {
    every absentee in missed { not @now.has_fever(absentee) }
  }

  for at, party in by_day {
    invariant @now.memory.keeps_all_help(old @now.memory)
    invariant every held in by_day[..at] { has_credited(@now.memory, old @now.memory, held) }
    invariant every household: Household {
      if (old @now).has_fever(household) { @now.memory.adds_no_blame(old @now.memory, household) }
    }

    @hold(party, roster)
    @notice_absences(party, absentees[at])
  }
}

// Turning up is a favor, whether or not the crew was enough.
fn Village.hold(edit self, party: Party, roster: Roster) {
  claim has_credited(@now.memory, old @now.memory, party)
  claim every household: Household { @now.memory.adds_no_blame(old @now.memory, household) }

  is_built = @work_on_stage(party, roster)
  guests = party.guests()
  prove every shift in party.crew {
    shift.person.household == party.host or guests.has(shift.person.household)
  }

  @credit_neighbors(party, guests)
  if guests.has(:newcomer) {
    @reward_player(party, is_built)
    @teach_player(party)
  }
}

// Returns whether the crew finished it.
fn Village.work_on_stage(edit self, party: Party, roster: Roster) -> Bool {
  edit farm = @farms.get(party.host) else panic("every household has a farm")
  is_built = farm.work(party.stage, party.day, roster, @trades.learned())
  @note(party.day, :work(party, is_built))
  is_built
}

// Each of the guests but the player earns one favor.
fn Village.credit_neighbors(edit self, party: Party, guests: [Household]) {
  claim every guest in guests {
    guest == :newcomer
      or @now.memory.favors(guest, party.host) > (old @now.memory).favors(guest, party.host)
  }

  claim every household: Household { @now.memory.adds_no_blame(old @now.memory, household) }

  help = Help { favors: 1, week: @now.week, task: :stage(party.stage) }
  for at, guest in guests {
    invariant @now.memory.keeps_all_help(old @now.memory)
    invariant every household: Household { @now.memory.adds_no_blame(old @now.memory, household) }
    invariant every done in guests[..at] {
      done == :newcomer
        or @now.memory.favors(done, party.host) > (old @now.memory).favors(done, party.host)
    }

    if guest != :newcomer { @now.record_help(guest, party.host, help) }
  }
}

fn Village.reward_player(edit self, party: Party, is_built: Bool) {
  claim @now.memory.favors(:newcomer, party.host) > (old @now.memory).favors(:newcomer, party.host)

  was_needed = is_built and party.crew.size == party.stage.places().size
  favors = if was_needed { favors_when_needed } else { 1 }
  @credit_player(party.host, party.day, :stage(party.stage), favors)
}

fn Village.teach_player(edit self, party: Party) {
  trade = @trades.lesson_at(party) else return
  is_learned = @trades.study(trade)
  @note(party.day, :lesson(trade, is_learned))
}

fn Village.notice_absences(edit self, party: Party, absentees: [Household]) {
  claim every household: Household {
    absentees.has(household) or @now.memory.adds_no_blame(old @now.memory, household)
  }

  if absentees.is_empty() { return }
  grudge = Grudge { cause: :absence, week: @now.week, stage: party.stage }
  for absentee in absentees {
    invariant every household: Household {
      absentees.has(household) or @now.memory.adds_no_blame(old @now.memory, household)
    }

    @now.memory.record_grudge(party.host, absentee, grudge)
  }

  @note(party.day, :noticed(party.host, absentees))
}
