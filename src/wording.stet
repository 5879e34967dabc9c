// Puts refusals, diary entries and obstacles into words.
import ./answers { Refusal }
import ./booking { Booking }
import ./diary { Entry, Event }
import ./memory { Grudge }
import ./party { Party }
import ./people { Household, Skill }
import ./prose { capitalized, listed, paragraph }
import ./roster { Shift, Task }
import ./village { Obstacle }

// How a party is told. A brief telling names households and not people, and leaves out who refused.
pub type Detail = full | brief

// Both forms take a plural verb, so one sentence fits the player and a neighbor alike.
pub fn name(household: Household) -> Text {
  if household == :newcomer { "you" } else { "the {household.surname}s" }
}

pub fn names(households: [Household]) -> Text {
  listed(households.map(household => name(household)))
}

fn possessive(household: Household) -> Text {
  if household == :newcomer { "your" } else { "the {household.surname}s'" }
}

// "2 masons and 1 hand"
pub fn places(roles: [Skill]) -> Text {
  listed(Skill.all.filter(role => roles.has(role)).map(role => {
    roles.count(other => other == role).with_noun(role.name, role.plural)
  }))
}

// `owes` is what a neighbor owes the player.
pub fn standing(owes: Int) -> Text {
  if owes > 0 {
    "they owe you {owes}"
  } else if owes < 0 {
    "you owe them {-owes}"
  } else {
    "you're square"
  }
}

// "Wed of week 2"
pub fn date(booking: Booking) -> Text { "{booking.day.short} of week {booking.week}" }

// This follows "to".
fn purpose(task: Task) -> Text {
  match task {
    :stage(stage) => stage.task
    :chore(trouble) | :plea(trouble, _) => "deal with {trouble.noun}"
    :odd_jobs => "do odd jobs"
    :loan(tool) => "lend a {tool.name}"
  }
}

// How a household tells this host of the work that it has already.
fn other_work(host: Household, shift: Shift) -> Text {
  if shift.farm == shift.person.household { return "That's our own day to {purpose(shift.task)}." }
  if shift.farm == :newcomer and host != :newcomer {
    return "We're promised to the newcomer that day."
  }

  "We're promised to {name(shift.farm)} that day, to {purpose(shift.task)}."
}

// What the household says to the host, in quotation marks.
pub fn refusal(host: Household, reason: Refusal) -> Text {
  words = match reason {
    :working(shift) => other_work(host, shift)
    :chore(trouble, none) => "{trouble.excuse}."
    :chore(trouble, some(told)) =>
      "{trouble.excuse}. We've told {name(told)} that we're staying home."
    :unreturned(given, returned) => {
      "We came in week {given.week} to {purpose(given.task)}. "
        + if returned == 0 {
          "You've yet to do a thing for us."
        } else {
          "That's {given.favors} favors to your {returned}."
        }
    }
    :grudge(Grudge { cause: :letdown, week, stage }) =>
      "You called us off in week {week}, when we'd promised to {stage.task}."
    :grudge(Grudge { cause: :absence, week, stage }) =>
      "Where were you in week {week}, when we had to {stage.task}?"
    :promised(week) => "We've already promised you a day in week {week}."
  }

  "\"{words}\""
}

// "you; Bruno (mason) and Berta Brandt (teamster)"
fn attendance(crew: [Shift]) -> Text {
  var groups = List<Text>()
  for household in Household.all {
    present = crew.filter(shift => shift.person.household == household)
    last = present.last() else continue
    groups.push(listed(present.map(shift => {
      surname = if shift == last and household != :newcomer { " {household.surname}" } else { "" }
      role = if shift.role == :hand { "" } else { " ({shift.role.name})" }
      "{shift.person.title}{surname}{role}"
    })))
  }

  groups.join("; ")
}

fn work(party: Party, is_built: Bool, detail: Detail) -> Text {
  host = capitalized(name(party.host))
  outcome = if is_built {
    "{party.stage.outcome}."
  } else {
    "Nothing got done, for want of {places(party.missing)}."
  }

  if party.stage.is_solo() {
    return "{host} worked at home to {party.stage.task}. {outcome}"
  }

  came = if detail == :brief and not party.guests().is_empty() {
    ", with {names(party.guests())}."
  } else {
    ". Turned up: {attendance(party.crew)}."
  }

  "{host} called a party to {party.stage.task}{came} {outcome}"
}

pub fn sentence(event: Event, detail: Detail) -> Text {
  match event {
    :work(party, is_built) => work(party, is_built, detail)
    :helped(neighbor, task) => "You went over to {name(neighbor)} to {purpose(task)}."
    :remembered(neighbor, favors, owes) => "{capitalized(name(neighbor))} count that as {favors.with_noun("favor", "favors")}, so {standing(owes)}."
    :lesson(trade, false) =>
      "You watched the {trade.plural} closely. Another such day, and you'll have the knack."
    :lesson(trade, true) => "You've learned the trade, and can now take a {trade.name}'s place."
    :noticed(host, absentees) => "{capitalized(name(host))} noticed that {names(absentees)} stayed away, with a favor still owing."
    :lent(tool, borrower, trouble) =>
      "You lent your {tool.name} to {name(borrower)}, which took care of {trouble.noun}."
    :returned(tool, borrower) => "{capitalized(name(borrower))} brought back your {tool.name}."
    :made(tool) => "You worked at home, and made a {tool.name}."
    :rested => "You kept to your own yard, and hoed and mended."
    :spoiled(farm, job) =>
      "{capitalized(possessive(farm))} {job.noun} was left too long, and has spoiled."
    :booked(booking) =>
      "You booked {date(booking)} to {booking.stage.task}, with {names(booking.guests())}."
    :called_off(
      booking, let_down,
    ) => "You called off {date(booking)}, the day to {booking.stage.task}."
      + if let_down.is_empty() { "" } else { " {capitalized(names(let_down))} are let down." }
  }
}

pub fn entry(written: Entry, detail: Detail) -> Text {
  // No page shows these without the player's deed just above them, which has the day.
  is_sequel = written.event is :remembered(_, _, _) | :lesson(_, _)
  day = if is_sequel { "" } else { written.day?.short else "" }
  var text = paragraph("  {day.pad_end(5)}", sentence(written.event, detail))
  if detail == :full and written.event is :work(party, _) { text += refusals(party, "       - ") }
  text
}

// A paragraph for each household that said no, beside this label.
pub fn refusals(party: Party, label: Str) -> Text {
  var text = ""
  for reply in party.replies {
    :no(reason) = reply.answer else continue
    text += paragraph(
      label,
      "{capitalized(name(reply.household))} said no: {refusal(party.host, reason)}",
    )
  }

  text
}

// Why a move or a booking can't be made.
pub fn explain(obstacle: Obstacle) -> Text {
  match obstacle {
    :finished(job) => "Your {job.noun} is done already."
    :waits_for(_, earlier) => "The {earlier.noun} has to be finished first."
    :out_of_season(stage) => "{capitalized(stage.task)}: only {stage.window.phrase}."
    :tool_is(tool, :unmade) => "You need a {tool.name} first. To make one: home {tool.name}"
    :tool_is(tool, :at_home) => "You have a {tool.name} already."
    :tool_is(tool, :lent(borrower, week)) =>
      "Your {tool.name} is with {name(borrower)} until week {week}."
    :not_wanted(tool, neighbor) =>
      "{capitalized(name(neighbor))} have no use for a {tool.name} just now."
    :not_yours(job) => "The {job.noun} isn't one of your farm's jobs."
    :needs_no_party(stage) => "You need no party to {stage.task}. Try: home {stage.job.name}"
    :home_work_after(stage, week) =>
      "You need no party to {stage.task}. Do it at home after week {week}."
    :booked_for(booked) => booked
      .map(booking => "{capitalized(booking.stage.task)}: booked for {date(booking)}.")
      .join(" ")
    :week_is_booked(job) => "This week is booked. Type: call {job.name}, or cancel {job.name}"
    :nothing_booked(job) => "Nothing is booked for the {job.noun}."
    :out_of_reach => "You can only book one to four weeks ahead."
    :week_taken(week) => "Week {week} is booked already."
    :not_after(week) => "That has to come after week {week}."
    :all_booked(job) => "All that's left of the {job.noun} is booked already."
    :too_late_to_stack => "That would be too late to stack it, so the hay would spoil."
  }
}
