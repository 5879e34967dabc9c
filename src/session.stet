// Answers each line that the player types. Only `take_turn` lets a week pass.
import printf
import unicode
import ./best_day { best_party }
import ./board
import ./calendar { Day }
import ./commands { Command, Mistake, Verb }
import ./diary { Entry }
import ./jobs { Job }
import ./people { Household }
import ./prose { paragraph }
import ./screens
import ./village { Move, Obstacle, ShortCrew, Village }
import ./wording { Detail }

pub data Response { text: Text, is_last: Bool = false }

pub fn welcome(village: Village) -> Text {
  kin = wording.names(village.now.kinship.kin_of(:newcomer))
  "A HUNDRED HELPING HANDS\n\n"
    + paragraph(
      "",
      "You've come to Nether Owing with a tent and twelve acres of thicket. Making a farm of it will take a hundred helping hands, and nobody here works for money. They remember who turned up, and who didn't. Your cousins, {kin}, will give you a start. They say that a good neighbor could do it in two years.",
    )
    + "\n"
    + instructions()
    + board.show(village)
}

fn instructions() -> Text {
  // The verbs are laid out as one table, so that both lists have the same columns.
  rows = Verb.all.map(verb => ["  {verb.usage}", "{verb.meaning}"].map(cell => copy cell))
  var moves = "Each of these takes the week:\n", others = "These take no time:\n"
  for at, line in unicode.format_table(rows, []).lines() {
    if Verb.all[at].takes_week { moves += "{line}\n" } else { others += "{line}\n" }
  }

  moves + others
}

spec fn is_looking_around(command: Command) -> Bool {
  command is :ask(_) | :farm | :neighbors | :diary(_) | :board | :instructions | :quit
}

pub fn respond(edit village: Village, line: Str) -> Response {
  // Mistyping and looking around change nothing at all.
  claim if commands.parse(line) fails _ { identical(village, old village) }
  claim if commands.parse(line) returns command {
    if is_looking_around(command) { identical(village, old village) }
  }

  // Booking and calling off take no time.
  spec is_planning = commands.parse(line) returns plan and plan is :book(_, _, _, _) | :cancel(_)
  claim if is_planning { village.week() == (old village).week() }

  // Any other line changes nothing, unless it takes just one week and is answered with that week's
  // diary.
  claim is_planning
    or identical(village, old village)
    or (village.week() == (old village).week() + 1
      and result.text.starts_with("\nFrom the village diary"))

  // No line makes anyone forget a favor.
  claim village.now.memory.keeps_all_help((old village).now.memory)

  // Resting and helping are never turned down, unless the week is booked.
  claim if commands.parse(line) returns command {
    if command is :rest | :help(_) and (old village).booking_this_week() is none {
      village.week() == (old village).week() + 1
    }
  }

  command = commands.parse(line) catch mistake {
    return Response { text: paragraph("", correction(mistake)) }
  }

  text = obey(edit village, command) catch obstacle { paragraph("", wording.explain(obstacle)) }
  Response { text, is_last: command == :quit or village.is_won() }
}

fn correction(mistake: Mistake) -> Text {
  match mistake {
    :unknown_verb => "That isn't a command. Type ? to see them."
    :unknown_word(word) => "Nobody here knows what \"{printf.replace_control_chars(word)}\" means. Type ? to see the commands."
    :misused(verb) => "Say it like this: {verb.usage}"
  }
}

fn obey(edit village: Village, command: Command) -> Text {
  match command {
    :home(job) => work_at_home(edit village, job)
    :call(job, day, named) => call_party(edit village, job, day, named)
    :help(neighbor) => take_turn(edit village, :help(neighbor))
    :lend(tool, neighbor) => take_turn(edit village, :lend(tool, neighbor))
    :make(tool) => take_turn(edit village, :make(tool))
    :rest => take_turn(edit village, :rest)
    :book(job, week, day, named) => book_party(edit village, job, week, day, commands.asked(named))
    :cancel(job) => call_off(edit village, job)
    :ask(job) => screens.soundings(village, village.unbooked_stage(job))
    :farm => screens.homestead(village)
    :neighbors => screens.households(village)
    :diary(page) => screens.diary_page(village, page)
    :board => board.show(village)
    :instructions => instructions()
    :quit => "You shoulder your pack. The village will remember you.\n"
  }
}

fn is_home_work(village: Village, job: Job) -> Bool {
  village.open_stage(job).is_solo() catch _ { false }
}

fn work_at_home(edit village: Village, chosen: Job?) -> Text {
  village.check_week_is_free()
  job = (chosen else jobs.farm_jobs.first_where(job => is_home_work(village, job)))
    else return paragraph(
      "",
      "No stage can be done alone just now. You could make a tool that you lack (see: farm), or potter about the yard (rest).",
    )
  stage = village.unbooked_stage(job)
  if not stage.is_solo() {
    return paragraph(
      "",
      "You can't {stage.task} alone. It takes {wording.places(stage.places())}. Try: call {job.name}",
    )
  }

  take_turn(edit village, :work(job, :monday, []))
}

// With no day given, this picks the best one, and won't waste the week on a short crew.
fn call_party(edit village: Village, job: Job, chosen: Day?, named: [Household]) -> Text {
  if village.booking_this_week()?.stage.job == job and chosen is none and named.is_empty() {
    return take_turn(edit village, :hold_booking)
  }

  village.check_week_is_free()
  stage = village.unbooked_stage(job)
  if stage.is_solo() { fail Obstacle.needs_no_party(stage) }

  asked = commands.asked(named)
  if chosen is some(day) { return take_turn(edit village, :work(job, day, asked)) }

  best = best_party(village, stage, asked)
  if not best.is_full() {
    purpose = if named.is_empty() { "To hear why" } else { "To see who else would come" }
    return paragraph(
      "",
      "On the best day you'd be short of {wording.places(best.missing)}, so you hold off. {purpose}: ask {job.name}. To go ahead anyway, name a day.",
    )
  }

  take_turn(edit village, :work(job, best.day, asked))
}

fn book_party(edit village: Village, job: Job, week: Int, day: Day, asked: [Household]) -> Text {
  booking = village.book(job, week, day, asked) catch ShortCrew { party } {
    return paragraph("", "You'd be short of {wording.places(party.missing)}, so nothing is booked.")
      + wording.refusals(party, "  - ")
  }

  paragraph("", wording.sentence(:booked(booking), :full))
}

fn call_off(edit village: Village, job: Job) -> Text {
  known = village.diary.size
  village.cancel(job)
  village.diary[known..].map(entry => paragraph("", wording.sentence(entry.event, :full))).join("")
}

// Only the parties that the player was at are told in full.
fn detail_in_news(entry: Entry) -> Detail {
  was_away = entry.event is :work(party, _) and party.crew.all(shift => shift.person != :you)
  if was_away { :brief } else { :full }
}

fn take_turn(edit village: Village, move: Move) -> Text {
  week = village.week()
  known = village.diary.size
  village.play(move)
  news = village.diary[known..].map(entry => wording.entry(entry, detail_in_news(entry)))
  next = if village.is_won() { screens.epilogue(village) } else { board.show(village) }
  "\nFrom the village diary, week {week}\n{news.join("")}{next}"
}
