import random
import ./audit { Books }
import ./diary { Event }
import ./helpers { goodwill }
import ./player
import ./shed { Tool }

test "a sensible player finishes the farm within four years, and the game ends" (seed: u16) {
  set_time_limit(120s)
  var village = Village(seed), response = Response { text: "" }
  while not response.is_last {
    week = village.week()
    response = respond(edit village, player.next_line(village))
    expect village.week() == week + 1 <= 81
  }

  expect response.text.contains("Your farm is finished. It took {village.week() - 1} weeks")
}

test "a strange word can't send codes to the terminal" {
  var village = Village(1)
  expect not respond(edit village, "call \u{1b}[2J").text.contains("\u{1b}")
}

type WeeksAhead = Int where 0 <= it <= 5

type Typed =
  | home(Job)
  | make(Tool)
  | lend(Tool, Household)
  | call(Job, Day, List<Household>)
  | book(Job, WeeksAhead, Day, List<Household>)
  | cancel(Job)
  | help(Household)
  | rest
  | sensible

fn Typed.line(self, village: Village) -> Text {
  match self {
    :home(job) => "home {job.name}"
    :make(tool) => "home {tool.name}"
    :lend(tool, neighbor) => "lend {tool.name} {neighbor.name}"
    :call(job, day, asked) =>
      "call {job.name} {day.name} {asked.map(neighbor => neighbor.name).join(" ")}"
    :book(job, ahead, day, asked) => "book {job.name} {village.week() + ahead} {day.name} {asked.map(neighbor => neighbor.name).join(" ")}"
    :cancel(job) => "cancel {job.name}"
    :help(neighbor) => "help {neighbor.name}"
    :rest => "rest"
    :sensible => player.next_line(village)
  }
}

fn is_record_of(command: Command, deed: Event, is_booked: Bool) -> Bool {
  match (command, deed) {
    (_, :work(party, _)) if is_booked => command == :call(party.stage.job, none, [])
    (:home(job), :work(party, _)) =>
      party.host == :newcomer and party.stage.is_solo() and (job is none or job == party.stage.job)
    (:call(job, day, named), :work(party, _)) => party.host == :newcomer
      and party.stage.job == job
      and (day is none or day == party.day)
      and party.replies.map(reply => reply.household)
        == if named.is_empty() { people.neighbors } else { named }
    (:help(neighbor), :work(party, _)) => party.host == neighbor
    (:help(neighbor), :helped(other, _)) => other == neighbor
    (:lend(tool, neighbor), _) =>
      deed is :lent(lent, borrower, _) and (lent, borrower) == (tool, neighbor)
    (:make(tool), _) => deed == :made(tool)
    (:rest, :rested) => true
    else => false
  }
}

// A week's news is all of its entries, in order, and in full wherever the player turned up.
fn check_news(text: Str, week: Int, entries: [Entry]) {
  news = entries.map(entry => {
    was_away = entry.event is :work(party, _) and not party.crew.any(shift => shift.person == :you)
    wording.entry(entry, if was_away { :brief } else { :full })
  })

  expect text.starts_with("\nFrom the village diary, week {week}\n{news.join("")}\n")
}

fn audited_turn(edit village: Village, edit books: Books, line: Str) {
  before = copy village
  response = respond(edit village, line)
  expect response.text.lines().all(printed => printed.size <= 80)
  command = commands.parse(line) catch _ { Command.board }
  if command is :book(job, week, day, named) {
    books.check_booking(before, village, job, week, day, commands.asked(named))
  } else if command is :cancel(job) {
    books.check_calling_off(before, village, job)
  } else if village.week() == before.week() {
    expect village.diary.size == before.diary.size
      and village.now.roster.shifts == before.now.roster.shifts
  } else {
    books.check_week(before, village)
    entries = village.diary[before.diary.size..]
    is_booked = before.now.bookings.any(booking => booking.week == before.week())
    expect is_record_of(command, audit.players_deed(entries), is_booked)
    check_news(response.text, before.week(), entries)
  }
}

// Plays on sensibly, and audits each week, until the game is won.
fn finish_farm(edit village: Village, edit books: Books, by_week: Int) {
  while not village.is_won() {
    expect village.week() < by_week
    audited_turn(edit village, edit books, player.next_line(village))
  }
}

test "any game keeps the rules, and can still be finished" (seed: u16, start: List<Typed>) {
  set_time_limit(120s)
  var village = Village(seed), books = Books.new(village)
  for typed in start { audited_turn(edit village, edit books, typed.line(village)) }

  finish_farm(edit village, edit books, by_week: village.week() + 100)
}

// Generated lines seldom make a booking that stands, so this player tries several each week.
test "a game full of bookings and callings off keeps the rules, and can still be finished" (
  seed: u16,
) {
  set_time_limit(120s)
  var village = Village(seed), books = Books.new(village), rng = random.new(seed)
  audited_turn(edit village, edit books, "book well 5 mon")  // No chore lasts that long.
  while village.week() <= 45 and not village.is_won() {
    for job in jobs.farm_jobs.filter(_ => rng.below(2) == 0) {
      plan = Typed.book(job, rng.between(1, 4), Day.all[rng.below(Day.all.size)], [])
      audited_turn(edit village, edit books, plan.line(village))
    }

    job = jobs.farm_jobs[rng.below(jobs.farm_jobs.size)]
    day = Day.all[rng.below(Day.all.size)]
    typed: Typed = match rng.below(8) {
      0 | 1 => :cancel(job)
      2 => :call(job, day, [])
      else => :sensible
    }

    audited_turn(edit village, edit books, typed.line(village))
  }

  expect village.diary.any(entry => entry.event is :booked(_))
  finish_farm(edit village, edit books, by_week: 145)
}

test "three years of taking and never giving can still be made good" {
  var village = Village(each(1..=5)), books = Books.new(village)
  while village.week() <= 60 {
    audited_turn(
      edit village,
      edit books,
      "call well {Day.all[village.week() % 6].name} corrigan fairley holt",
    )
    audited_turn(edit village, edit books, "rest")
  }

  finish_farm(edit village, edit books, by_week: 160)
}

test "a player who owes every household, and has built nothing, can still finish" (seed: u16) {
  set_time_limit(120s)
  var village = Village(seed), books = Books.new(village)

  // No one household can dig a well, but each that turns up is owed for it all the same.
  for _ in 0..60 {
    calls = people.neighbors.flat_map(neighbor => {
      Day.all
        .filter(day => village.now.answer(neighbor, :newcomer, day) is :yes(_))
        .map(day => "call well {day.name} {neighbor.name}")
    })

    is_frosty = village.season() == :winter
    audited_turn(
      edit village,
      edit books,
      if is_frosty or calls.is_empty() { "rest" } else { calls[0] },
    )
  }

  expect village.farm(:newcomer).done.is_empty()
  expect people.neighbors.all(neighbor => village.now.memory.owes(:newcomer, neighbor) > 0)
  finish_farm(edit village, edit books, by_week: 160)
}

test "looking around and talking nonsense change nothing" (seed: u16, nonsense: Text) {
  var village = Village(seed)
  for _ in 0..8 { _ = respond(edit village, player.next_line(village)) }
  var untouched = copy village
  for line in [
    "", "?", "week", "farm", "neighbors", "diary all", "diary -1", "ask barn", "ask well",
    "ask house",
  ] {
    expect respond(edit village, line).text.lines().all(printed => printed.size <= 80)
  }

  _ = respond(edit village, "call nobody {nonsense}")
  _ = respond(edit village, "diary {nonsense}")
  _ = respond(edit village, "x{nonsense}")
  expect respond(edit village, "rest") == respond(edit untouched, "rest")
}

test "no words after a verb for looking around make it take the week" {
  village = Village(1)
  verb = each("ask", "farm", "neighbors", "diary", "week", "quit", "?")
  words = ["", "well", "field", "holt", "saw", "ladder", "mon", "1", "all", "the", "rest"]
  for first in words {
    for second in words {
      var same = copy village
      _ = respond(edit same, "{verb.first_bytes(3)} {first} {second}")
      _ = respond(edit same, "{verb} {first} {second}")
      expect same.week() == 1
    }
  }
}

test "after a week of helping, nobody thinks less of the player than after a week of rest" (
  seed: u16,
  start: List<Typed>,
) {
  set_time_limit(120s)
  var village = Village(seed)
  for typed in start { _ = respond(edit village, typed.line(village)) }

  // A booked week allows neither until it's called off.
  if village.booking_this_week()?.stage.job is some(job) { village.cancel(job) }
  var idle = copy village
  idle.play(:rest)
  for neighbor in people.neighbors {
    for move in [Move.help(neighbor), :lend(:saw, neighbor), :lend(:spade, neighbor)] {
      var helpful = copy village
      helpful.play(move) catch :tool_is(_, _) | :not_wanted(_, _) { continue }
      expect goodwill(helpful, neighbor) > goodwill(idle, neighbor)
      expect people.neighbors.all(other => goodwill(helpful, other) >= goodwill(idle, other))
    }
  }
}

test "a command with a word too many, or a word cut too short, doesn't take the week" {
  start = Village(5)
  line = each(
    "rest",
    "home",
    "home field",
    "home ladder",
    "help holt",
    "lend spade brandt",
    "call well mon",
  )
  var village = copy start
  for extra in ["7", "all", "holt mon tue", "barn well", "saw spade", "please"] {
    _ = respond(edit village, "{line} {extra}")
  }

  words = line.words().map(word => copy word)
  for at, word in words {
    var short = copy words
    short[at] = word.first_bytes(2)
    _ = respond(edit village, short.join(" "))
  }

  expect village.week() == 1
  _ = respond(edit village, line)
  expect village.week() == 2
}
