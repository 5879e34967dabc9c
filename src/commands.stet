// Reads a line that the player typed.
import ./calendar { Day }
import ./diary { Page }
import ./jobs { Job }
import ./people { Household, neighbors }
import ./shed { Tool }

pub type Command =
  | home(Job?)
  | call(job: Job, day: Day?, named: List<Household>)
  | help(Household)
  | lend(Tool, Household)
  | make(Tool)
  | rest
  | book(job: Job, week: Int, day: Day, named: List<Household>)
  | cancel(Job)
  | ask(Job)
  | farm
  | neighbors
  | diary(Page)
  | board
  | instructions
  | quit

pub table Verb | takes_week: Bool | usage: Str                    | meaning: Str {
  home         | true             | "home [JOB or TOOL]"          | "do a one-person stage, or make a tool"
  lend         | true             | "lend TOOL NAME"              | "lend the tool that a neighbor's chore needs"
  call         | true             | "call JOB [DAY] [NAME...]"    | "call a work party, of everyone or those named"
  help         | true             | "help NAME"                   | "join their party, or help with their chores"
  rest         | true             | "rest"                        | "let the week go by"
  book         | false            | "book JOB WEEK DAY [NAME...]" | "get a crew's word for a coming week"
  cancel       | false            | "cancel JOB"                  | "call off that job's booked parties"
  ask          | false            | "ask JOB"                     | "find out who would come, and why not"
  farm         | false            | "farm"                        | "see your farm, and what each stage needs"
  neighbors    | false            | "neighbors"                   | "see their trades, their kin and their goodwill"
  diary        | false            | "diary [WEEK, NAME or all]"   | "read the village diary"
  week         | false            | "week"                        | "see this week's news again"
  quit         | false            | "quit"                        | "leave the village"
}

// Everyone is asked, unless some are named.
pub fn asked(named: [Household]) -> List<Household> {
  if named.is_empty() { neighbors } else { named }
}

pub type Mistake = unknown_verb | unknown_word(Text) | misused(Verb)

// The words after the verb, which may come in any order.
data Words {
  jobs: List<Job> = [],
  days: List<Day> = [],
  households: List<Household> = [],
  tools: List<Tool> = [],
  weeks: List<Int> = [],
  alls: Size = 0,  // how often "all" was typed
}

fn Words.count(self) -> Int {
  @jobs.size + @days.size + @households.size + @tools.size + @weeks.size + @alls
}

// These may be typed anywhere after the verb, and mean nothing.
const fillers: List<Text> = ["the", "to", "on", "and", "with", "week"]

// Three letters are enough for any word.
fn stands_for(word: Str, full: Str) -> Bool {
  word == full or (word.size >= 3 and full.starts_with(word))
}

fn Words.add(edit self, word: Str) {
  if Job.all.first_where(job => stands_for(word, job.name)) is some(job) {
    @jobs.push(job)
  } else if Day.all.first_where(day => stands_for(word, day.name)) is some(day) {
    @days.push(day)
  } else if neighbors.first_where(household => stands_for(word, "{household.name}s"))
      is some(household) {
    _ = @households.push_unique(household)
  } else if Tool.all.first_where(tool => stands_for(word, tool.name)) is some(tool) {
    @tools.push(tool)
  } else if word.to_int() is some(week) {
    @weeks.push(week)
  } else if word == "all" {
    @alls += 1
  } else if not fillers.any(filler => stands_for(word, filler)) {
    fail Mistake.unknown_word(word)
  }
}

// Fails with a Mistake. An empty line shows the board again.
pub fn parse(line: Str) -> Command {
  typed = line.lower_ascii().replace(",", " ").words().map(word => copy word)
  first = typed.first() else return :board
  if first == "?" { return :instructions }
  verb = Verb.all.first_where(verb => stands_for(first, verb.name)) else fail Mistake.unknown_verb

  var words = Words {}
  for word in typed[1..] { words.add(word) }
  match verb {
    :home if words.count() == words.jobs.size <= 1 => :home(words.jobs.first())
    :home if words.count() == words.tools.size == 1 => :make(words.tools[0])
    :lend if words.count() == 2 and words.tools.size == words.households.size == 1 =>
      :lend(words.tools[0], words.households[0])
    :call
      if words.jobs.size == 1
        and words.days.size <= 1
        and words.tools.size + words.weeks.size + words.alls == 0 =>
          :call(words.jobs[0], words.days.first(), words.households)
    :book
      if words.jobs.size == words.weeks.size == words.days.size == 1
        and words.tools.size + words.alls == 0 =>
          :book(words.jobs[0], words.weeks[0], words.days[0], words.households)
    :cancel if words.count() == words.jobs.size == 1 => :cancel(words.jobs[0])
    :rest if words.count() == 0 => :rest
    :ask if words.count() == words.jobs.size == 1 => :ask(words.jobs[0])
    :farm if words.count() == 0 => :farm
    :neighbors if words.count() == 0 => :neighbors
    :diary if words.count() == 0 => :diary(:latest)
    :diary if words.count() == words.weeks.size == 1 => :diary(:week(words.weeks[0]))
    :diary if words.count() == words.alls == 1 => :diary(:all)
    :diary if words.count() == words.households.size == 1 => :diary(:about(words.households[0]))
    :week if words.count() == 0 => :board
    :help if words.count() == 0 => :instructions
    :help if words.count() == words.households.size == 1 => :help(words.households[0])
    :quit if words.count() == 0 => :quit
    else => fail Mistake.misused(verb)
  }
}

expect parse("call barn") == :call(:barn, none, [])

expect parse(" Call the Holts, ashby to the BARN on thu")
  == :call(:barn, :thursday, [:holt, :ashby])

expect parse("home") == :home(none) and parse("hom fie") == :home(:field) and parse("") == :board
expect parse("help the Holts") == :help(:holt) and parse("help") == :instructions
expect parse("lend saw to ashbys") == :lend(:saw, :ashby) and parse("home ladder") == :make(:ladder)
expect parse("diary week 7") == :diary(:week(7)) and parse("diary holt") == :diary(:about(:holt))
expect parse("diary") == :diary(:latest) and parse("diary all") == :diary(:all)
expect parse("dance") fails :unknown_verb
expect parse("call barn sunday") fails :unknown_word("sunday")
expect parse("call barn well") fails :misused(:call)
expect parse("home holt") fails :misused(:home)
expect parse("book well 2 wed") == :book(:well, 2, :wednesday, [])
expect parse("boo the Holts on Sat, week 9, to hay") == :book(:hay, 9, :saturday, [:holt])
expect parse("can the hay") == :cancel(:hay)
expect parse("cancel hay 6") fails :misused(:cancel)

test "a booking takes one job, one week and one day" {
  words = each(
    "well mon",
    "well 2",
    "2 mon",
    "well all mon",
    "well 2 all mon",
    "well 2 3 mon",
    "well 2 mon tue",
    "well hay 2 mon",
    "well 2 mon saw",
  )
  expect parse("book {words}") fails :misused(:book)
}

test "the diary opens at one page" {
  expect parse("diary {each("1 2", "1 all", "all all", "holt 1", "holt all")}") fails :misused(
    :diary
  )
}

test "any word means the same when it's cut to three letters or more" {
  lines: List<Text> = [
    "home",
    "rest",
    "farm",
    "neighbors",
    "week",
    "quit",
    "ask well",
    "cancel well",
    "diary all",
    "book the well on monday week 2 with ashby and holt",
  ]
  line = each(
    lines
      + Job.all.map(job => "home {job.name}")
      + Day.all.map(day => "call well {day.name}")
      + neighbors.map(neighbor => "help {neighbor.name}s")
      + Tool.all.map(tool => "lend {tool.name} to holt")
  )
  words = line.words().map(word => copy word)
  for at, word in words {
    for letters in 3..=word.size {
      var short = copy words
      short[at] = word.first_bytes(letters)
      expect parse(short.join(" ")) == parse(line)
    }
  }
}
