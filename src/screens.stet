// What the player can look up without spending a week.
import unicode
import ./calendar { Day }
import ./chores { Trouble }
import ./diary { Entry, Page }
import ./jobs { Stage }
import ./party { Party }
import ./people { Household, Skill, neighbors }
import ./picture
import ./prose { capitalized, listed, paragraph }
import ./shed { Tool }
import ./village { Village }
import ./wording { name, places }

// Who would come on each day, and why the others wouldn't.
pub fn soundings(village: Village, stage: Stage) -> Text {
  if stage.is_solo() {
    return "You can {stage.task} by yourself. Try: home {stage.job.name}\n"
  }

  parties = village.sound_out_each_day(stage, neighbors)
  var rows: List<List<Text>> = [[""]]
  for day in Day.all { rows[0].push(day.short) }
  for neighbor in neighbors {
    var row: List<Text> = ["  {neighbor.surname}"]
    for party in parties { row.push(mark(party, neighbor)) }
    rows.push(row)
  }

  var totals: List<Text> = ["  Short by"]
  for party in parties { totals.push("{party.missing.size}") }
  rows.push(totals)

  paragraph("", "To {stage.task} takes {places(stage.places())}, counting you.")
    + unicode.format_table(rows, [])
    + "  (YES: would be in the crew, and be owed a favor. yes: willing, not needed.)\n"
    + neighbors.map(neighbor => reasons(parties, neighbor)).join("")
}

fn mark(party: Party, neighbor: Household) -> Str {
  if party.guests().has(neighbor) {
    "YES"
  } else if party.refusal_by(neighbor) is none {
    "yes"
  } else {
    "-"
  }
}

// Each different reason that a household gives, with its days.
fn reasons(parties: [Party], neighbor: Household) -> Text {
  var days = Map<Text, List<Text>>()
  for party in parties {
    reason = party.refusal_by(neighbor) else continue
    days.get_or_insert(wording.refusal(party.host, reason), []).push(party.day.short)
  }

  days
    .map((words, given) => {
      when = if given.size == Day.all.size { "" } else { " ({given.join(", ")})" }
      paragraph("  {neighbor.surname.pad_end(10)}", "{words}{when}")
    })
    .join("")
}

pub fn households(village: Village) -> Text {
  paragraph(
    "",
    "A household comes if it's free, and its goodwill is more than the urgency of any chore that day. Each visit uses up 1.",
  ) + neighbors.map(neighbor => household(village, neighbor)).join("")
}

fn household(village: Village, neighbor: Household) -> Text {
  now = village.now
  members = neighbor.members().map(person => {
    if person.trade == :hand { "{person.title}" } else { "{person.title} the {person.trade.name}" }
  })

  scales = now.weigh(neighbor, :newcomer, none)
  var parts: List<Text> = ["{neighbor.temper.title} +{scales.trust}"]
  if scales.owed != 0 { parts.push(wording.standing(scales.owed)) }
  if scales.kinship > 0 {
    tie = if now.kinship.are_kin(neighbor, :newcomer) {
      "your cousins"
    } else {
      "their kin owe you"
    }

    parts.push("{tie} +{scales.kinship}")
  }

  if scales.company > 0 { parts.push("worked beside you lately +{scales.company}") }
  if scales.promises > 0 { parts.push("promised to come -{scales.promises}") }
  if now.memory.grudge(neighbor, :newcomer, now.week) is some(grudge) {
    slight = match grudge.cause {
      :absence => "missed you"
      :letdown => "let down"
    }

    parts.push("{slight} in week {grudge.week} -{scales.grudge}")
  }

  chore = if now.chores.get(neighbor) is some(current) { busy_with(current.trouble) } else { "" }
  paragraph(
    "  {neighbor.surname.pad_end(10)}",
    "{listed(members)}. Kin to {wording.names(now.kinship.kin_of(neighbor))}.",
  ) + paragraph(" ".repeat(12), "Goodwill {scales.total()}: {parts.join(", ")}.{chore}")
}

fn busy_with(trouble: Trouble) -> Text {
  urgency = trouble.urgency else return " Laid up with {trouble.noun}."
  " Busy with {trouble.noun} (urgency {urgency})."
}

fn is_on(page: Page, entry: Entry, this_week: Int) -> Bool {
  match page {
    :latest => entry.week == this_week - 1
    :week(week) => entry.week == week
    :about(neighbor) => entry.event.involves(neighbor) and entry.event.involves(:newcomer)
    :all => true
  }
}

pub fn diary_page(village: Village, page: Page) -> Text {
  entries = village.diary.filter(entry => is_on(page, entry, village.week()))
  if entries.is_empty() { return "The diary has nothing on that yet.\n" }

  var text = ""
  for at, entry in entries {
    if at == 0 or entries[at - 1].week != entry.week {
      text += "Week {entry.week}, {calendar.season_of(entry.week).name} of year {calendar.year_of(entry.week)}\n"
    }

    text += wording.entry(entry, :full)
  }

  text
}

// The farm, with what's left to do and the player's own means.
pub fn homestead(village: Village) -> Text {
  farm = village.farm(:newcomer)
  var text = picture.draw(farm)
  for job in jobs.farm_jobs {
    if farm.has_finished(job) { text += "  {job.name.pad_end(7)}Finished.\n" }
    for at, stage in job.stages().filter(each_stage => not farm.done.has(each_stage)) {
      label = if at == 0 { job.name } else { "" }
      text += paragraph("  {label.pad_end(7)}", "{capitalized(stage.task)}: {requirements(stage)}.")
    }
  }

  tools = Tool.all.map(tool => match village.shed[tool] {
    :at_home => "{tool.name}"
    :unmade => "{tool.name} (not made yet)"
    :lent(borrower, week) => "{tool.name} (with {name(borrower)} until week {week})"
  })

  trades = Skill.all.filter(trade => village.trades.lessons_in(trade) > 0).map(trade => {
    if village.trades.learned().has(trade) { "{trade.name}" } else { "{trade.name} (half learned)" }
  })

  text
    + paragraph("Tools: ", "{tools.join("; ")}.")
    + paragraph(
      "Trades: ",
      if trades.is_empty() {
        "none yet. They're learned at neighbors' parties."
      } else {
        "{trades.join("; ")}."
      },
    )
}

fn requirements(stage: Stage) -> Text {
  crew = if shed.needed_for(stage) is some(tool) {
    "you and a {tool.name}"
  } else {
    places(stage.places())
  }

  if stage.window == :always { crew } else { "{crew}, {stage.window.phrase}" }
}

pub fn epilogue(village: Village) -> Text {
  weeks = village.week() - 1
  memory = village.now.memory
  var rows: List<List<Text>> = [["", "came to you", "you did for them", ""]]
  for neighbor in neighbors {
    rows.push([
      "  {neighbor.surname}",
      memory.favors(neighbor, :newcomer).with_noun("time", "times"),
      memory.favors(:newcomer, neighbor).with_noun("favor", "favors"),
      wording.standing(memory.owes(neighbor, :newcomer)),
    ])
  }

  creditors = neighbors.filter(neighbor => memory.owes(:newcomer, neighbor) > 0)
  last_word = if creditors.is_empty() {
    "You owe nobody a thing, and they'd all come anyway. Nobody calls you the newcomer now."
  } else {
    "You still owe {wording.names(creditors)}. That's how they know that you're staying."
  }

  "\n{picture.draw(village.farm(:newcomer))}\n"
    + paragraph(
      "",
      "Your farm is finished. It took {weeks} weeks and a hundred helping hands, and in the {calendar.season_of(weeks).name} of year {calendar.year_of(weeks)} you lay a table in the barn.",
    )
    + "\n{unicode.format_table(rows, [])}\n{paragraph("", last_word)}"
}
