// What the player can look up without spending a week.
import unicode
import ./calendar { Day }
import ./diary { Entry, Page }
import ./jobs { Stage }
import ./party { Party }
import ./people { Household, neighbors }
import ./prose { listed, paragraph }
import ./village { Village }
import ./wording { name, places }

// Who would come on each day, and why the others wouldn't.
pub fn soundings(village: Village, stage: Stage) -> Text {
  if stage.is_solo() {
    return "You can {stage.task} by yourself. Try: home {stage.job.name}\n"
  }

  parties = Day.all.map(day => village.sound_out(stage, day, neighbors))
  var rows: List<List<Text>> = [[""]]
  for day in Day.all { rows[0].push(day.short) }
  for neighbor in neighbors {
    var row: List<Text> = ["  {neighbor.surname}"]
    for party in parties { row.push(mark(party, neighbor)) }
    rows.push(row)
  }

  var totals: List<Text> = ["  Short by"]
  for party in parties { totals.push("{party.missing.size}") }
  rows.push(totals)

  paragraph("", "To {stage.task} takes {places(stage.places())}, counting you.")
    + unicode.format_table(rows, [])
    + "  (YES: would be in the crew, and be owed a favor. yes: willing, not needed.)\n"
    + neighbors.map(neighbor => reasons(parties, neighbor)).join("")
}

fn mark(party: Party, neighbor: Household) -> Str {
  if party.guests().has(neighbor) {
    "YES"
  } else if party.refusal_by(neighbor) is none {
    "yes"
  } else {
    "-"
  }
}

// Each different reason that a household gives, with its days.
fn reasons(parties: [Party], neighbor: Household) -> Text {
  var days = Map<Text, List<Text>>()
  for party in parties {
    reason = party.refusal_by(neighbor) else continue
    days.get_or_insert(wording.refusal(neighbor, reason), []).push(party.day.short)
  }

  days
    .map((words, given) => {
      when = if given.size == Day.all.size { "" } else { " ({given.join(", ")})" }
      paragraph("  {neighbor.surname.pad_end(10)}", "{words}{when}")
    })
    .join("")
}

pub fn households(village: Village) -> Text {
  paragraph(
    "",
    "A household comes if it's free, and its goodwill is more than the urgency of any chore that day. Each visit uses up 1.",
  ) + neighbors.map(neighbor => household(village, neighbor)).join("")
}

fn household(village: Village, neighbor: Household) -> Text {
  now = village.now
  members = neighbor.members().map(person => {
    if person.trade == :hand { "{person.title}" } else { "{person.title} the {person.trade.name}" }
  })

  scales = now.weigh(neighbor, :newcomer, none)
  var parts: List<Text> = ["{neighbor.temper.title} +{scales.trust}"]
  if scales.owed != 0 { parts.push(wording.standing(scales.owed)) }
  if scales.kinship > 0 {
    tie = if now.kinship.are_kin(neighbor, :newcomer) {
      "your cousins"
    } else {
      "their kin owe you"
    }

    parts.push("{tie} +{scales.kinship}")
  }

  if scales.company > 0 { parts.push("worked beside you lately +{scales.company}") }
  if now.memory.grudge(neighbor, :newcomer, now.week) is some(absence) {
    parts.push("missed you in week {absence.week} -{scales.grudge}")
  }

  chore = if now.chores.get(neighbor) is some(current) {
    " Busy with {current.trouble.noun} (urgency {current.trouble.urgency})."
  } else {
    ""
  }

  paragraph(
    "  {neighbor.surname.pad_end(10)}",
    "{listed(members)}. Kin to {wording.names(now.kinship.kin_of(neighbor))}.",
  ) + paragraph(" ".repeat(12), "Goodwill {scales.total()}: {parts.join(", ")}.{chore}")
}

fn is_on(page: Page, entry: Entry, this_week: Int) -> Bool {
  match page {
    :latest => entry.week == this_week - 1
    :week(week) => entry.week == week
    :about(neighbor) => entry.event.involves(neighbor) and entry.event.involves(:newcomer)
    :all => true
  }
}

pub fn diary_page(village: Village, page: Page) -> Text {
  entries = village.diary.filter(entry => is_on(page, entry, village.week()))
  if entries.is_empty() { return "The diary has nothing on that yet.\n" }

  var text = ""
  for at, entry in entries {
    if at == 0 or entries[at - 1].week != entry.week {
      text += "Week {entry.week}, {calendar.season_of(entry.week).name} of year {calendar.year_of(entry.week)}\n"
    }

    text += wording.entry(entry, false)
  }

  text
}
