// The news that the player sees at the start of each week.
import ./calendar { Day }
import ./chores { Chore }
import ./jobs { Job }
import ./party { Party }
import ./people { neighbors }
import ./prose { capitalized, listed, paragraph }
import ./shed
import ./village { Village }
import ./wording { explain, name, places }

pub fn show(village: Village) -> Text {
  var text = heading(village)
  parties = village.parties.filter(party => not party.stage.is_solo())
  if not parties.is_empty() { text += "Work parties\n" }
  for party in parties {
    text += paragraph("  {party.day.short}      ", notice(village, party))
  }

  if not village.now.chores.is_empty() { text += "Urgent chores\n" }
  for household in neighbors {
    chore = village.now.chores.get(household) else continue
    text += paragraph(
      "  {span(chore)}  ",
      "{capitalized(name(household))}: {chore.trouble.noun}.{tool_hint(village, chore)}",
    )
  }

  text += "Your farm\n"
  for job in jobs.farm_jobs {
    if village.farm(:newcomer).has_finished(job) { continue }
    text += paragraph("  {job.name.pad_end(7)}", prospect(village, job) + warning(village, job))
  }

  village.check_week_is_free() catch obstacle { text += paragraph("", explain(obstacle)) }
  text
}

fn heading(village: Village) -> Text {
  week = village.week()
  left = calendar.weeks_left_in_season(week)
  when = "Week {week}, year {calendar.year_of(week)}: "
    + if left == 1 {
      "the last week of {village.season().name}"
    } else {
      "{left} weeks of {village.season().name} left"
    }

  hands = village.farm(:newcomer).done.keys().sum(stage => stage.helping_hands())
  score = " {hands} of 100 hands =="
  "\n{"== {when} ".pad_end(prose.width - score.size, '=')}{score}\n"
}

fn notice(village: Village, party: Party) -> Text {
  var text = "{capitalized(name(party.host))} {party.stage.task}."
  if not party.is_full() {
    can_fill = party.place_for_player(village.trades.learned()) is not none
    text += " They're short of {places(party.missing)}{if can_fill { ", and you'd do" } else { "" }}."
  }

  if party.expects(village.now, :newcomer) { text += " You owe them, and they'll look for you." }
  if village.trades.lesson_at(party) is some(trade) {
    text += " You could learn from the {trade.plural}."
  }

  text
}

fn tool_hint(village: Village, chore: Chore) -> Text {
  tool = shed.cure_for(chore.trouble) else return ""
  match village.shed[tool] {
    :at_home => " You could lend your {tool.name}."
    :unmade => " They wish someone had a {tool.name}."
    :lent(_, _) => ""
  }
}

fn span(chore: Chore) -> Text { "{chore.first_day.short}-{chore.last_day.short}" }

fn prospect(village: Village, job: Job) -> Text {
  stage = village.unbooked_stage(job) catch obstacle { return explain(obstacle) }
  task = capitalized(stage.task)
  if stage.is_solo() { return "{task}: you can do it at home." }

  parties = village.sound_out_each_day(stage, neighbors)
  good_days = parties.filter(party => party.is_full()).map(party => copy party.day.short)
  if good_days.size == Day.all.size { return "{task}: a full crew would come any day." }
  if not good_days.is_empty() { return "{task}: a full crew would come {listed(good_days)}." }

  // This needn't be the best day, so a call may be short of as many people in other trades.
  least_short = parties.min_by(party => party.missing.size) else panic("a week has days")
  "{task}: short of {places(least_short.missing)}."
}

fn warning(village: Village, job: Job) -> Text {
  farm = village.farm(:newcomer)
  if farm.next_stage(job) is some(stage) and stage.is_too_late_in(village.week()) {
    return " It's too late to stack it, so the hay would spoil!"
  }

  if not farm.spoils_after(job, village.season()) { return "" }
  " The {job.noun} spoils unless it's done this {village.season().name}!"
}
