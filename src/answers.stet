// How a household decides whether to come to a work party, and why it says no.
import ./booking { Booking }
import ./calendar { Day, Week }
import ./chores { Chores, Trouble }
import ./memory { Grudge, Help, Memory }
import ./people { Household, Kinship }
import ./roster { Roster, Shift }

// All that a household knows when it's asked.
pub data Situation {
  week: Week,
  kinship: Kinship,
  memory: Memory,
  chores: Chores,
  roster: Roster,
  bookings: List<Booking> = [],
}

// `told` is the host that a chore was first pleaded to. It's only given when that plea is all that
// keeps the household from the player.
pub type Refusal =
  | working(Shift)  // one of them already has this work that day
  | chore(trouble: Trouble, told: Household?)
  | unreturned(given: Help, returned: Size)
  | grudge(Grudge)
  | promised(Week)  // the earliest of the days that they've promised the player

// `eagerness` is by how many favors' worth the reasons to come win.
pub type Answer = yes(eagerness: Int) | no(Refusal)

// Everything that a household weighs, each in favors' worth.
pub data Scales {
  trust: Int,
  owed: Int,
  kinship: Int,
  company: Int,
  promises: Int,
  grudge: Int,
  chore: Int,
}

pub fn Scales.total(self) -> Int {
  @trust + @owed + @kinship + @company - @promises - @grudge - @chore
}

// Whether each weight is small enough that their total can't overflow.
spec fn Scales.can_be_added(self) -> Bool {
  weights = [@trust, @owed, @kinship, @company, @promises, @grudge, @chore]
  weights.all(weight => -(1 << 57) <= weight <= (1 << 57))
}

pub fn Situation.trouble_on(self, household: Household, day: Day) -> Trouble? {
  chore = try @chores.get(household)
  if chore.falls_on(day) { chore.trouble } else { none }
}

pub fn Situation.has_fever(self, household: Household) -> Bool {
  @chores.get(household)?.trouble == :fever
}

// With no day, this leaves out the household's chores. A fever is never weighed.
pub fn Situation.weigh(self, guest: Household, host: Household, day: Day?) -> Scales {
  claim result.can_be_added()

  is_newcomer = host == :newcomer
  has_helped_kin =
    Household.all.any(kin => @kinship.are_kin(guest, kin) and @memory.owes(kin, host) > 0)
  Scales {
    trust: guest.temper.trust + if is_newcomer { 0 } else { 1 },
    owed: @memory.owes(guest, host),
    kinship: if @kinship.are_kin(guest, host) { 2 } else if has_helped_kin { 1 } else { 0 },
    company: if is_newcomer and @memory.has_worked_beside_newcomer(guest, @week) { 1 } else { 0 },
    promises: if is_newcomer {
      @bookings.count(booking => booking.has_promise_from(guest))
    } else {
      0
    },
    grudge: if @memory.grudge(guest, host, @week) is none { 0 } else { guest.temper.hurt },
    chore: if day is some(asked) and @trouble_on(guest, asked)?.urgency is some(urgency) {
      urgency
    } else {
      0
    },
  }
}

// Whether the reason is true of this household, on this day and toward this host.
spec fn is_real(
  reason: Refusal,
  now: Situation,
  guest: Household,
  host: Household,
  day: Day,
) -> Bool {
  match reason {
    :working(shift) => now.roster.shifts.has(shift)
      and shift.person.household == guest
      and shift.day == day
      and shift.task is not :plea(_, _)
    :chore(trouble, told) => if now.roster.has_none_of(guest, day) {
      told is none
        and now.chores.get(guest) is some(chore)
        and chore.trouble == trouble
        and Int(chore.first_day) <= Int(day) <= Int(chore.last_day)
    } else {
      now.roster.shifts.any(shift => {
        shift.person.household == guest
          and shift.day == day
          and shift.task is :plea(pleaded, first_told)
          and pleaded == trouble
          and (told is none or told == first_told)
      })
    }
    :unreturned(given, returned) => now.memory.help_from(guest, host) == given
      and returned == now.memory.favors(host, guest)
      and returned < given.favors
    :grudge(grudge) => now.memory.grudge(guest, host, now.week) == grudge
    :promised(week) => host == :newcomer
      and now.bookings.any(booking => booking.has_promise_from(guest) and booking.week == week)
      and now.bookings.all(booking => not booking.has_promise_from(guest) or booking.week >= week)
  }
}

pub fn Situation.answer(self, guest: Household, host: Household, day: Day) -> Answer {
  claim if result is :no(reason) { is_real(reason, self, guest, host, day) }
  claim never panics  // There is always a reason to give.
  spec is_free = @roster.shifts.all(shift => shift.person.household != guest or shift.day != day)

  // Whoever is on that day's roster says what for, and gives no other reason.
  claim if not is_free { result is :no(:working(_)) | :no(:chore(_, _)) }

  // Otherwise a fever is the reason, on any day and whatever they owe.
  spec is_ill = @chores.get(guest) is some(chore) and chore.trouble == :fever
  claim if is_free { (result == :no(:chore(:fever, none))) == is_ill }

  // Those who have pleaded a chore say whom they told just when it's all that keeps them from the
  // player.
  spec would_come = host == :newcomer and not is_ill and @weigh(guest, host, day).total() > 0
  claim if result is :no(:chore(_, told)) { (told is not none) == would_come }

  // They come exactly when they're free and well, and the scales tip toward coming.
  claim (result is :yes(_)) == (is_free and not is_ill and @weigh(guest, host, day).total() > 0)

  // Anyone who's well can be won over: a free household that owes six favors, and one more for each
  // day that it has promised the host, comes whatever else is wrong.
  spec promises = @bookings.count(booking => host == :newcomer and booking.has_promise_from(guest))
  claim if is_free and not is_ill and @memory.owes(guest, host) >= 6 + promises {
    result is :yes(_)
  }

  // A promise that was made before the fever still holds, so that day's work comes first.
  if @roster.commitment(guest, day) is some(shift) {
    :plea(trouble, told) = shift.task else return :no(:working(shift))
    names_host =
      host == :newcomer and not @has_fever(guest) and @weigh(guest, host, day).total() > 0
    return :no(:chore(trouble, if names_host { told } else { none }))
  }

  if @has_fever(guest) { return :no(:chore(:fever, none)) }
  scales = @weigh(guest, host, day)
  if scales.total() > 0 { return :yes(scales.total()) }

  // They name whatever weighed most against coming.
  debt = -scales.owed
  if scales.promises > max(scales.chore, max(debt, scales.grudge)) {
    earliest = @bookings
        .filter(booking => booking.has_promise_from(guest))
        .min_by(booking => booking.week)
      else panic("only a promise weighs as one")
    return :no(:promised(earliest.week))
  }

  if @trouble_on(guest, day) is some(trouble) and scales.chore >= max(debt, scales.grudge) {
    return :no(:chore(trouble, none))
  }

  if @memory.grudge(guest, host, @week) is some(grudge) and scales.grudge >= debt {
    return :no(:grudge(grudge))
  }

  given = @memory.help_from(guest, host) else panic("only a debt is left to outweigh their trust")
  :no(:unreturned(given, @memory.favors(host, guest)))
}

pub fn Situation.record_help(edit self, giver: Household, receiver: Household, help: Help) {
  require giver != receiver
  claim @memory.favors(giver, receiver) == (old @memory).favors(giver, receiver) + help.favors
  claim @memory.keeps_all_help(old @memory)
  claim every household: Household { @memory.adds_no_blame(old @memory, household) }

  // Help never backfires: it adds at least its own worth to the receiver's reasons to come.
  claim every day: Day {
    @weigh(receiver, giver, day).total()
      >= (old self).weigh(receiver, giver, day).total() + help.favors
  }

  // Nor does any other household think less of the giver for it.
  claim every other: Household {
    every day: Day {
      @weigh(other, giver, day).total() >= (old self).weigh(other, giver, day).total()
    }
  }

  @memory.record_help(giver, receiver, help)
}
