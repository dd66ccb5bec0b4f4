part of lapse

spec fn all_paid(day: Date, sheet: Sheet) -> Int {
  wording.paid(:recoverable, sheet.items, sheet.policy, day)
}

spec fn day_after(day: Date) -> Date { day.plus_days(1) else day }

proof fn no_day_is_skipped(day: Date, other: Date) {
  claim day <= day_after(day)
  claim if day < other { day < day_after(day) <= other }

  time.epoch_day_is_monotonic(day, other)
}

// The claim is paid no less on `to` than on `from`, unless a deadline passes between them.
proof fn falls_only_at_a_deadline(from: Date, to: Date, sheet: Sheet) {
  require every item in sheet.items {
    if deadline_of(item, sheet.policy) is some(day) { day < from or to <= day }
  }

  claim all_paid(from, sheet) <= all_paid(to, sheet)

  wording.more_time_pays_no_less(from, to, sheet.items, sheet.policy)
}

// If the claim is still whole after one deadline and not after the next, that next one is the first
// to cost anything.
proof fn first_fall_is_first_loss(at: Size, passed: [Date], sheet: Sheet, today: Date) {
  require not passed.is_empty(), are_passed_deadlines(passed, sheet, today), at <= passed.size
  require at == 0 or all_paid(day_after(passed[at - 1]), sheet) >= all_paid(passed[0], sheet)
  require at == passed.size or all_paid(day_after(passed[at]), sheet) < all_paid(passed[0], sheet)
  claim every earlier in 0..at { lost_after(passed[earlier], sheet) <= 0 }
  claim at == passed.size or lost_after(passed[at], sheet) > 0

  prove every earlier in 0..at { lost_after(passed[earlier], sheet) <= 0 } by {
    falls_only_at_a_deadline(passed[earlier], passed[0], sheet)
    falls_only_at_a_deadline(day_after(passed[at - 1]), day_after(passed[earlier]), sheet)
  }

  if 0 < at < passed.size {
    no_day_is_skipped(passed[at - 1], today)
    falls_only_at_a_deadline(day_after(passed[at - 1]), passed[at], sheet)
  }
}
