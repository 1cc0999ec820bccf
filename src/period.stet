// The days that a hold is for.
import json { Json }
import system
import time { Date }
import zone
import ./policy { IdleDays }

// Both days are included. With no `from` it has begun, and with no `until` it never ends.
pub data Period { from: Date? = none, until: Date? = none }

pub Period is Json

pub Period is Shown {
  fn text(self) -> Text {
    start = if @from is some(first) { "from {first} " } else { "" }
    start + if @until is some(last) { "until {last}" } else { "for good" }
  }
}

pub fn today() -> Date { zone.local(system.time_zone()).to_local(Clock.now()).date }

// Counting in day numbers leaves no doubt about the ends of months, or of the calendar.
pub fn Period.first_day(self) -> Int {
  if @from is some(first) { first.day_number() } else { Int.min_value() }
}

pub fn Period.last_day(self) -> Int {
  if @until is some(last) { last.day_number() } else { Int.max_value() }
}

pub fn Period.has_ended(self, day: Date) -> Bool { @last_day() < day.day_number() }

pub fn Period.includes(self, day: Date) -> Bool {
  claim result
    == ((if @from is some(first) { first.day_number() <= day.day_number() })
      and (if @until is some(last) { day.day_number() <= last.day_number() }))

  @first_day() <= day.day_number() <= @last_day()
}

// Whether it stops what it covers from being stored on this day. `store` has no idle days.
pub fn Period.stops_storing(self, day: Date, idle_days: IdleDays) -> Bool {
  // Nothing is stored that's held today, or will be within the idle days.
  claim every later: Date {
    if @includes(later) and 0 <= later.day_number() - day.day_number() <= idle_days { result }
  }

  // Nothing is kept for a hold that's over, or further off.
  claim if @until is some(last) and last.day_number() < day.day_number() { not result }
  claim if @from is some(first) and first.day_number() > day.day_number() + idle_days { not result }

  @first_day() <= day.day_number() + idle_days and not @has_ended(day)
}
