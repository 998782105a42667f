// When a delivery may be counted. Days run by UTC.
import time

// Buyers always get at least this many days in which to count.
pub const min_days = 14

// How far from today a manager can put a last day.
pub const max_days_ahead = 60

pub type DaysAfterSending = Int where 0 <= it <= 365, "Enter a whole number of days from 0 to 365."

// A batch's first and last day to count.
pub data CountingDays { first: DaysAfterSending, last: DaysAfterSending }
  where last >= first + min_days

// A delivery's own first and last day to count. It can be counted on both.
pub data Window { first_day: time.Date, last_day: time.Date }

// The days of a delivery that's recorded or corrected today. `extended_to` is any last day that a
// manager has given it.
pub fn CountingDays.window(
  self,
  sent_on: time.Date,
  today: time.Date,
  extended_to: time.Date?,
) -> Window {
  usual = later(days_after(sent_on, @last), days_after(today, min_days))
  Window { first_day: days_after(sent_on, @first), last_day: later(usual, extended_to else usual) }
}

pub fn days_after(day: time.Date, days: Int) -> time.Date {
  day.plus_days(days) else panic("the day is within a year or so of today, or of 2000")
}

fn later(one: time.Date, other: time.Date) -> time.Date {
  if one < other { other } else { one }
}

pub type Timing = early | open | over

// With no counting days, it's always open.
pub fn timing(window: Window?, today: time.Date) -> Timing {
  Window { first_day, last_day } = window else return :open
  if today < first_day { :early } else if today > last_day { :over } else { :open }
}
