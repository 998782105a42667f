// When a delivery may be counted. Days run by UTC.
import time
import zone

// Buyers always get at least this many days in which to count.
pub const min_days = 14

// How far from today a manager can put a last day.
pub const max_days_ahead = 60

pub type DaysAfterSending = Int where 0 <= it <= 365, "Enter a whole number of days from 0 to 365."

// A batch's first and last day to count.
pub data CountingDays { first: DaysAfterSending, last: DaysAfterSending }
  where last >= first + min_days

// Days since 1970. Sums on these are plain, where a proof is slow to follow those on a time.Date.
pub type Day = time.DayNumber

pub fn day_of(now: Moment) -> Day {
  claim result * 86_400_000 <= now.ms() < (result + 1) * 86_400_000

  now.ms().floor_div(24h.ms())
}

pub fn date_of(day: Day) -> time.Date { time.Date.from_day_number(day) }

// As in 24 May 2027. This is for refusals and mail, since the page writes dates in the reader's
// way.
pub fn in_words(day: Day) -> Text { zone.format("%-d %B %Y", date_of(day).start_of_day()) }

// A delivery's own first and last day to count. It can be counted on both.
pub data Window { first_day: Day, last_day: Day } where last_day >= first_day + min_days

// The days of a delivery that's recorded or corrected today. `extended_to` is any last day that a
// manager has given it.
pub fn CountingDays.window(self, sent_on: time.Date, today: Day, extended_to: Day?) -> Window {
  sent = sent_on.day_number()
  usual = max(sent + @last, today + min_days)
  Window { first_day: sent + @first, last_day: max(usual, extended_to else usual) }
}

pub type Timing = early | open | over

// With no counting days, it's always open.
pub fn timing(window: Window?, today: Day) -> Timing {
  Window { first_day, last_day } = window else return :open
  if today < first_day { :early } else if today > last_day { :over } else { :open }
}
