// When a delivery may be counted. Days run by UTC.

// Buyers always get at least this many days in which to count.
pub const min_days = 14

pub type DaysAfterSending = Int where 0 <= it <= 365, "Enter a whole number of days from 0 to 365."

// A batch's first and last day to count.
pub data CountingDays { first: DaysAfterSending, last: DaysAfterSending }
  where last >= first + min_days
