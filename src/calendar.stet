// Dates as small numbers that compare as the dates do, so that a large file's dates are quick to
// store and compare.
import time
import ./stays { Days }

// A packed date. Its lowest five bits are the day of the month, the next four are the month, and
// the rest are the year. So it's never 0, and there are gaps between months.
pub type Day = u32

const month_step = 32
const month_slots = 16
const year_step = month_slots * month_step

pub fn day_of(date: time.Date) -> Day {
  u32(date.year * year_step + date.month * month_step + date.day)
}

pub fn date_of(day: Day) -> time.Date {
  time.Date.of(day / year_step, day / month_step % month_slots, day % month_step)
    else panic("a day comes from a date")
}

// The earliest day that's at most `days` calendar days before `day`. Days can't just be subtracted,
// because of the gaps. It's 0 if that goes back past the earliest date of all.
pub fn earliest_within(days: Days, day: Day) -> Day {
  earliest = date_of(day).plus_days(-days) else return 0
  day_of(earliest)
}

// The date that a day stands for, if any. Claims use this, so that they don't rely on `date_of`.
pub spec fn unpacked(day: Day) -> time.Date? {
  time.Date.of(day / year_step, day / month_step % month_slots, day % month_step)
}

pub proof fn days_unpack_to_their_dates(date: time.Date) { claim unpacked(day_of(date)) == date }

pub proof fn days_compare_as_dates(a: time.Date, b: time.Date) {
  claim (day_of(a) <= day_of(b)) == (a <= b) and day_of(a) > 0
}
