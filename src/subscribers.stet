// What a subscriber is, and the rules on a row that both readers of the subscribers share. The fast
// one is roster.stet, and the plain one is plain_subscribers.stet. Comparing the two can't check
// these rules, so their tests say what the answers are.
import time
import ./stays { Days, Stay }

pub type Amount = Decimal(2)
pub type Money = Amount where it >= 0

// The stay is counted from `start`, the starting day.
pub data Subscriber { segment: Text, value: Money, start: time.Date, stay: Stay }

pub const headings: [Str; 6] = ["subscriber", "segment", "value", "start", "days", "status"]

// Whether someone is said to have stayed so far until after tomorrow. `today` is in UTC, so it may
// be tomorrow already where the file was made. A leaver may have given notice for any day.
pub fn is_current_in_future(start: time.Date, stay: Stay, today: time.Date) -> Bool {
  claim result
    == (stay.status is :current and start.day_number() + stay.days > today.day_number() + 1)

  // Adding the days to the start could overflow.
  stay.status is :current and stay.days > today.day_number() + 1 - start.day_number()
}

pub fn to_money(text: Str) -> Money? {
  // Amount drops extra zeros, which would turn a price list's 1.200, meaning 1,200, into 1.20.
  if ends_like_thousands(text) { return none }
  Money.of(try Amount.read(text))
}

fn ends_like_thousands(text: Str) -> Bool {
  ending = text.bytes.last_items(4)
  ending.size == 4 and ending[0] == '.' and ending[1..].all(byte => byte.is_digit())
}

pub fn to_days(text: Str) -> Days? { Days.of(try text.to_int()) }
