// The plain reader of the subscribers, which goes a row at a time. The command reads them with
// roster.stet, and only uses this to say what's wrong with a file. Tests compare the two.
import time
import ./sheet { Cell }
import ./stays { Days, Status, Stay }

pub type Amount = Decimal(2)
pub type Money = Amount where it >= 0

// The stay is counted from `start`, the starting day.
pub data Subscriber { segment: Text, value: Money, start: time.Date, stay: Stay }

pub const headings: [Str; 6] = ["subscriber", "segment", "value", "start", "days", "status"]

// Returns the subscribers by id, in the file's order.
pub fn parse(text: Str, today: time.Date) -> Map<Text, Subscriber> {
  var by_id = Map<Text, Subscriber>()
  sheet.each_row(text, headings, cells => {
    [id, segment, value, start, days, status] = cells
    if by_id.has(id.name()) { fail id.mistake("is listed twice") }
    subscriber = Subscriber {
      segment: segment.name(),
      value: to_money(value.text) else fail value.mistake("isn't an amount such as 1200.50"),
      start: start.date(),
      stay: parse_stay(days, status),
    }

    if is_current_in_future(subscriber.start, subscriber.stay, today) {
      fail days.mistake("from start {start.text} ends in the future, but the status is current")
    }

    by_id[id.text] = subscriber
  })

  by_id
}

fn parse_stay(days: Cell, status: Cell) -> Stay {
  // Nobody has left unless their row says so.
  claim if succeeds { (result.status is :left) == (status.text == "left") }

  Stay {
    days: to_days(days.text) else fail days.mistake("isn't a whole number from 0 up"),
    status: Status.from_name(status.text) else fail status.mistake("isn't left or current"),
  }
}

// Whether someone is said to have stayed so far until after tomorrow. `today` is in UTC, so it may
// be tomorrow already where the file was made. A leaver may have given notice for any day.
pub fn is_current_in_future(start: time.Date, stay: Stay, today: time.Date) -> Bool {
  claim result
    == (stay.status is :current and start.day_number() + stay.days > today.day_number() + 1)

  // Adding the days to the start could overflow.
  stay.status is :current and stay.days > today.day_number() + 1 - start.day_number()
}

pub fn to_money(text: Str) -> Money? {
  // Amount drops extra zeros, which would turn a price list's 1.200, meaning 1,200, into 1.20.
  if ends_like_thousands(text) { return none }
  Money.of(try Amount.read(text))
}

fn ends_like_thousands(text: Str) -> Bool {
  ending = text.bytes.last_items(4)
  ending.size == 4 and ending[0] == '.' and ending[1..].all(byte => byte.is_digit())
}

pub fn to_days(text: Str) -> Days? { Days.of(try text.to_int()) }
