// The plain reader of the subscribers, which goes a row at a time. The command reads them with
// roster.stet, and only uses this to say what's wrong with a file. Tests compare the two. The rules
// that they share are in subscribers.stet and sheet.stet.
import time
import ./sheet { Cell }
import ./stays { Status, Stay }
import ./subscribers { Subscriber }

// Returns the subscribers by id, in the file's order.
pub fn parse(text: Str, today: time.Date) -> Map<Text, Subscriber> {
  var by_id = Map<Text, Subscriber>()
  sheet.each_row(text, subscribers.headings, cells => {
    [id, segment, value, start, days, status] = cells
    if by_id.has(id.name()) { fail id.mistake("is listed twice") }
    subscriber = Subscriber {
      segment: segment.name(),
      value: subscribers.to_money(value.text)
        else fail value.mistake("isn't an amount such as 1200.50"),
      start: start.date(),
      stay: parse_stay(days, status),
    }

    if subscribers.is_current_in_future(subscriber.start, subscriber.stay, today) {
      fail days.mistake("from start {start.text} ends in the future, but the status is current")
    }

    by_id[id.text] = subscriber
  })

  by_id
}

fn parse_stay(days: Cell, status: Cell) -> Stay {
  // Nobody has left unless their row says so.
  claim if succeeds { (result.status is :left) == (status.text == "left") }

  Stay {
    days: subscribers.to_days(days.text) else fail days.mistake("isn't a whole number from 0 up"),
    status: Status.from_name(status.text) else fail status.mistake("isn't left or current"),
  }
}
