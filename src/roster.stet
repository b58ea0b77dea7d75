// The subscribers, kept as a list for each column. They're numbered in the file's order.
import time
import ./calendar { Day }
import ./columns { Numbering }
import ./grid { Grid, Refused }
import ./names { Found, Index, Names }
import ./pieces { Source }
import ./stays { Status, Stay }
import ./subscribers { Money, Subscriber }

// `segments` has the numbers of `segment_names`, and `stays` are packed.
pub data Details {
  segment_names: Numbering = Map(),
  segments: List<u32> = [],
  values: List<Money> = [],
  starts: List<Day> = [],
  stays: List<u64> = [],
}

pub type Roster { pub readonly ids: Index, pub readonly details: Details }
  // Each id's note is its starting day.
  claim @ids.notes == @details.starts

// A subscriber who is in the roster, by their number, with their starting day.
pub data Known { subscriber: u32, start: Day }

// Says whose id was found in a roster's `ids`, or none for an unknown subscriber.
pub inline fn identify(id: Found) -> Known? {
  if id.count == 0 { none } else { Known { subscriber: id.count - 1, start: id.note } }
}

// Frees the index, which only the reading of scores needs.
pub fn Roster.without_index(take self) -> (Names, Details) {
  claim identical(result.1, old @details) and result.0.count() == result.1.starts.size

  Roster { ids, details } = take self
  (ids.into_names(), details)
}

// Accepts the same files as `plain_subscribers.parse`, and finds the same subscribers.
pub fn load(source: Source, today: time.Date) -> Roster {
  claim if succeeds { result.details.are_possible_on(today) }

  Rows { ids, details } = source.fold(
    subscribers.headings,
    Rows {},
    cells => parse(cells, today),
    (edit all, take more) => all.extend(more),
  )
  Roster { ids: Index.of(ids, details.starts) else fail Refused {}, details }
}

data Rows { ids: Names = Names(), details: Details = Details {} }

fn parse(cells: Grid, today: time.Date) -> Rows {
  claim if succeeds { result.details.are_possible_on(today) }
  claim if succeeds {
    every row, day in result.details.starts { columns.is_day_at(cells.column(3), row, day) }
  }

  // Each subscriber has the status from their own row.
  claim if succeeds {
    result.details.stays.size == cells.row_count and every row, stay in result.details.stays {
      if cells.column(5).cell(row) returns status {
        (Stay.unpack(stay).status is :left) == (status == "left")
      }
    }
  }

  (segment_names, segments) = columns.to_numbered(cells.column(1))
  (days, statuses) = (cells.column(4), cells.column(5))
  details = Details {
    segment_names,
    segments,
    values: columns.to_money(cells.column(2)),
    starts: columns.to_days(cells.column(3)),
    stays: List.filled_by(cells.row_count, row => packed_stay(days.cell(row), statuses.cell(row))),
  }

  for row, start in details.starts {
    stay = Stay.unpack(details.stays[row])
    if subscribers.is_current_in_future(calendar.date_of(start), stay, today) { fail Refused {} }
  }

  Rows { ids: columns.to_names(cells.column(0)), details }
}

fn packed_stay(days: Str, status: Str) -> u64 {
  // Nobody has left unless their row says so.
  claim if succeeds { (Stay.unpack(result).status is :left) == (status == "left") }

  Stay {
    days: subscribers.to_days(days) else fail Refused {},
    status: Status.from_name(status) else fail Refused {},
  }.packed()
}

fn Rows.extend(edit self, more: Rows) {
  // Joining pieces leaves each subscriber with their own starting day and stay.
  claim @details.starts == old @details.starts + more.details.starts
  claim @details.stays == old @details.stays + more.details.stays

  @ids.extend(more.ids)

  edit all = @details
  numbers = columns.merge(edit all.segment_names, more.details.segment_names)
  all.segments.extend(more.details.segments.map(segment => numbers[segment]))
  all.values.extend(more.details.values)
  all.starts.extend(more.details.starts)
  all.stays.extend(more.details.stays)
}

// Whether everyone has a stay, and nobody who is current has stayed until after tomorrow.
spec fn Details.are_possible_on(self, today: time.Date) -> Bool {
  @stays.size == @starts.size and every at, start in @starts {
    stay = Stay.unpack(@stays[at])
    calendar.unpacked(start) is some(date)
      and (stay.status is :left or date.day_number() + stay.days <= today.day_number() + 1)
  }
}

pub spec fn Details.stays_of(self, numbers: [u32]) -> [Stay] {
  numbers.map(number => Stay.unpack(@stays.get(number) else 0))
}

pub spec fn Details.is_in_segment(self, number: u32, name: Text) -> Bool {
  @segments.get(number) is some(segment)
    and segment < @segment_names.size
    and @segment_names.key_at(segment) == name
}

pub fn Details.subscriber(self, at: Size) -> Subscriber {
  Subscriber {
    segment: @segment_names.key_at(@segments[at]),
    value: @values[at],
    start: calendar.date_of(@starts[at]),
    stay: Stay.unpack(@stays[at]),
  }
}

// The subscribers, as `plain_subscribers.parse` gives them.
pub fn Roster.by_id(self) -> Map<Text, Subscriber> {
  var all = Map<Text, Subscriber>()
  for at in 0..@ids.names.count() { all[@ids.names.name(at)] = @details.subscriber(at) }
  all
}
