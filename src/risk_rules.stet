// Which of a subscriber's risks from one score counts:
//
// 1. One that's dated after their starting day is late, and is excluded.
// 2. The latest of the rest is kept. It's disputed if its date has a different risk too.
// 3. With --fresh, the one that's kept is dropped if it's too old, and any dispute goes with it.
//
// `risks.load` applies these in that order, and then refuses the file if a dispute is left.
import ./calendar { Day }
import ./latest { Dated }

pub inline fn is_late(day: Day, start: Day) -> Bool { day > start }

// A risk's sort key is in halves, so that a reading takes 12 bytes. `stamp` is twice its day, and
// one more if that day has another risk too. It's 0 where there's no reading.
pub data Reading { stamp: u32 = 0, high: u32 = 0, low: u32 = 0 }

pub fn Reading.new(day: Day, key: u64) -> Reading {
  Reading { stamp: 2 * day, high: u32(key >> 32), low: u32.wrap(key) }
}

pub fn Reading.day(self) -> u32 { @stamp / 2 }

pub fn Reading.key(self) -> u64 { (u64(@high) << 32) | u64(@low) }

pub fn Reading.is_disputed(self) -> Bool { @stamp % 2 == 1 }

pub spec fn Reading.value(self) -> Dated { Dated { day: @day(), key: @key() } }

// Keeps the later of the two. Returns whether they're in dispute, which won't matter if a newer
// reading follows.
pub inline fn Reading.update(edit self, given: Reading) -> Bool {
  claim @day() == max((old self).day(), given.day())
  claim @value() == (old self).value().or_newer(given.value())

  if given.day() > @day() {
    self = given
    return false
  }

  is_disputed = given.day() == @day() and given.key() != @key()
  if is_disputed { @stamp |= 1 }
  is_disputed
}

// Drops a risk that's too old. Returns whether there was one.
pub fn Reading.drop_if_before(edit self, earliest: Day) -> Bool {
  claim @value() == (old self).value().unless_before(earliest)
  claim result == ((old self).day() > 0 and @day() == 0)

  day = @day()
  if day < earliest { self = Reading {} }
  0 < day < earliest
}
