// A hotel's clock or a traveler's, which may jump forward or back.
import time
import tzdata
import zone { LocalResult, LocalTime, OffsetSeconds, Zone }
import ./clock_time { ClockTime }

pub type WallClock = fixed(time.Offset) | zoned(name: Text, rules: Zone)

// What a clock shows, and how far ahead of UTC it is.
pub data Reading { shown: ClockTime, offset: OffsetSeconds }

// The moment that a traveler gets by converting the time with its offset.
pub fn Reading.moment(self) -> Moment { @shown.moment(@offset) }

// Reads an offset from UTC, such as +09:00, -0330 or Z.
pub fn parse_offset(text: Str) -> time.Offset? {
  claim every minutes: time.Offset {
    (result == minutes) == (zone.parse("%z", text)?.offset == minutes * 60)
  }

  seconds = try (try zone.parse("%z", text)).offset
  if seconds % 60 != 0 { return none }
  time.Offset.of(seconds / 60)
}

// Finds a zone by its IANA name, such as Europe/Paris.
pub fn in_zone(name: Str) -> WallClock? {
  // A name such as EST looks like a place's zone, but has no summer time.
  if not name.has('/') { return none }
  :zoned(name, try tzdata.load(name))
}

pub fn WallClock.offset_at(self, now: Moment) -> OffsetSeconds {
  match self {
    :fixed(minutes) => minutes * 60
    :zoned(_, rules) => rules.offset_at(now).seconds
  }
}

pub fn WallClock.reading_at(self, now: Moment) -> Reading {
  // The time and its offset name that very moment.
  claim result.offset == @offset_at(now)
  claim if result.shown.has_date() { result.moment() == now }

  offset = @offset_at(now)
  Reading { shown: ClockTime.at(now, offset), offset }
}

pub spec fn WallClock.shows(self, local: LocalTime, now: Moment) -> Bool {
  now.micros() + 1_000_000 * @offset_at(now) == ClockTime.of(local).micros()
}

// When the clock shows this time: once, twice or never.
pub fn WallClock.to_moment(self, local: LocalTime) -> LocalResult {
  match self {
    :fixed(minutes) => :unique(ClockTime.of(local).moment(minutes * 60))
    :zoned(_, rules) => rules.to_moment(local)
  }
}

fn WallClock.next_change(self, after: Moment) -> Moment? {
  match self {
    :fixed(_) => none
    :zoned(_, rules) => rules.next_change(after)
  }
}

// Whether the clock shows `target` or later at the moment `now`.
pub spec fn WallClock.is_at_or_past(self, target: ClockTime, now: Moment) -> Bool {
  now.micros() + 1_000_000 * @offset_at(now) >= target.micros()
}

// Whether it has done so by then, even if it has gone back since.
pub spec fn WallClock.has_reached(self, target: ClockTime, now: Moment) -> Bool {
  any earlier: Moment { earlier <= now and @is_at_or_past(target, earlier) }
}

// No OffsetSeconds is larger.
const max_offset = 611_999

// The clock's reading at the first moment when it shows `target` or later.
pub fn WallClock.first_reading(self, target: ClockTime) -> Reading {
  // A Moment's arithmetic stops 18,000 years from 1970. No deadline is even 12,000 years from it.
  proved require target.seconds().abs() <= 12_000 * 366 * 86_400
  claim terminates
  claim result.offset == @offset_at(result.moment())
  claim result.shown >= target
  claim every now: Moment { @has_reached(target, now) == (now >= result.moment()) }

  // Between two changes the clock runs evenly, so try each such stretch in turn.
  var start = target.moment(max_offset)
  loop {
    decreases target.moment(-max_offset).micros() - start.micros()
    invariant every earlier: Moment {
      if earlier < start { not @is_at_or_past(target, earlier) }
    }

    offset = @offset_at(start)
    reached = max(start, target.moment(offset))
    if @next_change(start) is some(change) and change <= reached {
      start = change
    } else {
      return Reading { shown: ClockTime.at(reached, offset), offset }
    }
  }
}
