// What the studio's clock shows, including on the days when the clocks change.
import time { Date }
import tzdata
import zone { Zone }
import ../share/times { Minute, Span, WallTime, minutes_in_day }

fn load(name: Text?) -> Zone {
  tzdata.load(name else "UTC") else panic("only known zones are saved")
}

// When the clocks go back, this waits for them to catch up. Otherwise a rehearsal that had begun
// would be upcoming again, and its calls could be changed.
pub fn reading(zone_name: Text?, at: Moment) -> WallTime {
  studio = load(zone_name)
  var local = studio.to_local(at)
  if studio.to_moment(local) is :ambiguous(first, second) and at >= second {
    change = studio.next_change(first) else panic("a time only comes twice if the clocks change")
    local = studio.to_local(change - 1ms)
  }

  WallTime { day: local.date, minute: times.minute_of(local.time) }
}

// Returns the parts of a day that never happen, since the clocks jump forward over them.
pub fn skipped_on(zone_name: Text?, day: Date) -> List<Span> {
  studio = load(zone_name)
  midnight = day.start_of_day()

  // That's midnight in UTC, and every zone is within a day of it.
  var skipped = List<Span>(), at = midnight - 24h
  while studio.next_change(at) is some(change) and change < midnight + 48h {
    minute = (change - midnight).ms() / 60_000
    from = minute + studio.offset_at(at).seconds / 60
    to = minute + studio.offset_at(change).seconds / 60
    if times.span_between(max(from, 0), min(to, minutes_in_day)) is some(span) {
      skipped.push(span)
    }

    at = change
  }

  skipped
}

// Gives "Tuesday, March 9, 2027 at 18:00". The midnight that ends a day is 24:00.
pub fn day_and_time(day: Date, minute: Minute) -> Text {
  "{day_in_full(day)} at {clock_digits(minute)}"
}

pub fn day_in_full(day: Date) -> Text { zone.format("%A, %B %-d, %Y", day.start_of_day()) }

// Gives "Tuesday, March 9", with its year unless that's today's.
pub fn day_seen_from(today: Date, day: Date) -> Text {
  if day.year == today.year {
    zone.format("%A, %B %-d", day.start_of_day())
  } else {
    day_in_full(day)
  }
}

pub fn clock_digits(minute: Minute) -> Text {
  "{(minute / 60).zero_pad(2)}:{(minute % 60).zero_pad(2)}"
}
