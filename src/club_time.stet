// The club's clock. Instants are saved, and people read and write Dutch dates and times.
import time { Date, TimeOfDay }
import tzdata
import zone { LocalTime }

const dutch_zone = tzdata.load("Europe/Amsterdam") else panic("tzdata has every zone")

pub fn local(at: Moment) -> LocalTime { dutch_zone.to_local(at) }
pub fn date_of(at: Moment) -> Date { local(at).date }
pub fn start_of(date: Date) -> Moment { dutch_zone.start_of_day(date) }

// How long the date is sure to stay as it is: until midnight, or until the clocks change before
// that.
pub fn same_date_until(at: Moment) -> Moment {
  require time.min_millis <= at.ms() <= time.max_millis - 86_400_000
  claim at < result
  claim every later: Moment {
    if at <= later < result { date_of(later) == date_of(at) }
  }

  offset = 1s * dutch_zone.offset_at(at).seconds
  midnight = (at + offset).round_down(24h) + 24h - offset
  min(midnight, dutch_zone.next_change(at) else midnight)
}

// `from`, and each time between that and `until` at which the date may change.
pub fn date_starts(from: Moment, until: Moment) -> List<Moment> {
  claim result.has(from)
  claim every start in result { start == from or from < start < until }
  claim every at: Moment {
    if from <= at < until {
      any start in result { is_one_date(start, at) }
    }
  }

  var starts: List<Moment> = [from], next = same_date_until(from)
  while next < until {
    invariant from < next and starts.has(from)
    invariant every start in starts { start == from or from < start < until }
    invariant every at: Moment {
      if from <= at < next {
        any start in starts { is_one_date(start, at) }
      }
    }

    starts.push(next)
    next = same_date_until(next)
  }

  starts
}

pub spec fn is_one_date(first: Moment, last: Moment) -> Bool {
  first <= last and every at: Moment {
    if first <= at <= last { date_of(at) == date_of(first) }
  }
}

// The instant at which clocks show this time, to the minute. It's none in the hour that they skip
// each March, and the earlier of the two in the hour that they repeat each October.
pub fn moment(date: Date, shown: TimeOfDay) -> Moment? {
  match dutch_zone.to_moment(LocalTime { date, time: TimeOfDay { ..shown, second: 0, ms: 0 } }) {
    :unique(at) | :ambiguous(at, _) => at
    :skipped(_, _) => none
  }
}
