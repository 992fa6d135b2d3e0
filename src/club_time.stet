// The club's clock. Instants are saved, and people read and write Dutch dates and times.
import time { Date, TimeOfDay }
import tzdata
import zone { LocalTime }

const dutch_zone = tzdata.load("Europe/Amsterdam") else panic("tzdata has every zone")

pub fn local(at: Moment) -> LocalTime { dutch_zone.to_local(at) }
pub fn date_of(at: Moment) -> Date { local(at).date }
pub fn start_of(date: Date) -> Moment { dutch_zone.start_of_day(date) }

// The instant at which clocks show this time, to the minute. It's none in the hour that they skip
// each March, and the earlier of the two in the hour that they repeat each October.
pub fn moment(date: Date, shown: TimeOfDay) -> Moment? {
  match dutch_zone.to_moment(LocalTime { date, time: TimeOfDay { ..shown, second: 0, ms: 0 } }) {
    :unique(at) | :ambiguous(at, _) => at
    :skipped(_, _) => none
  }
}
