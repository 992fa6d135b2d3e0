// One clash: when drivers are short, and the trips that compete for them.
import icons { Icon }
import ../../share/wording
import ../../src/week { WeekClash }
import ./match_row { MatchRow }
import ./timeline { Timeline }
import ./transport_panel { TransportPanel }

pub view ClashCard(clash: WeekClash) {
  live places = Set.of(clash.trips.map(trip => trip.fixture.details.place.trim().lower_ascii()))

  <article class="card clash">
    <header>
      <Icon name={icons.triangle_alert}/>
      <div>
        <h2>{when(clash)}</h2>
        <p>
          "You need {clash.needed.with_noun("driver", "drivers")} and have {clash.available}."
          if clash.trips.size > 1 and @places.size == 1 {
            " These are at the same place, so one car may do."
          }
        </p>
      </div>
    </header>
    <Timeline games={clash.trips} day={clash.from.date} clash={clash}/>
    for trip in clash.trips key trip.fixture.id {
      <MatchRow game={trip}><TransportPanel game={trip} is_in_clash={true}/></MatchRow>
    }
  </article>
}

fn when(clash: WeekClash) -> Text {
  (from, until) = (clash.from, clash.until)
  day = wording.long_date(from.date)
  if from.date == until.date { return "{day}, {wording.hours(from.time, until.time)}" }

  is_overnight = from.date.plus_days(1) == until.date
  last_day = if is_overnight {
    "{wording.weekday(until.date)}"
  } else {
    "{wording.long_date(until.date)},"
  }

  "{day}, {wording.clock(from.time)} to {last_day} {wording.clock(until.time)}"
}
