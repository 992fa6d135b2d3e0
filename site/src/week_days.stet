// The week day by day: a strip of all seven, and then each day that has a match or is set.
import icons { Icon }
import time { Date }
import ../../share/wording
import ../../src/days { ShownDay }
import ../../src/week { Week, WeekMatch }
import ./away_day { AwayButton, AwayDialog }
import ./day_drivers { DriversButton }
import ./glance
import ./match_row { MatchRow }
import ./timeline { Timeline }
import ./transport_panel { TransportPanel }

pub view Days(shown: Week) {
  <ol class="week-strip" aria-label="The week at a glance">
    for day in shown.days { <StripDay shown={shown} day={day}/> }
  </ol>
  if shown.days.any(day => day.may_set) {
    <p class="muted strip-hint">
      "Is a driver or the whole family away, or do you have an extra driver? Press that day's car."
    </p>
  }
  for day in shown.days
      if day.details.drivers is not none or not matches_on(shown, day.date).is_empty() {
    <Day shown={shown} day={day}/>
  }
}

fn matches_on(shown: Week, date: Date) -> List<WeekMatch> {
  shown.matches.filter(game => game.fixture.details.date == date)
}

fn is_clashing(shown: Week, game: WeekMatch) -> Bool {
  shown.clashes.any(clash => clash.trips.any(trip => trip.fixture.id == game.fixture.id))
}

view StripDay(shown: Week, day: ShownDay) {
  live games = matches_on(shown, day.date).filter(game => not game.fixture.is_canceled)

  <li
    class.short={@games.any(game => is_clashing(shown, game))}
    aria-current={if day.date == shown.today { "date" }}
  >
    <p>"{wording.weekday(day.date).first_bytes(3)} " <b>{day.date.day}</b></p>
    <DriversButton day={day} usual={shown.drivers}/>
    for game in @games key game.fixture.id { <StripMatch game={game}/> }
  </li>
}

// A phone has no room for names, so there the icon shows that a child isn't playing.
view StripMatch(game: WeekMatch) {
  <span class="badge hue-{glance.hue(game)}" class.skipped={glance.is_skipped(game)}>
    <span class="starts">{wording.clock(game.fixture.details.starts)}</span>
    <span class="wide-only">" {glance.who(game)}"</span>
    if glance.not_playing(game) is some(names) {
      <span class="not-playing">
        <Icon name={icons.user_x}/>
        <span><s>{names}</s>" not playing"</span>
      </span>
    }
  </span>
}

view Day(shown: Week, day: ShownDay) {
  live games = matches_on(shown, day.date)
  live not_canceled = @games.filter(game => not game.fixture.is_canceled)
  var is_asking = false

  <article class="card day">
    <header>
      <h2>{wording.long_date(day.date)}</h2>
      if day.details.drivers is some(drivers) {
        <span class="badge primary">"{drivers.with_noun("driver", "drivers")} on this day"</span>
      }
      if day.may_set {
        <AwayButton class="small end" date={day.date} on.click={@is_asking = true}/>
      }
    </header>
    if @is_asking {
      <AwayDialog date={day.date} on.close={@is_asking = false}/>
    }

    // A day with a clash has been drawn already, at the top.
    if @not_canceled.size > 1 and not @not_canceled.any(game => is_clashing(shown, game)) {
      <Timeline games={@not_canceled} day={day.date}/>
    }
    for game in @games key game.fixture.id {
      <MatchRow game={game}>
        if is_clashing(shown, game) {
          <p class="transport">
            <span class="status danger">"Short of a driver. See the clash above."</span>
          </p>
        } else {
          <TransportPanel game={game} is_in_clash={false}/>
        }
      </MatchRow>
    }
  </article>
}
