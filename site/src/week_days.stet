// The week day by day: a strip of all seven, and then each day that has a match.
import time { Date }
import ../../share/wording
import ../../src/week { Week, WeekMatch }
import ./match_row { MatchRow }
import ./timeline { Timeline }
import ./transport_panel { TransportPanel }

pub view Days(shown: Week) {
  live dates = shown.monday.through(shown.monday.plus_days(6) else shown.monday)

  <ol class="week-strip" aria-label="The week at a glance">
    for date in @dates key date { <StripDay shown={shown} date={date}/> }
  </ol>
  for date in @dates if not matches_on(shown, date).is_empty() key date {
    <Day shown={shown} date={date}/>
  }
}

fn matches_on(shown: Week, date: Date) -> List<WeekMatch> {
  shown.matches.filter(game => game.fixture.details.date == date)
}

fn is_clashing(shown: Week, game: WeekMatch) -> Bool {
  shown.clashes.any(clash => clash.trips.any(trip => trip.fixture.id == game.fixture.id))
}

view StripDay(shown: Week, date: Date) {
  live games = matches_on(shown, date).filter(game => not game.fixture.is_canceled)

  <li
    class.short={@games.any(game => is_clashing(shown, game))}
    aria-current={if date == shown.today { "date" }}
  >
    <p>"{wording.weekday(date).first_bytes(3)} " <b>{date.day}</b></p>
    for game in @games key game.fixture.id {
      <span class="badge hue-{match_row.hue(game)}">
        {wording.clock(game.fixture.details.starts)}
        <span class="wide-only">" {match_row.who(game)}"</span>
      </span>
    }
  </li>
}

view Day(shown: Week, date: Date) {
  live games = matches_on(shown, date)
  live played = @games.filter(game => not game.fixture.is_canceled)

  <article class="card day">
    <header><h2>{wording.long_date(date)}</h2></header>

    // A day with a clash has been drawn already, at the top.
    if @played.size > 1 and not @played.any(game => is_clashing(shown, game)) {
      <Timeline games={@played} day={date}/>
    }
    for game in @games key game.fixture.id {
      <MatchRow game={game}>
        if is_clashing(shown, game) {
          <p class="transport">
            <span class="status danger">"Short of a driver. See the clash above."</span>
          </p>
        } else {
          <TransportPanel game={game} is_in_clash={false}/>
        }
      </MatchRow>
    }
  </article>
}
