// The first screen: a family's week, with its clashes first.
import icons { Icon }
import time { Date }
import ../../share/wording
import ../../src/notices
import ../../src/week { Week }
import ./clash_card { ClashCard }
import ./layout { Shell }
import ./notice_list { NoticeList }
import ./ride_warnings { RideWarnings }
import ./week_days { Days }

view WeekScreen(day: Date? = none) at "/" in Shell {
  live found = await Server.week.of(day)
  live news = await Server.notices.mine()

  <title>"Your week"</title>
  if @found is some(shown) {
    <WeekHeader shown={shown}/>
    for game in shown.matches key game.fixture.id { <RideWarnings game={game}/> }
    for i, clash in shown.clashes key i { <ClashCard clash={clash}/> }
    <NoticeList listed={@news}/>
    <Days shown={shown}/>
    if shown.matches.is_empty() and shown.has_players {
      <p class="empty">"Your children have no matches this week."</p>
    } else if shown.matches.is_empty() {
      <div class="empty">
        <p>"Your week fills up once you've said which teams your children play in."</p>
        <a class="button primary" href="/household">"Add your children"</a>
      </div>
    }
  } else {
    <FirstSteps/>
  }
}

view WeekHeader(shown: Week) {
  live weeks_ahead = time.days_between(shown.today.monday(), shown.monday) / 7
  live sunday = shown.monday.plus_days(6) else shown.monday

  <header class="week-header">
    <hgroup>
      <h1>
        match @weeks_ahead {
          0 => "This week"
          1 => "Next week"
          -1 => "Last week"
          else => "Week {shown.monday.iso_week().1}"
        }
      </h1>
      <p>
        "{wording.day_and_month(shown.monday)} to {wording.day_and_month(@sunday)} {@sunday.year}"
      </p>
    </hgroup>
    <nav class="row" aria-label="Weeks">
      if @weeks_ahead != 0 { <a class="button ghost" href="/">"Today"</a> }
      if shown.monday.plus_days(-7) is some(earlier) {
        <a class="button icon" href="/?day={earlier}" aria-label="The week before">
          <Icon name={icons.chevron_left}/>
        </a>
      }
      if shown.monday.plus_days(7) is some(later) {
        <a class="button icon" href="/?day={later}" aria-label="The week after">
          <Icon name={icons.chevron_right}/>
        </a>
      }
    </nav>
  </header>
  <Verdict shown={shown}/>
}

view Verdict(shown: Week) {
  <div class="row verdict" role="status">
    if not shown.clashes.is_empty() {
      <span class="badge danger">{shown.clashes.size.with_noun("clash", "clashes")}</span>
    } else if not shown.matches.is_empty() {
      <span class="badge success">"No clashes"</span>
    }
    <span class="badge">
      {shown.matches.count(it => not it.fixture.is_canceled).with_noun("match", "matches")}
    </span>
    <span class="badge">
      {shown.drivers.with_noun("driver", "drivers")}
      if shown.days.any(day => day.details.drivers is not none) { " usually" }
    </span>
    if shown.clashes_next_week > 0 and shown.monday.plus_days(7) is some(later) {
      <a class="badge warning" href="/?day={later}">
        "{shown.clashes_next_week.with_noun("clash", "clashes")} the week after"
      </a>
    }
  </div>
}

view FirstSteps() {
  <h1>"Welcome to the club"</h1>
  <div class="columns">
    <div class="card stack">
      <h2 class="with-icon"><Icon name={icons.house}/>"Are you a parent?"</h2>
      <p>"List your children's teams and your drivers, and get one week for the whole family."</p>
      <div class="row"><a class="button primary" href="/household">"Set up your household"</a></div>
    </div>
    <div class="card stack">
      <h2 class="with-icon"><Icon name={icons.shirt}/>"Do you run a team?"</h2>
      <p>
        "Post its matches, and every family in it sees them at once. Staff appoint the coaches."
      </p>
      <div class="row"><a class="button" href="/teams">"Go to the teams"</a></div>
    </div>
  </div>
}
