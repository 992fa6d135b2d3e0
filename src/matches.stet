// A team's matches, which its coaches post, change and cancel.
import calls { Edit, Seen }
import time { Date, TimeOfDay }
import zone { LocalTime }
import server/backend { Now, Tx, User }
import ../share/wording
import ./access
import ./carpool
import ./club_time
import ./notices/specs { keeps_notices }
import ./notices/telling
import ./plans
import ./rows { Match, Name, Note, Phase, Place, Side, TravelMinutes }
import ./state { State }

// What a coach fills in.
pub data Details {
  opponent: Name,
  side: Side = :away,
  place: Place,
  date: Date,
  starts: TimeOfDay,
  ends: TimeOfDay,
  travel_minutes: TravelMinutes,
  note: Note = "",
}

// A match as the page shows it. Someone who acts on one passes this back, so that they're stopped
// if it has changed since they saw it.
pub data Fixture {
  key id: Text,
  team_id: Text,
  team_name: Text,
  details: Details,
  leaves: LocalTime,
  is_back: LocalTime,
  is_canceled: Bool,
}

pub data ScheduleRow { fixture: Fixture, phase: Phase }

// Further ahead than this, a date is likely to be a slip of the year.
const max_notice = 24h * 366

fn Details.new(game: Match) -> Details {
  start = club_time.local(game.starts)
  Details {
    opponent: game.opponent,
    side: game.side,
    place: game.place,
    date: start.date,
    starts: start.time,
    ends: club_time.local(game.ends).time,
    travel_minutes: game.travel_minutes,
    note: game.note,
  }
}

pub fn fixture_of(db: State, id: Str, game: Match) -> Fixture {
  claim result.id == id

  Fixture {
    id,
    team_id: game.team_id,
    team_name: db.team_name(game.team_id),
    details: Details(game),
    leaves: club_time.local(game.leaves_at()),
    is_back: club_time.local(game.is_back_at()),
    is_canceled: game.is_canceled,
  }
}

// How a notice or a refusal names a match.
pub fn title(db: State, game: Match) -> Text {
  wording.match_title(db.team_name(game.team_id), game.opponent, club_time.date_of(game.starts))
}

// Earliest first.
pub fn titles(db: State, games: [Match]) -> Text {
  wording.listed(games.sorted_by(game => game.starts).map(game => title(db, game)))
}

pub fn next_of(db: State, team_id: Str, now: Moment) -> Fixture? {
  coming = db.matches_between(team_id, now, now + max_notice)
  (id, game) = try coming.first_where(((_, it)) => not it.is_canceled)
  fixture_of(db, id, game)
}

// All of a team's matches, earliest first.
export query schedule(user: User, now: Now, db: State, team_id: Text) -> List<ScheduleRow> {
  access.matches_of(db, access.member(user), team_id)
    .map(((id, game)) => ScheduleRow { fixture: fixture_of(db, id, game), phase: game.phase(now) })
}

export mutation post(
  user: User,
  edit db: State,
  edit tx: Tx,
  team_id: Text,
  details: Details,
) -> Text {
  access.check_coaches(db, access.member(user), team_id)
  (id, game) = (tx.new_id(), planned(team_id, details, tx.now))
  check_team_is_free(db, id, game)
  db.matches.insert(id, game)
  id
}

export mutation change(
  user: User,
  edit db: State,
  edit tx: Tx,
  id: Text,
  details: Edit<Details>,
) -> Details {
  // It ends exactly the plans that a new day or a new place has made out of date.
  claim if succeeds {
    (old db).matches.row(id) is some(was)
      and db.matches.row(id) is some(game)
      and plans.has_ended_outdated(db, old db, id, was, game)
  }

  // Each ride or plan that it ends leaves a notice, and only those about an ended offer go.
  claim carpool.has_only_ended_rides_to(db, old db, id, :moved, old tx.now)
  claim plans.has_told_of_ended_plans(db, old db)
  claim keeps_notices(db, old db, :all_but_ended_offers)

  saved = access.match_to_change(db, access.member(user), id, tx.now)
  if saved.is_canceled {
    fail calls.invalid("That match is canceled. Put it back on first.")
  }

  game = planned(saved.team_id, details.over(Details(saved)), tx.now)
  check_team_is_free(db, id, game)
  announce_change(edit db, id, saved, game, tx.now)
  plans.end_outdated(edit db, id, saved, game, tx.now)
  prove keeps_notices(db, old db, :all)
  if club_time.date_of(game.starts) != club_time.date_of(saved.starts) {
    carpool.end_rides_to(edit db, id, :moved, tx.now)
  }

  db.matches.put(id, game)
  Details(game)
}

export mutation set_canceled(
  user: User,
  edit db: State,
  edit tx: Tx,
  seen: Seen<Fixture>,
  is_canceled: Bool,
) {
  claim identical(db.plans, old db.plans)

  id = seen.value.id
  saved = access.match_to_change(db, access.member(user), id, tx.now)
  seen.check_unchanged(fixture_of(db, id, saved))
  if is_canceled == saved.is_canceled { return }
  if not is_canceled { check_team_is_free(db, id, saved) }

  news = if is_canceled {
    "has been canceled"
  } else {
    "is back on. It's on {when_and_where(saved)}"
  }

  notice = telling.about(saved, tx.now, "{title(db, saved)} {news}.")
  telling.tell_team(edit db, id, saved.team_id, notice)
  if is_canceled { carpool.end_rides_to(edit db, id, :canceled, tx.now) }
  db.matches.put(id, Match { ..saved, is_canceled })
}

// For a match that was posted by mistake. It has to be canceled first, so that families are told.
export mutation delete(user: User, edit db: State, edit tx: Tx, id: Text) {
  saved = access.match_to_change(db, access.member(user), id, tx.now)
  if not saved.is_canceled { fail calls.invalid("Only a canceled match can be deleted.") }
  plans.drop_for_match(edit db, id)
  db.matches.remove(id)
  db.deleted_matches.put(id, saved.times())
}

// Only a change that affects the trip is worth a notice.
fn announce_change(edit db: State, id: Str, was: Match, game: Match, now: Moment) {
  if (game.starts, game.ends, game.travel_minutes) == (was.starts, was.ends, was.travel_minutes)
      and game.place == was.place {
    return
  }

  text = "{title(db, was)} has changed. It's now on {when_and_where(game)}."
  telling.tell_team(edit db, id, game.team_id, telling.about(game, now, text))
}

// A notice about a match that's on gives all of this, since it may replace one that wasn't read.
fn when_and_where(game: Match) -> Text {
  Details { date, starts, ends, place, travel_minutes, .. } = Details(game)
  when = "{wording.long_date(date)}, {wording.hours(starts, ends)}"
  "{when}, at {place}, {travel_minutes.with_noun("minute", "minutes")} away"
}

fn planned(team_id: Str, details: Details, now: Moment) -> Match {
  Details { opponent, side, place, date, travel_minutes, note, .. } = details
  starts = club_time.moment(date, details.starts) else fail skipped_time("starts")
  ends = club_time.moment(date, details.ends) else fail skipped_time("ends")
  if ends <= starts {
    fail calls.invalid("A match has to end after it starts.", field: "ends")
  }

  if ends <= now {
    fail calls.invalid("That time has already passed.", field: "date")
  }

  if starts > now + max_notice {
    fail calls.invalid("That's more than a year from now.", field: "date")
  }

  Match { team_id, opponent, side, place, starts, ends, travel_minutes, note }
}

fn skipped_time(field: Str) -> calls.CallError {
  calls.invalid("The clocks skip that time, as summer time begins.", field: field)
}

// If two coaches both posted a match, every family in the team would get a false clash.
fn check_team_is_free(db: State, id: Str, game: Match) {
  earliest = game.starts - rows.longest_match
  for (other_id, other) in db.matches_between(game.team_id, earliest, game.ends) {
    if other_id != id and not other.is_canceled and game.starts < other.ends {
      fail calls.invalid("The team already plays {other.opponent} at that time.")
    }
  }
}
