// A household's matches as a feed, for the calendar on a parent's phone. A calendar app can't sign
// in, so each parent has a link with a secret code.
import error
import server/backend { Tx, User }
import server/http
import ../share/wording
import ./access { Parent }
import ./clashes { Clash, Outing }
import ./club_time
import ./icalendar { Event }
import ./period
import ./state { database, State }

const kept_for = 24h * 28
const ahead = 24h * 370

export query code(user: User, db: State) -> Text? { db.feeds.get(access.member(user).id) }

export mutation start(user: User, edit db: State, edit tx: Tx) {
  id = access.parent(db, user).id
  if not db.feeds.has(id) { db.feeds.insert(id, tx.new_id()) }
}

export mutation stop(user: User, edit db: State) { db.feeds.remove(access.member(user).id) }

pub fn serve(_: http.Anyone, request: http.Request, secret: Str) -> http.Response {
  now = Clock.now()
  text = database.read(request, db => calendar(db, error.found(access.subscriber(db, secret)), now))
  http.bytes(200, "text/calendar; charset=utf-8", text.into_bytes())
}

fn calendar(db: State, parent: Parent, now: Moment) -> Text {
  season = period.of(db, parent, now - kept_for, now + ahead)
  events = season.outings.map(outing => event_for(db, parent, outing, season.clashes))
  icalendar.write("Hockey: {parent.household(db).name}", events, now)
}

// Calendars are often shared, so this leaves out phone numbers and other families' children.
fn event_for(db: State, parent: Parent, outing: Outing, all_clashes: [Clash]) -> Event {
  Outing { match_id, game, players, offers_seats } = outing
  (leaves, is_back) = (club_time.local(game.leaves_at()), club_time.local(game.is_back_at()))
  var names = List<Text>()
  var lines: List<Text> = [
    "Leave {wording.clock(leaves.time)}, back {wording.clock(is_back.time)}.",
  ]
  for player in players {
    name = parent.child_name(db, player.child_id)
    if db.driver_of(match_id, player.child_id) is some(driver_id) {
      lines.push("{name} rides with the {db.household_name(driver_id)} family.")
    }

    if player.plan is some(made) {
      lines.push("{name} is marked “{made.label}”.")
      names.push("{name} ({made.label})")
    } else {
      names.push(name)
    }
  }

  if offers_seats { lines.push("You've offered seats.") }
  if not game.note.is_blank() { lines.push(game.note) }

  var summary = "{db.team_name(game.team_id)} against {game.opponent}"
  if not names.is_empty() { summary = "{wording.listed(names)}: {summary}" }
  if all_clashes.any(clash => outing.is_part_of(clash)) { summary = "Short of a driver! {summary}" }
  if game.is_canceled { summary = "Canceled: {summary}" }

  Event {
    id: "{match_id}-{parent.household_id}",
    starts: game.starts,
    ends: game.ends,
    summary,
    location: game.place,
    description: lines.join("\n"),
    is_canceled: game.is_canceled,
  }
}
