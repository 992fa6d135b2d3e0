// Tells a household what others have done to its plans. A notice replaces any earlier one on the
// same topic, and shows until it's dismissed or out of date, or its match has been over for 12
// hours.
import calls { Seen }
import time { Date }
import server/backend { Now, User }
import server/private_rows { Private }
import ../share/wording
import ./access { Parent }
import ./car { Car, Passenger }
import ./club_time
import ./roles { Role }
import ./rows { Child, Match, MatchTimes, Notice, Tie }
import ./rules
import ./state { State }

// A topic is one of these, the id of the household's own child, or that of another household.
pub const about_match = "match"
pub const about_own_offer = "offer"
pub const about_request = "request"
pub const meeting_prefix = "meeting "
pub const plan_prefix = "plan "

pub fn about_meeting(driver_id: Str) -> Text {
  claim every topic: Text {
    (topic.strip_prefix(meeting_prefix) == driver_id) == (topic == result)
  }

  "{meeting_prefix}{driver_id}"
}

pub fn about_plan(child_id: Str) -> Text {
  claim every topic: Text {
    (topic.strip_prefix(plan_prefix) == child_id) == (topic == result)
  }

  "{plan_prefix}{child_id}"
}

// Whether a topic is a child or another household.
pub fn is_id(topic: Str) -> Bool {
  topic != about_match
    and topic != about_own_offer
    and topic != about_request
    and not topic.starts_with(meeting_prefix)
    and not topic.starts_with(plan_prefix)
}

// `day` is the match's, for a link to its week.
pub data ShownNotice { match_id: Text, topic: Text, text: Text, day: Date }

// The day that a notice links to, and when it goes.
data Timing { day: Date, expires: Moment }

// How long a notice still shows after its match has ended.
const shown_after_match = 12h

// Newest first.
export query mine(user: User, now: Now, db: State) -> List<ShownNotice> {
  claim succeeds == (user.role >= Role.member.rank())

  // No notice shows once its match has been over for 12 hours, and each links to its match's day.
  claim if succeeds {
    every listed in result {
      if scheduled(db, listed.match_id) is some(times) {
        now < times.ends + 12h and listed.day == club_time.date_of(times.starts)
      }
    }
  }

  // Until then, a saved notice about one of the household's children is never hidden from it.
  claim if succeeds and db.parents.row(user.id) is some(household_id) {
    every key: (Text, Text, Text) {
      if key.0 == household_id
          and db.notices.row(key) is not none
          and db.children.row((household_id, key.2)) is not none
          and scheduled(db, key.1) is some(times)
          and now < times.ends + 12h {
        any listed in result { listed.match_id == key.1 and listed.topic == key.2 }
      }
    }
  }

  // Nor is the notice that one of their plans has ended.
  claim if succeeds and db.parents.row(user.id) is some(household_id) {
    every match_id: Text {
      every child_id: Text {
        if db.notices.row((household_id, match_id, about_plan(child_id))) is not none
            and db.children.row((household_id, child_id)) is not none
            and scheduled(db, match_id) is some(times)
            and now < times.ends + 12h {
          any listed in result {
            listed.match_id == match_id and listed.topic == about_plan(child_id)
          }
        }
      }
    }
  }

  parent = access.as_parent(db, access.member(user)) else return []
  current = parent.notices(db)
    .filter(((match_id, _, notice)) => now < timing(db, parent, match_id, notice).expires)
  newest_first(current)
    .filter_map(((match_id, topic, notice)) => shown(db, parent, match_id, topic, notice))
}

fn newest_first(listed: [(Text, Text, Notice)]) -> List<(Text, Text, Notice)> {
  claim is_permutation(result, listed)

  listed.sorted_by(((_, _, notice)) => notice.at).reversed()
}

// A notice that has been replaced since it was read stays. One whose match has only moved doesn't.
export mutation dismiss(user: User, edit db: State, seen: Seen<ShownNotice>) {
  // It removes no notice but the one that was seen.
  claim every key: (Text, Text, Text) {
    if (old db).notices.row(key) is not none and db.notices.row(key) is none {
      db.parents.row(user.id) == key.0
        and key.1 == seen.value.match_id
        and key.2 == seen.value.topic
    }
  }

  parent = access.parent(db, user)
  ShownNotice { match_id, topic, day, .. } = seen.value
  notice = parent.open(db.notices.get((parent.household_id, match_id, topic)) else return)
  current = shown(db, parent, match_id, topic, notice) else return
  seen.check_unchanged(ShownNotice { ..current, day })
  remove(edit db, parent, match_id, topic)
}

fn remove(edit db: State, parent: Parent, match_id: Str, topic: Str) {
  claim every key: (Text, Text, Text) {
    if key == (parent.household_id, match_id, topic) {
      db.notices.row(key) is none
    } else {
      identical(db.notices.row(key), (old db).notices.row(key))
        or (db.notices.row(key) is not none
          and (old db).notices.row(key) is not none
          and scheduled(db, key.1) is none)
    }
  }

  // If an earlier release deleted the match, the other notices may get their timing from this one.
  if db.times_of(match_id) is none {
    for (_, other_topic, other) in parent.notices(db).filter(((id, _, _)) => id == match_id) {
      invariant every key: (Text, Text, Text) {
        identical(db.notices.row(key), (old db).notices.row(key))
          or (db.notices.row(key) is not none
            and (old db).notices.row(key) is not none
            and key.1 == match_id)
      }

      Timing { day, expires } = timing(db, parent, match_id, other)
      tell(edit db, parent.household_id, match_id, other_topic, Notice { ..other, day, expires })
    }
  }

  db.notices.remove((parent.household_id, match_id, topic))
}

fn timing(db: State, parent: Parent, match_id: Str, notice: Notice) -> Timing {
  if db.times_of(match_id) is some(times) { return Timing(times) }

  // An earlier release deleted the match. The news that it was canceled has its last times.
  news = db.notices.get((parent.household_id, match_id, about_match)).map(it => parent.open(it))
  latest = if news is some(it) and it.at >= notice.at { it } else { notice }
  Timing { day: latest.day, expires: latest.expires }
}

fn Timing.new(times: MatchTimes) -> Timing {
  Timing { day: club_time.date_of(times.starts), expires: times.ends + shown_after_match }
}

// It's none if it's about a child who has since been removed.
fn shown(db: State, parent: Parent, match_id: Str, topic: Str, notice: Notice) -> ShownNotice? {
  var text = notice.text
  if notice.follows_name {
    child = try child_in(db, parent, topic)
    text = "{parent.open(child.name)} {text}"
  }

  ShownNotice { match_id, topic, text, day: timing(db, parent, match_id, notice).day }
}

// The child whose ride or plan a topic is about.
fn child_in(db: State, parent: Parent, topic: Str) -> Child? {
  claim every id: Text {
    if db.children.row((parent.household_id, id)) is not none
        and (topic == id or topic == about_plan(id)) {
      result is not none
    }
  }

  db.children.get((parent.household_id, topic))
    else db.children.get((parent.household_id, try topic.strip_prefix(plan_prefix)))
}

spec fn scheduled(db: State, match_id: Str) -> MatchTimes? {
  game = db.matches.row(match_id) else return db.deleted_matches.row(match_id)
  MatchTimes { starts: game.starts, ends: game.ends }
}

// ## Writing them

pub fn about(
  game: Match,
  now: Moment,
  text: Text,
  follows_name: Bool = false,
  tie: Tie = :no_offer,
) -> Notice {
  Timing { day, expires } = Timing(game.times())
  Notice { text, follows_name, at: now, day, expires, tie }
}

pub fn new_meeting_place(
  db: State,
  match_id: Str,
  driver_id: Str,
  place: Str,
  now: Moment,
) -> Notice {
  (game, family) = (db.saved_match(match_id), db.household_name(driver_id))
  text = if place.is_blank() {
    "The {family} family now gives no meeting place for {title(db, game)}."
  } else {
    "The {family} family has changed where to meet for {title(db, game)}: {place}"
  }

  about(game, now, text)
}

pub fn tell(edit db: State, household_id: Str, match_id: Str, topic: Str, notice: Notice) {
  db.notices.put((household_id, match_id, topic), Private(household_id, notice))
}

// These two check that an id can't pass for another topic, so that a car takes only its own notices
// along when it goes.
pub fn tell_of_family(
  edit db: State,
  household_id: Str,
  match_id: Str,
  other_id: Str,
  notice: Notice,
) {
  require is_id(other_id)

  tell(edit db, household_id, match_id, other_id, notice)
}

pub fn tell_of_ride(edit db: State, passenger: Passenger, match_id: Str, notice: Notice) {
  require is_id(passenger.child_id)
    and db.children.has((passenger.household_id, passenger.child_id))

  tell(edit db, passenger.household_id, match_id, passenger.child_id, notice)
}

// Tells each household that has a child in the match, or drives to it.
pub fn tell_team(edit db: State, match_id: Str, team_id: Str, notice: Notice) {
  claim are_kept(db, old db)

  playing = db.children.all_with_key(it => it.team, team_id).keys().map(key => key.0)
  driving = db.cars.keys_in(:under(match_id)).map(key => key.1)
  for household_id in playing + driving {
    tell(edit db, household_id, match_id, about_match, notice)
  }
}

// Removes the notices that an offer was made, and those of its seats and its meeting place.
pub fn drop_for_car(edit db: State, match_id: Str, driver_id: Str, ended: Car) {
  claim has_only_dropped(db, old db, match_id, driver_id)
  claim has_no_meeting_place(db, ended.passengers, match_id, driver_id)

  for key in db.notices.all_with_key(it => it.car, (match_id, driver_id)).keys() {
    invariant has_only_dropped(db, old db, match_id, driver_id)

    if db.children.has((key.0, key.2)) { panic("a child's id is no household's") }
    db.notices.remove(key)
  }

  for done, passenger in ended.passengers {
    invariant has_only_dropped(db, old db, match_id, driver_id)
    invariant has_no_meeting_place(db, ended.passengers[..done], match_id, driver_id)

    db.notices.remove((passenger.household_id, match_id, about_meeting(driver_id)))
  }
}

pub fn title(db: State, game: Match) -> Text {
  wording.match_title(db.team_name(game.team_id), game.opponent, club_time.date_of(game.starts))
}

// Earliest first.
pub fn titles(db: State, games: [Match]) -> Text {
  wording.listed(games.sorted_by(game => game.starts).map(game => title(db, game)))
}

// ## For the proofs of `State.rules`

// No notice has gone, none of a meeting place is new, and one about a child is only replaced if
// they had a seat to lose.
pub spec fn are_kept(after: State, before: State) -> Bool {
  every key: (Text, Text, Text) { is_kept(after, before, key) }
}

// The same, except that this household's notices of meeting places may have gone.
pub spec fn are_kept_but_meetings_of(after: State, before: State, household_id: Str) -> Bool {
  every key: (Text, Text, Text) {
    is_kept(after, before, key)
      or (key.0 == household_id
        and key.2.starts_with(meeting_prefix)
        and after.notices.row(key) is none)
  }
}

// The same, except that those about an offer that has ended may have gone.
pub spec fn are_kept_but_ended_offers(after: State, before: State) -> Bool {
  every key: (Text, Text, Text) {
    is_kept(after, before, key)
      or (rules.is_about_ended_offer(before, after, key)
        and (after.notices.row(key) is none or is_id(key.2)))
  }
}

// No family that has left a car still has the notice of where to meet it.
pub spec fn have_left_with_riders(after: State, before: State) -> Bool {
  every key: (Text, Text, Text) {
    if after.notices.row(key) is not none
        and key.2.strip_prefix(meeting_prefix) is some(driver_id)
        and before.drives_for(key.1, driver_id, key.0) {
      after.drives_for(key.1, driver_id, key.0)
    }
  }
}

pub spec fn is_kept(after: State, before: State, key: (Text, Text, Text)) -> Bool {
  if before.notices.row(key) is none {
    after.notices.row(key) is none or not key.2.starts_with(meeting_prefix)
  } else {
    after.notices.row(key) is not none
      and (identical(after.notices.row(key), before.notices.row(key))
        or key.2 == about_match
        or key.2 == about_own_offer
        or key.2 == about_request
        or key.2.starts_with(plan_prefix)
        or before.households.row(key.2) is not none
        or before.has_seat(key.1, key.2))
  }
}

// Every notice is as it was, but for some that could be about this car, which have gone.
spec fn has_only_dropped(after: State, before: State, match_id: Str, driver_id: Str) -> Bool {
  every key: (Text, Text, Text) {
    (household_id, _, topic) = key
    is_of_car = topic.strip_prefix(meeting_prefix) == driver_id
      or (is_id(topic)
        and before.children.row((household_id, topic)) is none
        and (topic == driver_id or household_id == driver_id))

    identical(after.notices.row(key), before.notices.row(key))
      or (after.notices.row(key) is none and key.1 == match_id and is_of_car)
  }
}

spec fn has_no_meeting_place(
  db: State,
  riders: [Passenger],
  match_id: Str,
  driver_id: Str,
) -> Bool {
  every key: (Text, Text, Text) {
    if key.1 == match_id
        and key.2.strip_prefix(meeting_prefix) == driver_id
        and (any it in riders { it.household_id == key.0 }) {
      db.notices.row(key) is none
    }
  }
}
