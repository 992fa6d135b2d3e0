// What the claims about notices mean. The proofs of `State.rules` rest on these.
import ../car { Passenger }
import ../notices {
  about_match, about_own_offer, about_request, is_id, meeting_prefix, plan_prefix,
}
import ../rows { MatchTimes }
import ../rules
import ../state { State }

pub spec fn scheduled(db: State, match_id: Str) -> MatchTimes? {
  game = db.matches.row(match_id) else return db.deleted_matches.row(match_id)
  MatchTimes { starts: game.starts, ends: game.ends }
}

// No notice has gone, none of a meeting place is new, and one about a child is only replaced if
// they had a seat to lose.
pub spec fn are_kept(after: State, before: State) -> Bool {
  every key: (Text, Text, Text) { is_kept(after, before, key) }
}

// The same, except that this household's notices of meeting places may have gone.
pub spec fn are_kept_but_meetings_of(after: State, before: State, household_id: Str) -> Bool {
  every key: (Text, Text, Text) {
    is_kept(after, before, key)
      or (key.0 == household_id
        and key.2.starts_with(meeting_prefix)
        and after.notices.row(key) is none)
  }
}

// The same, except that those about an offer that has ended may have gone.
pub spec fn are_kept_but_ended_offers(after: State, before: State) -> Bool {
  every key: (Text, Text, Text) {
    is_kept(after, before, key)
      or (rules.is_about_ended_offer(before, after, key)
        and (after.notices.row(key) is none or is_id(key.2)))
  }
}

// No family that has left a car still has the notice of where to meet it.
pub spec fn have_left_with_riders(after: State, before: State) -> Bool {
  every key: (Text, Text, Text) {
    if after.notices.row(key) is not none
        and key.2.strip_prefix(meeting_prefix) is some(driver_id)
        and before.drives_for(key.1, driver_id, key.0) {
      after.drives_for(key.1, driver_id, key.0)
    }
  }
}

pub spec fn is_kept(after: State, before: State, key: (Text, Text, Text)) -> Bool {
  if before.notices.row(key) is none {
    after.notices.row(key) is none or not key.2.starts_with(meeting_prefix)
  } else {
    after.notices.row(key) is not none
      and (identical(after.notices.row(key), before.notices.row(key))
        or key.2 == about_match
        or key.2 == about_own_offer
        or key.2 == about_request
        or key.2.starts_with(plan_prefix)
        or before.households.row(key.2) is not none
        or before.has_seat(key.1, key.2))
  }
}

// Every notice is as it was, but for some that could be about this car, which have gone.
pub spec fn has_only_dropped(after: State, before: State, match_id: Str, driver_id: Str) -> Bool {
  every key: (Text, Text, Text) {
    (household_id, _, topic) = key
    is_of_car = topic.strip_prefix(meeting_prefix) == driver_id
      or (is_id(topic)
        and before.children.row((household_id, topic)) is none
        and (topic == driver_id or household_id == driver_id))

    identical(after.notices.row(key), before.notices.row(key))
      or (after.notices.row(key) is none and key.1 == match_id and is_of_car)
  }
}

pub spec fn has_no_meeting_place(
  db: State,
  riders: [Passenger],
  match_id: Str,
  driver_id: Str,
) -> Bool {
  every key: (Text, Text, Text) {
    if key.1 == match_id
        and key.2.strip_prefix(meeting_prefix) == driver_id
        and (any it in riders { it.household_id == key.0 }) {
      db.notices.row(key) is none
    }
  }
}
