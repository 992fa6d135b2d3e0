// What the claims about notices mean. The proofs of `State.rules` rest on these.
import ../rows { MatchTimes }
import ../rules
import ../state { State }
import ./topics { NoticeKey, topic_of }

pub spec fn scheduled(db: State, match_id: Str) -> MatchTimes? {
  game = db.matches.row(match_id) else return db.deleted_matches.row(match_id)
  MatchTimes { starts: game.starts, ends: game.ends }
}

// No notice has gone, none of a meeting place is new, and one about a child is only replaced if
// they had a seat to lose.
pub spec fn are_kept(after: State, before: State) -> Bool {
  every key: NoticeKey { is_kept(after, before, key) }
}

// The same, except that this household's notices of meeting places may have gone.
pub spec fn are_kept_but_meetings_of(after: State, before: State, household_id: Str) -> Bool {
  every key: NoticeKey {
    is_kept(after, before, key)
      or (key.0 == household_id
        and topic_of(before, key) is :meeting_place(_)
        and after.notices.row(key) is none)
  }
}

// The same, except that those about an offer that has ended may have gone.
pub spec fn are_kept_but_ended_offers(after: State, before: State) -> Bool {
  every key: NoticeKey {
    is_kept(after, before, key)
      or (rules.is_about_ended_offer(before, after, key)
        and (after.notices.row(key) is none or topic_of(before, key) is :family(_)))
  }
}

// No family that has left a car still has the notice of where to meet it.
pub spec fn have_left_with_riders(after: State, before: State) -> Bool {
  every key: NoticeKey {
    (household_id, match_id, _) = key
    if after.notices.row(key) is not none
        and topic_of(before, key) is :meeting_place(driver_id)
        and before.drives_for(match_id, driver_id, household_id) {
      after.drives_for(match_id, driver_id, household_id)
    }
  }
}

pub spec fn is_kept(after: State, before: State, key: NoticeKey) -> Bool {
  ((_, match_id, _), topic) = (key, topic_of(before, key))
  if before.notices.row(key) is none {
    return after.notices.row(key) is none or topic is not :meeting_place(_)
  }

  may_be_replaced = match topic {
    :the_match | :own_offer | :own_request | :plan(_) => true
    :ride(child_id) => before.has_seat(match_id, child_id)
    :family(other_id) => before.households.row(other_id) is not none
    :meeting_place(_) => false
  }

  after.notices.row(key) is not none
    and (may_be_replaced or identical(after.notices.row(key), before.notices.row(key)))
}
