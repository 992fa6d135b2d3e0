// What the claims about notices mean. The proofs of `State.rules` rest on these.
import ../rows { MatchTimes }
import ../rules
import ../state { State }
import ./topics { NoticeKey, topic_of }

// The times that a match now has, or last had if it has been deleted.
pub spec fn scheduled(db: State, match_id: Str) -> MatchTimes? {
  game = db.matches.row(match_id) else return db.deleted_matches.row(match_id)
  MatchTimes { starts: game.starts, ends: game.ends }
}

// It's about the ride or the plan of a child who is still in the household.
pub spec fn is_about_child(db: State, key: NoticeKey) -> Bool {
  (household_id, _, saved) = key
  db.children.row((household_id, Str(saved))) is not none
    or (topic_of(db, key) is :plan(child_id)
      and db.children.row((household_id, child_id)) is not none)
}

// Which notices a step of a mutation has to keep.
pub spec type Kept =
  | all
  | all_but_meeting_places(household_id: Str)
  | all_but_meeting_places_and_plans(household_id: Str)
  | all_but_ended_offers

pub spec fn keeps_notices(after: State, before: State, kept: Kept) -> Bool {
  every key: NoticeKey {
    ((household_id, _, _), topic) = (key, topic_of(before, key))
    has_gone = after.notices.row(key) is none
    is_kept(after, before, key) or match kept {
      :all => false
      :all_but_meeting_places(id) => has_gone and household_id == id and topic is :meeting_place(_)
      :all_but_meeting_places_and_plans(id) =>
        has_gone and household_id == id and topic is :meeting_place(_) | :plan(_)
      :all_but_ended_offers =>
        rules.is_about_ended_offer(before, after, key) and (has_gone or topic is :family(_))
    }
  }
}

// It hasn't gone, and isn't a new one of a meeting place. One of a ride is only replaced if the
// child had a seat to lose.
spec fn is_kept(after: State, before: State, key: NoticeKey) -> Bool {
  ((_, match_id, _), topic) = (key, topic_of(before, key))
  if before.notices.row(key) is none {
    return after.notices.row(key) is none or topic is not :meeting_place(_)
  }

  may_be_replaced = match topic {
    :the_match | :own_offer | :own_request | :plan(_) => true
    :ride(child_id) => before.has_seat(match_id, child_id)
    :family(other_id) => before.households.row(other_id) is not none
    :meeting_place(_) => false
  }

  after.notices.row(key) is not none
    and (may_be_replaced or identical(after.notices.row(key), before.notices.row(key)))
}

// No family that has left a car still has the notice of where to meet it.
pub spec fn leaves_no_stale_meeting_place(after: State, before: State) -> Bool {
  every key: NoticeKey {
    (household_id, match_id, _) = key
    if after.notices.row(key) is not none
        and topic_of(before, key) is :meeting_place(driver_id)
        and before.drives_for(match_id, driver_id, household_id) {
      after.drives_for(match_id, driver_id, household_id)
    }
  }
}
