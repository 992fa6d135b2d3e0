// Tells a household what others have done to its plans. A notice replaces any earlier one on the
// same topic, and shows until it's dismissed or out of date, or its match has been over for 12
// hours.
import calls { Seen }
import time { Date }
import server/backend { Now, User }
import ./access { Parent }
import ./club_time
import ./notices/endings
import ./notices/specs { scheduled }
import ./roles { Role }
import ./rows { Child, Notice }
import ./state { State }

// A topic is one of these, the id of the household's own child, or that of another household.
pub const about_match = "match"
pub const about_own_offer = "offer"
pub const about_request = "request"
pub const meeting_prefix = "meeting "
pub const plan_prefix = "plan "

pub fn about_meeting(driver_id: Str) -> Text {
  claim every topic: Text {
    (topic.strip_prefix(meeting_prefix) == driver_id) == (topic == result)
  }

  "{meeting_prefix}{driver_id}"
}

pub fn about_plan(child_id: Str) -> Text {
  claim every topic: Text {
    (topic.strip_prefix(plan_prefix) == child_id) == (topic == result)
  }

  "{plan_prefix}{child_id}"
}

// Whether a topic is a child or another household.
pub fn is_id(topic: Str) -> Bool {
  topic != about_match
    and topic != about_own_offer
    and topic != about_request
    and not topic.starts_with(meeting_prefix)
    and not topic.starts_with(plan_prefix)
}

// `day` is the match's, for a link to its week.
pub data ShownNotice { match_id: Text, topic: Text, text: Text, day: Date }

// Newest first.
export query mine(user: User, now: Now, db: State) -> List<ShownNotice> {
  claim succeeds == (user.role >= Role.member.rank())

  // No notice shows once its match has been over for 12 hours, and each links to its match's day.
  claim if succeeds {
    every listed in result {
      if scheduled(db, listed.match_id) is some(times) {
        now < times.ends + 12h and listed.day == club_time.date_of(times.starts)
      }
    }
  }

  // Until then, a saved notice about one of the household's children is never hidden from it.
  claim if succeeds and db.parents.row(user.id) is some(household_id) {
    every key: (Text, Text, Text) {
      if key.0 == household_id
          and db.notices.row(key) is not none
          and db.children.row((household_id, key.2)) is not none
          and scheduled(db, key.1) is some(times)
          and now < times.ends + 12h {
        any listed in result { listed.match_id == key.1 and listed.topic == key.2 }
      }
    }
  }

  // Nor is the notice that one of their plans has ended.
  claim if succeeds and db.parents.row(user.id) is some(household_id) {
    every match_id: Text {
      every child_id: Text {
        if db.notices.row((household_id, match_id, about_plan(child_id))) is not none
            and db.children.row((household_id, child_id)) is not none
            and scheduled(db, match_id) is some(times)
            and now < times.ends + 12h {
          any listed in result {
            listed.match_id == match_id and listed.topic == about_plan(child_id)
          }
        }
      }
    }
  }

  parent = access.as_parent(db, access.member(user)) else return []
  current = parent.notices(db)
    .filter(((match_id, _, notice)) => now < endings.timing(db, parent, match_id, notice).expires)
  newest_first(current)
    .filter_map(((match_id, topic, notice)) => shown(db, parent, match_id, topic, notice))
}

fn newest_first(listed: [(Text, Text, Notice)]) -> List<(Text, Text, Notice)> {
  claim is_permutation(result, listed)

  listed.sorted_by(((_, _, notice)) => notice.at).reversed()
}

// A notice that has been replaced since it was read stays. One whose match has only moved doesn't.
export mutation dismiss(user: User, edit db: State, seen: Seen<ShownNotice>) {
  // It removes no notice but the one that was seen.
  claim every key: (Text, Text, Text) {
    if (old db).notices.row(key) is not none and db.notices.row(key) is none {
      db.parents.row(user.id) == key.0
        and key.1 == seen.value.match_id
        and key.2 == seen.value.topic
    }
  }

  parent = access.parent(db, user)
  ShownNotice { match_id, topic, day, .. } = seen.value
  notice = parent.open(db.notices.get((parent.household_id, match_id, topic)) else return)
  current = shown(db, parent, match_id, topic, notice) else return
  seen.check_unchanged(ShownNotice { ..current, day })
  endings.remove(edit db, parent, match_id, topic)
}

// It's none if it's about a child who has since been removed.
fn shown(db: State, parent: Parent, match_id: Str, topic: Str, notice: Notice) -> ShownNotice? {
  var text = notice.text
  if notice.follows_name {
    child = try child_in(db, parent, topic)
    text = "{parent.open(child.name)} {text}"
  }

  ShownNotice { match_id, topic, text, day: endings.timing(db, parent, match_id, notice).day }
}

// The child whose ride or plan a topic is about.
fn child_in(db: State, parent: Parent, topic: Str) -> Child? {
  claim every id: Text {
    if db.children.row((parent.household_id, id)) is not none
        and (topic == id or topic == about_plan(id)) {
      result is not none
    }
  }

  db.children.get((parent.household_id, topic))
    else db.children.get((parent.household_id, try topic.strip_prefix(plan_prefix)))
}
