// Lists what others have done to a household's plans, until a parent dismisses it. The rest is in
// notices/: what a notice is about in topics.stet, how it's written in telling.stet, and what ends
// it in endings.stet.
import calls { Seen }
import time { Date }
import server/backend { Now, User }
import ./access { Parent }
import ./club_time
import ./notices/endings
import ./notices/specs { is_about_child, scheduled }
import ./notices/topics { NoticeKey, SavedTopic, child_of }
import ./roles { Role }
import ./rows { Notice }
import ./state { State }

// `day` is the match's, for a link to its week.
pub data ShownNotice { match_id: Text, topic: Text, text: Text, day: Date }

// Newest first.
export query mine(user: User, now: Now, db: State) -> List<ShownNotice> {
  claim succeeds == (user.role >= Role.member.rank())

  // No notice shows once its match has been over for 12 hours, and each links to its match's day.
  claim if succeeds {
    every listed in result {
      if scheduled(db, listed.match_id) is some(times) {
        now < times.ends + 12h and listed.day == club_time.date_of(times.starts)
      }
    }
  }

  // Until then, a saved notice of a child's lost ride or ended plan is never hidden.
  claim if succeeds and db.parents.row(user.id) is some(household_id) {
    every key: NoticeKey {
      (whose, match_id, _) = key
      if whose == household_id
          and db.notices.row(key) is not none
          and is_about_child(db, key)
          and scheduled(db, match_id) is some(times)
          and now < times.ends + 12h {
        any listed in result { listed.shows(key) }
      }
    }
  }

  parent = access.as_parent(db, access.member(user)) else return []
  current = parent.notices(db).filter((((_, match_id, _), notice)) => {
    now < endings.timing(db, parent, match_id, notice).expires
  })

  newest_first(current).filter_map(((key, notice)) => shown(db, parent, key, notice))
}

fn newest_first(listed: [(NoticeKey, Notice)]) -> List<(NoticeKey, Notice)> {
  claim is_permutation(result, listed)

  listed.sorted_by(((_, notice)) => notice.at).reversed()
}

// A notice that has been replaced since it was read stays. One whose match has only moved doesn't.
export mutation dismiss(user: User, edit db: State, seen: Seen<ShownNotice>) {
  // It removes no notice but the one that was seen.
  claim every key: NoticeKey {
    (household_id, _, _) = key
    if (old db).notices.row(key) is not none and db.notices.row(key) is none {
      db.parents.row(user.id) == household_id and seen.value.shows(key)
    }
  }

  parent = access.parent(db, user)
  ShownNotice { match_id, topic, day, .. } = seen.value
  key: NoticeKey = (parent.household_id, match_id, SavedTopic(topic))
  notice = parent.open(db.notices.get(key) else return)
  current = shown(db, parent, key, notice) else return
  seen.check_unchanged(ShownNotice { ..current, day })
  endings.after_dismissal(edit db, parent, key)
}

// It's none if it's about a child who has since been removed.
fn shown(db: State, parent: Parent, key: NoticeKey, notice: Notice) -> ShownNotice? {
  claim if result is some(it) { it.shows(key) } else { not is_about_child(db, key) }

  (_, match_id, topic) = key
  var text = notice.text
  if notice.follows_name {
    child = try child_of(db, key)
    text = "{parent.open(child.name)} {text}"
  }

  day = endings.timing(db, parent, match_id, notice).day
  ShownNotice { match_id, topic: Text(topic), text, day }
}

// ## What the claims mean

spec fn ShownNotice.shows(self, key: NoticeKey) -> Bool {
  (_, match_id, topic) = key
  @match_id == match_id and @topic == Str(topic)
}
