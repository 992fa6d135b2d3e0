// The first release kept nothing of a match that it deleted. So the notices of such a match get
// their timing from the household's notice that it was canceled, which has its last times.
import server/private_rows { Private }
import ../access { Parent }
import ../rows { Notice }
import ../state { State }
import ./endings { Timing }
import ./topics { NoticeKey, notice_key }

pub fn timing(db: State, parent: Parent, match_id: Str, notice: Notice) -> Timing {
  saved = db.notices.get(notice_key(parent.household_id, match_id, :the_match))
  news = saved.map(it => parent.open(it))
  latest = if news is some(it) and it.at >= notice.at { it } else { notice }
  Timing { day: latest.day, expires: latest.expires }
}

// Saves that timing in each of them, so that they keep it once the cancellation is dismissed.
pub fn save_timings(edit db: State, parent: Parent, match_id: Str) {
  for (key, notice) in parent.notices(db).filter((((_, id, _), _)) => id == match_id) {
    invariant every other: NoticeKey {
      (_, of_match, _) = other
      identical(db.notices.row(other), (old db).notices.row(other))
        or (db.notices.row(other) is not none
          and (old db).notices.row(other) is not none
          and of_match == match_id)
    }

    Timing { day, expires } = timing(db, parent, match_id, notice)
    db.notices.put(key, Private(parent.household_id, Notice { ..notice, day, expires }))
  }
}
