// The first release kept nothing of a match that it deleted. So the notices of such a match get
// their timing from the household's notice that it was canceled, which has its last times.
import ../access { Parent }
import ../notices { about_match }
import ../rows { Notice }
import ../state { State }
import ./endings { Timing }
import ./telling

pub fn timing(db: State, parent: Parent, match_id: Str, notice: Notice) -> Timing {
  news = db.notices.get((parent.household_id, match_id, about_match)).map(it => parent.open(it))
  latest = if news is some(it) and it.at >= notice.at { it } else { notice }
  Timing { day: latest.day, expires: latest.expires }
}

// Saves that timing in each of them, so that they keep it once the cancellation is dismissed.
pub fn save_timings(edit db: State, parent: Parent, match_id: Str) {
  for (_, topic, notice) in parent.notices(db).filter(((id, _, _)) => id == match_id) {
    invariant every key: (Text, Text, Text) {
      identical(db.notices.row(key), (old db).notices.row(key))
        or (db.notices.row(key) is not none
          and (old db).notices.row(key) is not none
          and key.1 == match_id)
    }

    Timing { day, expires } = timing(db, parent, match_id, notice)
    telling.tell(edit db, parent.household_id, match_id, topic, Notice { ..notice, day, expires })
  }
}
