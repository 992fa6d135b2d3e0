// What a notice is about, and how that's written in its key. A household has at most one notice on
// each topic of a match. endings.stet says what ends each.
import ../rows { Child }
import ../state { State }

pub type Topic =
  | the_match  // It has changed, is canceled or is back on.
  | own_offer  // The household's offer of seats has ended.
  | own_request  // Its request for a seat has ended.
  | ride(child_id: Str)  // Its child has lost their seat.
  | plan(child_id: Str)  // Its child's plan has ended.
  | meeting_place(driver_id: Str)  // A car that it has a child in meets somewhere else.
  | family(other_id: Str)  // They've offered seats, or got in or out of the household's car.

// A topic as it's saved, and as the page gets it.
pub type SavedTopic = distinct Text

// The household that's told, the match and the topic.
pub type NoticeKey = (Text, Text, SavedTopic)

// Saved notices have these spellings, so changing one takes a migration.
fn Topic.saved(self) -> Text {
  claim self is :ride(_) | :family(_)
    or every text: Text { (Topic.read(text) == self) == (text == result) }

  match self {
    :the_match => "match"
    :own_offer => "offer"
    :own_request => "request"
    :plan(child_id) => "plan {child_id}"
    :meeting_place(driver_id) => "meeting {driver_id}"
    :ride(id) | :family(id) => id
  }
}

// A ride and a family are both saved as a bare id. This takes that for a family's, so use
// `topic_of` wherever there's a State to ask.
pub fn Topic.read(saved: Str) -> Topic {
  if saved == "match" { return :the_match }
  if saved == "offer" { return :own_offer }
  if saved == "request" { return :own_request }
  if saved.strip_prefix("plan ") is some(child_id) { return :plan(child_id) }
  if saved.strip_prefix("meeting ") is some(driver_id) { return :meeting_place(driver_id) }
  :family(saved)
}

// The ride of a child who has since been removed reads as a family's.
pub fn topic_of(db: State, key: NoticeKey) -> Topic {
  from key

  (household_id, _, saved) = key
  topic = Topic.read(Str(saved))
  if topic is :family(id) and db.children.has((household_id, id)) { :ride(id) } else { topic }
}

pub fn notice_key(household_id: Str, match_id: Str, topic: Topic) -> NoticeKey {
  (household_id, match_id, SavedTopic(topic.saved()))
}

// The key under which to write or end a notice. A new id never passes for another topic, but a
// proof can't know that, so it's checked here.
pub fn checked_key(db: State, household_id: Str, match_id: Str, topic: Topic) -> NoticeKey {
  claim result == notice_key(household_id, match_id, topic) and topic_of(db, result) == topic

  key = notice_key(household_id, match_id, topic)
  if topic_of(db, key) != topic { panic("an id doesn't pass for another topic") }
  key
}

// The child whose ride or plan a notice is about, unless they've been removed.
pub fn child_of(db: State, key: NoticeKey) -> Child? {
  (household_id, _, saved) = key
  if db.children.get((household_id, Str(saved))) is some(child) { return child }
  :plan(child_id) = Topic.read(Str(saved)) else return none
  db.children.get((household_id, child_id))
}
