import ../rules { sample_state }

test "each topic is saved as it has always been, and reads back" {
  db = sample_state()
  for (topic, saved) in [
    (Topic.the_match, "match"),
    (:own_offer, "offer"),
    (:own_request, "request"),
    (:ride("bo's child"), "bo's child"),
    (:plan("bo's child"), "plan bo's child"),
    (:meeting_place("ann's"), "meeting ann's"),
    (:family("ann's"), "ann's"),
  ] {
    key = checked_key(db, "bo's", "coming", topic)
    expect key == ("bo's", "coming", SavedTopic(saved)) and topic_of(db, key) == topic
  }
}
