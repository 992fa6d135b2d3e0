import ../club { moment, on, saturday }
import ./telling

// The first release kept nothing of a deleted match. This one was moved from 6 to 20 March, and
// then canceled.
fn after_old_deletion() -> State {
  var db = State {}
  db.parents.insert("ann", "vries")
  db.feeds.insert("ann", "code")
  for (topic, written, date) in [
    (topics.Topic.own_offer, "10:00", saturday),
    (:the_match, "11:00", "2027-03-20"),
  ] {
    telling.tell(edit db, "vries", "laren", topic, Notice {
      text: "News",
      follows_name: false,
      at: moment("2027-03-01", written),
      day: on(date),
      expires: moment(date, "23:15"),
    })
  }

  db
}

test "a match that the first release deleted counts with the times of its cancellation" {
  var db = after_old_deletion()
  ann = access.subscriber(db, "code") else panic("she has a link")
  last = Timing { day: on("2027-03-20"), expires: moment("2027-03-20", "23:15") }
  expect timings(db, ann) == [last, last]
  endings.after_dismissal(edit db, ann, notice_key("vries", "laren", :the_match))
  expect timings(db, ann) == [last]
}

fn timings(db: State, parent: Parent) -> List<Timing> {
  parent.notices(db).map(((_, notice)) => endings.timing(db, parent, "laren", notice))
}
