// These tests break each rule on purpose. The mutations never do, so nothing else would notice if a
// rule were weakened or removed.
import time
import server/private_rows { Private }
import server/saved_state
import ./car { Car }
import ./carpool
import ./notices/telling
import ./rows { Child, Household, Invitation, Match, MatchTimes, Team }

const now = Moment.epoch()

// Kim coaches the girls, who have played one match and have another coming. Ann, Bo and Cy
// each have a household, with a child in that team. Ann drives Bo's child to the coming match.
pub fn sample_state() -> State {
  var sample = State {}
  sample.teams.insert("girls", Team { name: "MO12-1", coach_ids: ["kim"] })
  sample.teams.insert("boys", Team { name: "JO10-2" })
  sample.matches.insert("played", match_at("girls", now - 1h))
  sample.matches.insert("coming", match_at("girls", now + 5h))
  for parent in ["ann", "bo", "cy"] {
    sample.households.insert("{parent}'s", household_of("{parent}'s"))
    sample.parents.insert(parent, "{parent}'s")
    sample.children.insert(("{parent}'s", "{parent}'s child"), child_of("{parent}'s", "girls"))
  }

  sample.cars.insert(anns_car, car_with(["bo"]))
  sample.invitations.insert("cy's", invitation_by("cy"))
  sample
}

const anns_car: (Text, Text) = ("coming", "ann's")

// A car with two seats, and these parents' children in it.
fn car_with(parents: [Str]) -> Car {
  passengers = parents.map(it => Passenger { household_id: "{it}'s", child_id: "{it}'s child" })
  Car { seats: 2, note: "", passengers }
}

fn invitation_by(inviter_id: Str) -> Invitation {
  Invitation { code: "{inviter_id}'s code", inviter_id, expires: now + 1h }
}

fn household_of(id: Str) -> Household {
  Household { name: "Name", drivers: 1, phone: Private(id, "") }
}

fn child_of(household_id: Str, team_id: Str) -> Child {
  Child { team_ids: [team_id], name: Private(household_id, "Name") }
}

fn match_at(team_id: Str, starts: Moment) -> Match {
  Match {
    team_id,
    opponent: "Laren",
    side: :away,
    place: "Laren",
    starts,
    ends: starts + 1h,
    travel_minutes: 30,
    note: "",
  }
}

// Returns the rule that this edit breaks, or "" if it's allowed.
fn broken_by(user_id: Str, role: Role = :member, make_edit: fn(edit State)) -> Text {
  broken_from(sample_state(), user_id, role, make_edit)
}

fn broken_from(before: State, user_id: Str, role: Role, make_edit: fn(edit State)) -> Text {
  var after = copy before, tx = saved_state.fake_tx(user_id, now, role.rank())
  make_edit(edit after)
  saved_state.run_rules(before, after, edit tx)
  if tx.broken_rule is some(rule) { "{rule.text()}" } else { "" }
}

test "only staff can set someone else's name" {
  expect broken_by("ann", db => db.names.put("ann", "Ann")) == ""
  expect broken_by("bo", :staff, db => db.names.put("ann", "Ann")) == ""
  expect broken_by("bo", db => db.names.put("ann", "Ann"))
    == "only staff can set someone else's name"
}

test "only staff can change a team" {
  rule = "only staff can change a team"
  expect broken_by("bo", :staff, db => db.teams.remove("boys")) == ""
  expect broken_by("bo", db => db.teams.remove("boys")) == rule
  expect broken_by("bo", db => db.teams.put(each("girls", "new"), Team { name: "Ours" })) == rule
}

test "only a team's coaches and staff change its matches" {
  rule = "only a team's coaches and staff change its matches"
  (for_girls, for_boys) = (match_at("girls", now + 9h), match_at("boys", now + 9h))
  id = each("coming", "new")
  expect broken_by("kim", db => db.matches.put(id, for_girls)) == ""
  expect broken_by("bo", :staff, db => db.matches.put(id, for_girls)) == ""
  expect broken_by("bo", db => db.matches.put(id, for_girls)) == rule
  expect broken_by("kim", db => db.matches.put(id, for_boys)) == rule
  expect broken_by("bo", db => db.matches.remove("coming")) == rule
}

test "a match that's over isn't changed" {
  expect broken_by("kim", db => db.matches.remove("played")) == "a match that's over isn't changed"
}

test "a deleted match keeps the times that it last had" {
  rule = "a deleted match keeps the times that it last had"
  (last, other) = (match_at("girls", now + 5h).times(), match_at("girls", now + 9h).times())
  expect broken_by("kim", db => delete_coming(edit db, last)) == ""
  expect broken_by("kim", db => delete_coming(edit db, other)) == rule
  expect broken_by("kim", db => delete_coming(edit db, none)) == rule
  expect broken_by("kim", db => db.deleted_matches.put(each("coming", "gone"), last)) == rule
}

fn delete_coming(edit db: State, kept: MatchTimes?) {
  carpool.end_rides_to(edit db, "coming", :canceled, now)
  db.matches.remove("coming")
  if kept is some(times) { db.deleted_matches.put("coming", times) }
}

test "a match's team exists" {
  rule = "a match's team exists"
  expect broken_by("bo", :staff, db => db.teams.remove("girls")) == rule
  expect broken_by("bo", :staff, db => db.matches.put("new", match_at("gone", now + 9h))) == rule
}

test "a match lasts no more than a day" {
  game = match_at("girls", now + 9h)
  expect broken_by("kim", db => db.matches.put("new", Match { ..game, ends: now + 34h })) == ""
  expect broken_by("kim", db => db.matches.put("new", Match { ..game, ends: now + 34h + 1m }))
    == "a match lasts no more than a day"
}

test "only its parents change a household or its children" {
  rule = "only its parents change a household or its children"
  (edited, child) = (Household { ..household_of("ann's"), drivers: 2 }, child_of("ann's", "boys"))
  id = ("ann's", each("ann's child", "new"))
  expect broken_by("ann", db => db.households.put("ann's", edited)) == ""
  expect broken_by("bo", :admin, db => db.households.put("ann's", edited)) == rule
  expect broken_by("ann", db => db.children.put(id, child)) == ""
  expect broken_by("bo", :admin, db => db.children.put(id, child)) == rule
  expect broken_by("ann", db => db.children.put(("cy's", "cy's child"), child)) == rule
}

const today = time.date(now)

test "only its parents set a household's days" {
  expect broken_by("cy", db => db.driver_days.put(("cy's", today), 0)) == ""
  expect broken_by(each("bo", "kim"), :admin, db => db.driver_days.put(("cy's", today), 0))
    == "only its parents set a household's days"
}

test "a set day's household exists" {
  var before = sample_state()
  before.driver_days.put(("cy's", today), 0)
  expect broken_from(before, "cy", :member, db => db.households.remove("cy's"))
    == "a set day's household exists"
}

test "nobody gets into a household uninvited" {
  rule = "nobody gets into a household uninvited"
  expect broken_by(each("di", "ann"), :admin, db => db.parents.put("di", "ann's")) == rule
  expect broken_by("bo", db => db.parents.put("bo", "ann's")) == rule
  expect broken_by("bo", db => db.parents.remove("ann")) == rule
  expect broken_by("bo", db => db.invitations.put("ann's", invitation_by("ann"))) == rule

  // Cy's household has an invitation, which has to be used up.
  expect broken_by("di", db => db.parents.put("di", "cy's")) == rule
  expect broken_by("di", db => {
    db.parents.put("di", "cy's")
    db.invitations.remove("cy's")
  }) == ""
}

test "a parent only makes their own calendar link" {
  expect broken_by("ann", db => db.feeds.put("ann", "code")) == ""
  expect broken_by("bo", :admin, db => db.feeds.put("ann", "code"))
    == "a parent only makes their own calendar link"
}

test "a child's teams exist" {
  expect broken_by("ann", db => db.children.put(("ann's", "new"), child_of("ann's", "gone")))
    == "a child's teams exist"
}

test "only a household offers its own seats" {
  rule = "only a household offers its own seats"
  bigger = Car { ..car_with(["bo"]), seats: 3 }
  expect broken_by("ann", db => db.cars.put(anns_car, bigger)) == ""
  expect broken_by(each("bo", "kim"), db => db.cars.put(anns_car, bigger)) == rule
  expect broken_by("bo", :admin, db => db.cars.put(("coming", "cy's"), car_with([]))) == rule
  expect broken_by("bo", db => db.cars.remove(anns_car)) == rule
}

test "seats are only added by a household with a driver, and a child in the team" {
  rule = "seats are only added by a household with a driver, and a child in the team"
  var before = sample_state()
  parent = each("ann", "cy")
  if each(true, false) {
    before.households.put("{parent}'s", Household { ..household_of("{parent}'s"), drivers: 0 })
  } else {
    before.children.put(("{parent}'s", "{parent}'s child"), child_of("{parent}'s", "boys"))
  }

  key: (Text, Text) = ("coming", "{parent}'s")
  bigger = Car { ..(before.cars.get(key) else car_with([])), seats: 3 }
  expect broken_by(parent, db => db.cars.put(key, bigger)) == ""
  expect broken_from(before, parent, :member, db => db.cars.put(key, bigger)) == rule
}

// Ann and Cy also drive to a second match, whose trip begins `gap` after the coming one's ends.
fn with_second_match(gap: Duration) -> State {
  var sample = sample_state()
  sample.matches.insert("second", match_at("girls", now + 7h + gap))
  for parent in ["ann", "cy"] { sample.cars.insert(("second", "{parent}'s"), car_with([])) }
  sample
}

test "an overbooked car gets no new seats or passengers" {
  (parent, driver_id, bigger) = each(
    ("cy", "cy's", car_with([])),
    ("ann", "ann's", Car { ..car_with(["bo"]), seats: 3 }),
    ("cy", "ann's", car_with(["bo", "cy"])),
  )

  key: (Text, Text) = ("coming", driver_id)
  expect broken_from(with_second_match(0m), parent, :member, db => db.cars.put(key, bigger)) == ""
  expect broken_from(with_second_match(-1m), parent, :member, db => db.cars.put(key, bigger))
    == "an overbooked car gets no new seats or passengers"
}

test "a household keeps the drivers that its offers need" {
  var before = sample_state()
  before.cars.insert(("played", "cy's"), car_with([]))
  for (parent, rule) in [
    ("cy", ""),
    ("ann", "a household keeps the drivers that its offers need"),
  ] {
    on_foot = Household { ..household_of("{parent}'s"), drivers: 0 }
    expect broken_from(before, parent, :member, db => db.households.put("{parent}'s", on_foot))
      == rule
  }
}

test "a household keeps the drivers that its offers need on each day" {
  rule = "a household keeps the drivers that its offers need"
  expect broken_by("ann", db => db.driver_days.put(("ann's", time.date(now + 24h)), 0)) == ""
  expect broken_by("ann", db => db.driver_days.put(("ann's", today), 0)) == rule

  var before = sample_state()
  before.driver_days.put(("ann's", today), 1)
  before.households.put("ann's", Household { ..household_of("ann's"), drivers: 0 })
  expect broken_from(before, "ann", :member, db => db.driver_days.remove(("ann's", today))) == rule
}

test "only a child's parents take or give back their seat" {
  rule = "only a child's parents take or give back their seat"
  expect broken_by("cy", db => db.cars.put(anns_car, car_with(["bo", "cy"]))) == ""
  expect broken_by("bo", db => db.cars.put(anns_car, car_with([]))) == ""
  expect broken_by(each("ann", "bo"), db => db.cars.put(anns_car, car_with(["bo", "cy"]))) == rule
  expect broken_by("cy", db => db.cars.put(anns_car, car_with(["cy"]))) == rule
  expect broken_by("cy", db => db.cars.put(("coming", "cy's"), car_with(["ann"]))) == rule
}

test "a ride is arranged in time, to a match of the child's team" {
  rule = "a ride is arranged in time, to a match of the child's team"
  expect broken_by("cy", db => db.cars.put((each("played", "gone"), "cy's"), car_with([]))) == rule
  expect broken_by("cy", db => {
    db.children.put(("cy's", "cy's child"), child_of("cy's", "boys"))
    db.cars.put(anns_car, car_with(["bo", "cy"]))
  }) == rule
}

test "a family is told when its child loses a seat" {
  expect broken_by("ann", db => db.cars.remove(anns_car))
    == "a family is told when its child loses a seat"
  expect broken_by("ann", db => carpool.remove_car(edit db, "coming", "ann's", :withdrawn, now))
    == ""
}

test "a notice from an earlier ride can't pass for the news of a later one" {
  expect broken_by("cy", db => {
    db.cars.put(anns_car, car_with(["bo", "cy"]))
    db.notices.put(cys_lost_ride, notice_for_cy("Lost"))
  }) == "a family is told when its child loses a seat"
}

test "a driver is told when someone else ends their offer" {
  rule = "a driver is told when someone else ends their offer"
  expect broken_by("kim", db => carpool.remove_car(edit db, "coming", "ann's", :canceled, now))
    == ""
  expect broken_by("kim", db => carpool.remove_car(edit db, "coming", "ann's", :withdrawn, now))
    == rule

  // A notice from an earlier offer can't pass for the news of a later one.
  expect broken_by("cy", db => {
    db.cars.put(("coming", "cy's"), car_with([]))
    db.notices.put(key_for_cy(:own_offer), notice_for_cy("Ended"))
  }) == rule
}

test "a family is told when its child's meeting place changes" {
  rule = "a family is told when its child's meeting place changes"
  expect broken_by("ann", db => meet_at_station(edit db, "Station")) == ""
  expect broken_by("ann", db => meet_at_station(edit db, "School")) == rule
  expect broken_by("ann", db => meet_at_station(edit db, none)) == rule
}

fn meet_at_station(edit db: State, announced: Str?) {
  db.cars.put(anns_car, Car { ..car_with(["bo"]), note: "Station" })
  news = telling.new_meeting_place(db, "coming", "ann's", announced else return, now)
  telling.tell(edit db, "bo's", "coming", :meeting_place("ann's"), news)
}

test "no notice stays to say where to meet a car that a family has left" {
  rule = "no notice stays to say where to meet a car that a family has left"
  topic = Topic.meeting_place("ann's")
  var before = sample_state()
  meet_at_station(edit before, "Station")
  emptied = Car { ..car_with([]), note: "Station" }
  expect broken_from(before, "bo", :member, db => db.cars.put(anns_car, emptied)) == rule
  expect broken_from(before, "bo", :member, db => {
    db.cars.put(anns_car, emptied)
    db.notices.remove(notice_key("bo's", "coming", topic))
  }) == ""

  expect broken_by("ann", db => db.notices.put(key_for_cy(topic), notice_for_cy("Station"))) == rule
}

fn key_for_cy(topic: Topic) -> NoticeKey { notice_key("cy's", "coming", topic) }

const cys_lost_ride = key_for_cy(:ride("cy's child"))
const cys_news = key_for_cy(:the_match)

fn notice_for_cy(text: Text) -> Private<rows.Notice> {
  Private("cy's", telling.about(match_at("girls", now + 5h), now, text))
}

// Like `broken_by`, once Cy has been told of a lost ride and of a change to the match.
fn broken_after_loss_by(user_id: Str, make_edit: fn(edit State)) -> Text {
  var before = sample_state()
  for key in [cys_lost_ride, cys_news] { before.notices.put(key, notice_for_cy("Earlier")) }
  broken_from(before, user_id, :member, make_edit)
}

test "only a household's own parents remove its notices" {
  expect broken_after_loss_by(each("ann", "kim"), db => db.notices.remove(cys_news))
    == "others only remove the notices about an offer that has ended"
}

test "an offer that ends takes its notices along, and no others" {
  var before = sample_state()
  of_offer = key_for_cy(:family("ann's"))
  offered = telling.about(match_at("girls", now + 5h), now, "Offered", tie: :their_offer)
  before.notices.put(of_offer, Private("cy's", offered))
  other =
    key_for_cy(each(Topic.family("bo's"), :ride("cy's child"), :the_match, :meeting_place("bo's")))
  before.notices.put(other, notice_for_cy("Other"))

  expect broken_from(before, "ann", :member, db => withdraw_anns_car(edit db)) == ""
  expect broken_from(before, "ann", :member, db => {
    withdraw_anns_car(edit db)
    db.notices.put(of_offer, Private("cy's", offered))
  }) == "the notices of an offer and its seats go when it ends"

  rule = "others only remove the notices about an offer that has ended"
  expect broken_from(before, "ann", :member, db => db.notices.remove(of_offer)) == rule
  expect broken_from(before, "ann", :member, db => {
    withdraw_anns_car(edit db)
    db.notices.remove(other)
  }) == rule
}

fn withdraw_anns_car(edit db: State) {
  carpool.remove_car(edit db, "coming", "ann's", :withdrawn, now)
}

test "the notice of a lost ride goes with a dismissal, another seat or the child" {
  expect broken_after_loss_by("cy", db => {
    db.notices.remove(cys_lost_ride)
    match each(0..3) {
      0 => {}
      1 => db.cars.put(anns_car, car_with(["bo", "cy"]))
      else => db.children.remove(("cy's", "cy's child"))
    }
  }) == ""
}

test "nothing else that a parent does takes the notice of a lost ride along, or replaces it" {
  rule = "the notice of a lost ride stays until it's dismissed or out of date"
  expect broken_after_loss_by("cy", db => db.notices.put(cys_lost_ride, notice_for_cy("Other")))
    == rule
  expect broken_after_loss_by("cy", db => {
    db.notices.remove(cys_lost_ride)
    match each(0..4) {
      0 => db.notices.remove(cys_news)
      1 => db.cars.put(("coming", "cy's"), car_with([]))
      2 => db.requests.put(("coming", "cy's"), now)
      else => db.children.put(("cy's", "cy's child"), child_of("cy's", "boys"))
    }
  }) == rule
}

test "a household only asks for itself" {
  expect broken_by("cy", db => db.requests.put(("coming", "cy's"), now)) == ""
  expect broken_by("kim", db => db.requests.put(("coming", "cy's"), now))
    == "a household only asks for itself"
}

test "a family is told when someone else ends its request" {
  rule = "a family is told when someone else ends its request"
  request: (Text, Text) = ("coming", "cy's")
  ended = key_for_cy(:own_request)
  var before = sample_state()
  before.requests.put(request, now)
  expect broken_from(before, "cy", :member, db => db.requests.remove(request)) == ""
  expect broken_from(before, each("kim", "bo"), :staff, db => db.requests.remove(request)) == rule
  expect broken_from(before, "kim", :member, db => {
    db.requests.remove(request)
    db.notices.put(ended, notice_for_cy("Ended"))
  }) == ""

  // A notice from an earlier request can't pass for the news of a later one.
  expect broken_by("cy", db => {
    db.requests.put(request, now)
    db.notices.put(ended, notice_for_cy("Ended"))
  }) == rule
}

const cys_plan: PlanKey = ("cy's", "cy's child", "coming")

// Like `broken_by`, once Cy's child has a plan for the coming match.
fn broken_after_plan_by(user_id: Str, make_edit: fn(edit State)) -> Text {
  var before = sample_state()
  before.plans.put(cys_plan, :own_way)
  broken_from(before, user_id, :member, make_edit)
}

test "only a child's parents make their plan" {
  rule = "only a child's parents make their plan"
  expect broken_by("cy", db => db.plans.put(cys_plan, :own_way)) == ""
  expect broken_by(each("ann", "kim"), :admin, db => db.plans.put(cys_plan, :own_way)) == rule
  expect broken_after_plan_by("kim", db => db.plans.put(cys_plan, :not_playing)) == rule
  expect broken_after_plan_by("ann", db => db.plans.remove(cys_plan)) == rule
}

test "a family is told when someone else ends its child's plan" {
  rule = "a family is told when someone else ends its child's plan"
  ended = key_for_cy(:plan("cy's child"))
  expect broken_after_plan_by("cy", db => db.plans.remove(cys_plan)) == ""
  expect broken_after_plan_by("kim", db => db.plans.remove(cys_plan)) == rule
  expect broken_after_plan_by("kim", db => {
    db.plans.remove(cys_plan)
    db.notices.put(ended, notice_for_cy("Ended"))
  }) == ""

  // A notice from an earlier plan can't pass for the news of a later one.
  expect broken_by("cy", db => {
    db.plans.put(cys_plan, :own_way)
    db.notices.put(ended, notice_for_cy("Ended"))
  }) == rule
}

test "a child with a plan plays in the match" {
  rule = "a child with a plan plays in the match"
  key: (Text, Text) = ("cy's", "cy's child")
  times = match_at("girls", now + 5h).times()
  expect broken_by("cy", db => db.plans.put(("cy's", "gone", "coming"), :own_way)) == rule
  expect broken_after_plan_by("cy", db => db.children.remove(key)) == rule
  expect broken_after_plan_by("cy", db => db.children.put(key, child_of("cy's", "boys"))) == rule
  expect broken_after_plan_by("kim", db => delete_coming(edit db, times)) == rule
}

test "a child never has both a plan and a seat" {
  rule = "a child never has both a plan and a seat"
  expect broken_by("bo", db => db.plans.put(("bo's", "bo's child", "coming"), :own_way)) == rule
  expect broken_after_plan_by("cy", db => db.cars.put(anns_car, car_with(["bo", "cy"]))) == rule
}

test "a child has one seat to a match" {
  cars = sample_state().cars
  expect cars.has_conflict(("coming", "cy's"), car_with(["bo"]))
  expect not cars.has_conflict(("played", "cy's"), car_with(["bo"]))
  expect broken_by("bo", db => db.cars.put(anns_car, car_with(["bo", "bo"])))
    == "a child has one seat in a car"
}

test "a car has a driver, and a match that's on" {
  rule = "a car has a driver, and a match that's on"
  canceled = Match { ..match_at("girls", now + 5h), is_canceled: true }
  expect broken_by("kim", db => db.matches.put("coming", canceled)) == rule
  expect broken_by("ann", db => db.households.remove("ann's")) == rule
}

test "a passenger plays in the match" {
  rule = "a passenger plays in the match"
  key: (Text, Text) = ("bo's", "bo's child")
  expect broken_by("bo", db => db.children.remove(key)) == rule
  expect broken_by("bo", db => db.children.put(key, child_of("bo's", "boys"))) == rule
}
