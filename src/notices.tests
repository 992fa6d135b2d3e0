import test_tabs { css }
import server/scenarios { becomes_true, wait }
import ./account { signed_in }
import ./car { PickupNote, SeatCount }
import ./children
import ./club { away, saturday, sunday, wait_until }
import ./families { Family, go_away, marking, offering, taking, told, week_of, withdrawing }
import ./households
import ./main { play }
import ./match_day { MatchDay, laren_title }
import ./matches { Details, Fixture }
import ./people
import ./requests
import ./rides { Offer }

with scenarios

test "a team's families are told of a new time or place, and nobody else is" {
  play(() => {
    day = MatchDay.with_empty_car()
    others = Family("Ander")
    _ = others.add_child("Bas", [day.club.boys])
    game = day.club.change(day.laren, Details { ..day.laren.details, note: "White shirts" })
    expect told(day.vries) == []

    moved = day.club.change(game, away("Laren", saturday, "12:00-13:15", travel: 40))
    expect told(day.vries) == [
      "{laren_title} has changed. It's now on Saturday 6 March, 12:00–13:15, at Sportpark Laren, 40 minutes away.",
    ]
    expect told(day.bakker) == told(day.vries) and told(others) == []

    canceled = day.club.set_canceled(moved, true)
    expect told(day.vries) == ["{laren_title} has been canceled."]
    _ = day.club.set_canceled(canceled, false)
    expect told(day.vries) == [back_on("12:00–13:15", travel: 40)]
    wait(24h * 6)
    expect told(day.vries) == []
  })
}

test "a new opponent or a new match sends no notice" {
  play(() => {
    day = MatchDay()
    _ = day.club.change(day.laren, Details { ..day.laren.details, opponent: "Huizen" })
    _ = day.club.post(day.club.girls, away("Weesp", sunday, "10:00-11:00"))
    shown = week_of(day.vries).matches
    expect shown.map(game => game.fixture.details.opponent) == ["Huizen", "Weesp"]
    expect shown[0].players[0].ride?.family == "Bakker" and told(day.vries) == []
  })
}

test "a driver is told of a change even after their own child has left the team" {
  play(() => {
    day = MatchDay.with_empty_car()
    day.bakker.parent.send(Server.children.remove(week_of(day.bakker).matches[0].players[0].id))
    _ = day.club.change(day.laren, away("Laren", saturday, "12:00-13:15"))
    expect told(day.bakker).size == 1 and told(day.bakker) == told(day.vries)
  })
}

test "a family is told however its child loses a seat" {
  play(() => {
    day = MatchDay(seats: 1)
    reason = match each(0..5) {
      0 => {
        day.bakker.parent.send(withdrawing(day.laren, [day.noor]))
        "the offer was withdrawn"
      }
      1 => {
        _ = day.club.set_canceled(day.laren, true)
        "the match was canceled"
      }
      2 => {
        _ = day.club.change(day.laren, away("Laren", sunday, "10:00-11:15"))
        expect told(day.bakker).has(
          "Your offer of seats to {laren_title} has ended, because the match was moved to another day."
        )
        "the match was moved to another day"
      }
      3 => {
        day.bakker.parent.send(Server.households.delete())
        "the offer was withdrawn"
      }
      else => {
        day.club.admin.send(Server.people.set_disabled(day.bakker.parent_id, true))
        "the driver has left the club"
      }
    }

    expect told(day.vries).has("Noor no longer has a ride to {laren_title}, because {reason}.")
  })
}

test "a driver who was disabled by mistake is told that their offer has ended" {
  play(() => {
    day = MatchDay(seats: 1)
    for is_disabled in [true, false] {
      day.club.admin.send(Server.people.set_disabled(day.bakker.parent_id, is_disabled))
    }

    expect told(Family { ..day.bakker, parent: signed_in("Bakker") }) == [
      "Your offer of seats to {laren_title} has ended, because nobody in your household could sign in.",
    ]
  })
}

test "a notice that's no longer true goes" {
  play(() => {
    day = MatchDay(seats: 1)
    _ = day.club.set_canceled(day.club.set_canceled(day.laren, true), false)
    day.bakker.parent.send(offering(day.laren, 1))
    expect not told(day.bakker).any(text => text.contains("has ended"))
    day.seat_noor()
    expect told(day.vries) == [back_on("10:00–11:15")]
  })
}

test "a driver sees a notice arrive, and dismisses only the one that they've read" with test_tabs {
  play(() => {
    day = MatchDay.with_empty_car()
    tab = day.bakker.parent.open_tab("/")
    day.seat_noor()
    expect becomes_true(
      5s,
      () => tab.texts(css(".news a")) == [
        "The Vries family has taken a seat in your car to {laren_title}. The Vries family now has 1 seat in your car.",
      ],
    )

    stale = copy day.bakker.parent.send(Server.notices.mine())[0]
    day.vries.parent.send(Server.rides.give_back(day.laren.id, day.bakker.id, day.noor))
    expect day.bakker.parent.send(Server.notices.dismiss(Seen.of(stale))) fails e
      and e.code == "changed_elsewhere"
    tab.reload()
    tab.click(
      "Dismiss: The Vries family has given back a seat in your car to {laren_title}. The Vries family now has no seats in your car."
    )
    expect tab.count(css(".news")) == 0 and told(day.bakker) == []
  })
}

// ## When a notice replaces another

fn back_on(hours: Str, travel: Int = 30) -> Text {
  "{laren_title} is back on. It's on Saturday 6 March, {hours}, at Sportpark Laren, {travel} minutes away."
}

test "a match that's back on says when and where, since its move was never read" {
  play(() => {
    day = MatchDay(seats: 2)
    moved = day.club.change(day.laren, away("Laren", saturday, "08:00-09:15"))
    _ = day.club.set_canceled(day.club.set_canceled(moved, true), false)
    expect told(day.vries) == [
      back_on("08:00–09:15"),
      "Noor no longer has a ride to {laren_title}, because the match was canceled.",
    ]
  })
}

test "a driver's one notice about a family says how many seats it has" {
  play(() => {
    day = MatchDay(seats: 2)
    sister = seat_sister(day, day.bakker)
    expect told(day.bakker) == [
      "The Vries family has taken a seat in your car to {laren_title}. The Vries family now has 2 seats in your car.",
    ]
    for (child_id, left) in [(sister, "1 seat"), (day.noor, "no seats")] {
      day.vries.parent.send(Server.rides.give_back(day.laren.id, day.bakker.id, child_id))
      expect told(day.bakker) == [
        "The Vries family has given back a seat in your car to {laren_title}. The Vries family now has {left} in your car.",
      ]
    }
  })
}

// ## When a meeting place changes

fn change_offer(day: MatchDay, driver: Family, seats: SeatCount, note: PickupNote) {
  was = week_of(driver).matches[0].own_car?.offer else panic("they drive")
  change = calls.Edit.of(was, Offer { seats, note })
  _ = driver.parent.send(Server.rides.change_offer(day.laren.id, change))
}

fn meet_at(place: Str, family: Str = "Bakker") -> Text {
  "The {family} family has changed where to meet for {laren_title}: {place}"
}

// Returns the id of Noor's sister.
fn seat_sister(day: MatchDay, driver: Family) -> Text {
  sister = day.vries.add_child("Fien", [day.club.girls])
  day.vries.parent.send(taking(day.laren, driver, sister))
  sister
}

test "each family in a car gets one notice of its latest meeting place" with test_tabs {
  play(() => {
    day = MatchDay()
    _ = seat_sister(day, day.bakker)
    change_offer(day, day.bakker, 3, "Station")
    expect told(day.vries) == [meet_at("Station")] and told(day.jansen) == []
    change_offer(day, day.bakker, 3, "School")
    tab = day.vries.parent.open_tab("/")
    expect tab.texts(css(".news a")) == [meet_at("School")]

    tab.click("Dismiss: {meet_at("School")}")
    change_offer(day, day.bakker, 4, "School")
    expect told(day.vries) == []
    change_offer(day, day.bakker, 4, each("", " "))
    expect told(day.vries) == ["The Bakker family now gives no meeting place for {laren_title}."]
  })
}

test "a new meeting place replaces neither another car's, nor the notice of a lost ride" {
  play(() => {
    day = MatchDay(seats: 2)
    (visser, _) = day.teammate("Visser")
    visser.parent.send(offering(day.laren, 1))
    _ = seat_sister(day, visser)
    change_offer(day, day.bakker, 2, "Station")
    change_offer(day, visser, 1, "School")
    expect told(day.vries).sorted() == [meet_at("Station"), meet_at("School", family: "Visser")]
    day.bakker.parent.send(withdrawing(day.laren, [day.noor]))
    change_offer(day, visser, 1, "Church")
    expect told(day.vries).has(no_offer)
      and told(day.vries).has(meet_at("Church", family: "Visser"))
  })
}

test "a family that gets back into a car isn't left with the notice of an old meeting place" {
  play(() => {
    day = MatchDay(seats: 2)
    change_offer(day, day.bakker, 2, "Station")
    day.vries.parent.send(Server.rides.give_back(day.laren.id, day.bakker.id, day.noor))
    change_offer(day, day.bakker, 2, "School")
    day.seat_noor()
    expect told(day.vries) == []

    // While one child stays in the car, the notice is still true.
    change_offer(day, day.bakker, 2, "Church")
    _ = seat_sister(day, day.bakker)
    expect told(day.vries) == [meet_at("Church")]
  })
}

// ## When the car that a notice is about has gone

test "a family that moves to another car isn't left with the first one's meeting place"
    with test_tabs {
  play(() => {
    day = MatchDay(seats: 2)
    day.jansen.parent.send(offering(day.laren, 1, "Church"))
    change_offer(day, day.bakker, 2, "Station")
    day.bakker.parent.send(withdrawing(day.laren, [day.noor]))
    tab = day.vries.parent.open_tab("/")
    expect tab.texts(css(".news a")) == [no_offer]
    tab.click("Take a seat for Noor with the Jansen family")
    expect tab.count(css(".news")) == 0 and tab.is_visible("Church")
  })
}

test "a meeting place's notice goes however the child leaves that car" {
  play(() => {
    day = MatchDay(seats: 2)
    (vries, bakker) = (day.vries.parent, day.bakker.parent)
    change_offer(day, day.bakker, 2, "Station")
    match each(0..9) {
      0 => vries.send(Server.rides.give_back(day.laren.id, day.bakker.id, day.noor))
      1 => vries.send(marking(day.laren, day.noor, :own_way, asked_about: day.bakker.id))
      2 => go_away(day.vries)
      3 => vries.send(Server.children.remove(day.noor))
      4 => _ = call_off(day)
      5 => day.club.admin.send(Server.people.set_disabled(day.bakker.parent_id, true))
      6 => bakker.send(Server.households.delete())
      7 => {
        wait_until(saturday, "12:00")
        expect told(day.vries) == [meet_at("Station")]
        bakker.send(Server.households.delete())
      }
      else => {
        was = children.Details { name: "Noor", team_ids: [day.club.girls] }
        in_no_team = children.Details { name: "Noor" }
        _ = vries.send(Server.children.change(day.noor, calls.Edit.of(was, in_no_team)))
      }
    }

    expect not told(day.vries).has(meet_at("Station"))
  })
}

test "a meeting place's notice stays until both sisters have left the car" {
  play(() => {
    day = MatchDay(seats: 2)
    sister = seat_sister(day, day.bakker)
    change_offer(day, day.bakker, 2, "Station")
    for child_id in [day.noor, sister] {
      expect told(day.vries) == [meet_at("Station")]
      day.vries.parent.send(Server.rides.give_back(day.laren.id, day.bakker.id, child_id))
    }

    expect told(day.vries) == []
  })
}

test "a new offer has no notice of a seat in the last one, and the lost ride's notice stays" {
  play(() => {
    day = MatchDay(seats: 2)
    _ = day.club.set_canceled(day.club.set_canceled(day.laren, true), false)
    day.bakker.parent.send(offering(day.laren, 2))
    expect told(day.bakker) == [back_on("10:00–11:15")]
    expect told(day.vries)
      .has("Noor no longer has a ride to {laren_title}, because the match was canceled.")
  })
}

test "the notice of a seat goes with the offer, even if that family has been deleted" {
  play(() => {
    day = MatchDay(seats: 2)
    day.vries.parent.send(Server.households.delete())
    expect told(day.bakker) == [seat_given_back]
    day.bakker.parent.send(withdrawing(day.laren))
    expect told(day.bakker) == []
  })
}

const bakkers_offered = "The Bakker family has offered seats to {laren_title}."

const seat_given_back = "The Vries family has given back a seat in your car to {laren_title}. The Vries family now has no seats in your car."

test "the notice of an offer goes when that's withdrawn, and the request stands" {
  play(() => {
    day = MatchDay()
    day.jansen.parent.send(Server.requests.ask(Seen.of(day.laren)))
    day.bakker.parent.send(withdrawing(day.laren, [day.noor]))
    day.bakker.parent.send(offering(day.laren, 3))
    expect told(day.jansen) == [bakkers_offered]
    day.bakker.parent.send(withdrawing(day.laren))
    expect told(day.jansen) == [] and week_of(day.jansen).matches[0].has_asked
    day.bakker.parent.send(offering(day.laren, 3))
    expect told(day.jansen) == [bakkers_offered]
  })
}

test "when two families both drive, a notice about the other goes with its own offer only" {
  play(() => {
    day = MatchDay.with_empty_car()
    day.bakker.parent.send(withdrawing(day.laren))
    day.vries.parent.send(Server.requests.ask(Seen.of(day.laren)))
    day.bakker.parent.send(offering(day.laren, 1))
    day.seat_noor()
    day.vries.parent.send(Server.rides.give_back(day.laren.id, day.bakker.id, day.noor))
    day.vries.parent.send(offering(day.laren, 1))

    // Both notices are about the Bakkers' car.
    day.vries.parent.send(withdrawing(day.laren))
    expect told(day.vries) == [bakkers_offered] and told(day.bakker) == [seat_given_back]
    day.vries.parent.send(offering(day.laren, 1))
    day.bakker.parent.send(withdrawing(day.laren))
    expect told(day.vries) == [] and told(day.bakker) == []
  })
}

// ## When a match is moved

const no_ride =
  "Noor no longer has a ride to {laren_title}, because the match was moved to another day."

const no_offer = "Noor no longer has a ride to {laren_title}, because the offer was withdrawn."

const offer_ended =
  "Your offer of seats to {laren_title} has ended, because the match was moved to another day."

fn changed(when: Str, title: Str = laren_title) -> Text {
  "{title} has changed. It's now on {when}, at Sportpark Laren, 30 minutes away."
}

fn postpone(day: MatchDay, date: Str) -> Fixture {
  day.club.change(day.laren, away("Laren", date, "10:00-11:15"))
}

// The Monday of the week that each notice links to.
fn linked_weeks(family: Family) -> List<Text> {
  family.parent.send(Server.notices.mine()).map(notice => "{notice.day.monday()}")
}

fn notice_saying(family: Family, text: Str) -> ShownNotice {
  listed = family.parent.send(Server.notices.mine())
  copy (listed.first_where(notice => notice.text == text) else panic("they weren't told that"))
}

test "notices outlast the old date of a match that's postponed on the day" {
  play(() => {
    day = MatchDay(seats: 2)
    wait_until(saturday, "06:00")
    _ = postpone(day, "2027-03-20")
    news = changed("Saturday 20 March, 10:00–11:15")
    for (date, time) in [(sunday, "06:00"), ("2027-03-20", "23:14")] {
      wait_until(date, time)
      expect told(day.vries) == [news, no_ride]
      expect told(day.bakker) == [offer_ended, news]
      expect (linked_weeks(day.vries) + linked_weeks(day.bakker)).all(it => it == "2027-03-15")
    }

    wait_until("2027-03-20", "23:15")
    expect told(day.vries) == [] and told(day.bakker) == []
  })
}

test "a notice from before a move follows the match" with test_tabs {
  play(() => {
    day = MatchDay(seats: 2)
    day.bakker.parent.send(withdrawing(day.laren, [day.noor]))
    _ = postpone(day, "2027-03-20")
    wait_until(sunday, "06:00")
    tab = day.vries.parent.open_tab("/")
    expect tab.texts(css(".news a")) == [changed("Saturday 20 March, 10:00–11:15"), no_offer]
    tab.click(no_offer)
    expect tab.is_visible("15 March to 21 March 2027")
  })
}

test "notices go sooner when their match is brought forward" {
  play(() => {
    day = MatchDay(seats: 2)
    _ = day.club.change(day.laren, away("Laren", "2027-03-03", "18:00-19:15"))
    wait_until("2027-03-04", "07:14")
    expect told(day.vries).has(no_ride)
    wait_until("2027-03-04", "07:15")
    expect told(day.vries) == [] and told(day.bakker) == []
  })
}

test "a notice follows a move within one day" {
  play(() => {
    day = MatchDay(seats: 2)
    day.bakker.parent.send(withdrawing(day.laren, [day.noor]))
    _ = day.club.change(day.laren, away("Laren", saturday, "16:00-17:15"))
    wait_until(sunday, "05:14")
    expect told(day.vries).has(no_offer)
    wait_until(sunday, "05:15")
    expect told(day.vries) == []
  })
}

test "a second move takes notices along, and brings no dismissed one back" {
  play(() => {
    day = MatchDay(seats: 2)
    moved = postpone(day, "2027-03-13")
    day.vries.parent.send(Server.notices.dismiss(Seen.of(notice_saying(day.vries, no_ride))))
    _ = day.club.change(moved, away("Laren", "2027-03-20", "10:00-11:15"))
    wait_until("2027-03-15", "09:00")
    expect told(day.vries) == [
      changed("Saturday 20 March, 10:00–11:15", title: "MO12-1 against Laren on Saturday 13 March"),
    ]
    expect told(day.bakker).has(offer_ended)
  })
}

test "a deleted match counts with the times that it last had" {
  play(() => {
    day = MatchDay(seats: 2)
    _ = day.club.set_canceled(postpone(day, "2027-03-20"), true)
    day.club.coach.send(Server.matches.delete(day.laren.id))
    wait_until("2027-03-20", "23:14")
    expect told(day.vries)
      == ["MO12-1 against Laren on Saturday 20 March has been canceled.", no_ride]
    expect linked_weeks(day.vries) == ["2027-03-15", "2027-03-15"]
    wait_until("2027-03-20", "23:15")
    expect told(day.vries) == []
  })
}

test "a notice that was read before a move can still be dismissed" {
  play(() => {
    day = MatchDay(seats: 2)
    day.bakker.parent.send(withdrawing(day.laren, [day.noor]))
    read_earlier = notice_saying(day.vries, no_offer)
    _ = postpone(day, "2027-03-20")
    day.vries.parent.send(Server.notices.dismiss(Seen.of(read_earlier)))
    expect told(day.vries) == [changed("Saturday 20 March, 10:00–11:15")]
  })
}

test "on an open page, a notice's link follows a move, and one press dismisses it" with test_tabs {
  play(() => {
    day = MatchDay(seats: 2)
    day.bakker.parent.send(withdrawing(day.laren, [day.noor]))
    tab = day.vries.parent.open_tab("/")
    _ = postpone(day, "2027-03-20")
    wait(5s)
    expect tab.attribute(css(".news a", text: no_offer), "href") == "/?day=2027-03-20"
    tab.click("Dismiss: {no_offer}")
    expect tab.texts(css(".news a")) == [changed("Saturday 20 March, 10:00–11:15")]
  })
}

test "on an open page, a notice that a move has replaced takes a second press" with test_tabs {
  play(() => {
    day = MatchDay.with_empty_car()
    moved = day.club.change(day.laren, away("Laren", saturday, "16:00-17:15"))
    tab = day.vries.parent.open_tab("/")
    _ = day.club.change(moved, away("Laren", "2027-03-20", "10:00-11:15"))
    wait(5s)
    news = changed("Saturday 20 March, 10:00–11:15")
    tab.click("Dismiss: {news}")
    expect told(day.vries) == [news]
    tab.click("Dismiss: {news}")
    expect told(day.vries) == []
  })
}

// ## When a match is called off, and the car may have left

const may_be_with_them =
  "Your child may already be with the Bakker family, so contact them to agree on the way home."

const bring_them_home = "Any children that you took still need to get home."

// The coach cancels Laren, or moves it to 20 March. Returns the reason that families are given.
fn call_off(day: MatchDay) -> Str {
  if each(true, false) {
    _ = day.club.set_canceled(day.laren, true)
    return "the match was canceled"
  }

  _ = postpone(day, "2027-03-20")
  "the match was moved to another day"
}

test "once it's time to leave, a ride that's called off says who may have the child" {
  play(() => {
    day = MatchDay(seats: 2)
    (time, is_late) = each(("09:29", false), ("09:30", true), ("10:20", true))
    wait_until(saturday, time)
    reason = call_off(day)
    var for_vries = "Noor no longer has a ride to {laren_title}, because {reason}."
    var for_bakker = "Your offer of seats to {laren_title} has ended, because {reason}."
    if is_late {
      for_vries += " {may_be_with_them}"
      for_bakker += " The Vries family had a seat in your car. {bring_them_home}"
    }

    expect told(day.vries).has(for_vries) and told(day.bakker).has(for_bakker)
    expect not told(day.vries).any(text => text.contains("06 2222") or text.contains("Lot"))
    expect not told(day.bakker).any(text => text.contains("06 1111") or text.contains("Noor"))
  })
}

test "that driver reads of each family once, and of none if their car was empty" {
  play(() => {
    day = MatchDay()
    (visser, _) = day.teammate("Visser")
    day.seat_eva()
    _ = seat_sister(day, day.bakker)
    visser.parent.send(offering(day.laren, 1))
    wait_until(saturday, "10:20")
    ended = "Your offer of seats to {laren_title} has ended, because {call_off(day)}."
    expect told(day.bakker)
      .has("{ended} The Vries and Jansen families had seats in your car. {bring_them_home}")
    expect told(visser).has(ended)
    expect told(day.vries).count(text => text.ends_with(may_be_with_them)) == 2
  })
}

test "a ride that ends as late for another reason keeps its usual words" {
  play(() => {
    day = MatchDay(seats: 2)
    wait_until(saturday, "10:20")
    if each(true, false) {
      day.bakker.parent.send(withdrawing(day.laren, [day.noor]))
      expect told(day.vries) == [no_offer]
    } else {
      day.club.admin.send(Server.people.set_disabled(day.bakker.parent_id, true))
      expect told(day.vries)
        == ["Noor no longer has a ride to {laren_title}, because the driver has left the club."]
    }
  })
}
