import calls { Edit }
import test_tabs { css }
import server/scenarios { becomes_true, wait }
import ./children
import ./club { away, refusal, saturday, sunday }
import ./families { Family, offering, seats_open_to, told, week_of }
import ./households
import ./main { play }
import ./match_day { MatchDay, gooi_title, meeting_place }
import ./notices
import ./rides { Offer }

with scenarios

// What a family sees of others' requests for its first match.
fn asking(family: Family) -> List<Text> {
  week_of(family).matches[0].requests.map(it => "{it.family} {it.seats}")
}

test "a family asks for a seat, a teammate offers one, and the family is told" with test_tabs {
  play(() => {
    (day, smit) = (MatchDay.with_empty_car(), Family("Smit"))
    _ = smit.add_child("Sam", [day.club.boys])
    (tab, teammate) = (day.jansen.parent.open_tab("/"), smit.parent.open_tab("/"))
    expect not tab.is_visible("Ask for a seat to Laren")
    tab.click("Ask for a seat to Gooi")
    expect tab.is_visible("You've asked the team for a seat")
    expect becomes_true(5s, () => teammate.is_visible("The Jansen family is looking for 1 seat"))
    expect asking(day.bakker) == []

    smit.parent.send(offering(day.gooi, 2))
    wait(2s)
    expect tab.texts(css(".news a")) == ["The Smit family has offered seats to {gooi_title}."]
    tab.click("Take a seat for Daan with the Smit family")
    tab.click("Give back Daan's seat")
    tab.click("Give it back")
    expect asking(smit) == []
  })
}

test "a request counts the children who still need a seat, and ends with its reason" {
  play(() => {
    day = MatchDay.with_empty_car()
    _ = day.jansen.add_child("Fien", [day.club.girls])
    day.jansen.parent.send(Server.requests.ask(Seen.of(day.laren)))
    expect asking(day.bakker) == ["Jansen 2"] and asking(day.jansen) == []
    day.seat_eva()
    expect asking(day.bakker) == ["Jansen 1"]

    match each(0..4) {
      0 => day.jansen.parent.send(Server.requests.stop_asking(day.laren.id))
      1 => _ = day.club.set_canceled(day.club.set_canceled(day.laren, true), false)
      2 => wait(24h * 5)
      else => day.jansen.parent.send(Server.households.delete())
    }

    expect asking(day.bakker) == []
  })
}

test "a request ends for good when the last child who needed a seat leaves" {
  play(() => {
    day = MatchDay.with_empty_car()
    (parent, fien) = (day.jansen.parent, day.jansen.add_child("Fien", [day.club.girls]))
    parent.send(Server.requests.ask(Seen.of(day.laren)))
    day.seat_eva()
    if each(true, false) {
      parent.send(Server.children.remove(fien))
    } else {
      was = children.Details { name: "Fien", team_ids: [day.club.girls] }
      _ = parent.send(Server.children.change(fien, Edit.of(was, children.Details { name: "Fien" })))
    }

    parent.send(Server.rides.give_back(day.laren.id, day.bakker.id, day.eva))
    expect asking(day.bakker) == [] and not week_of(day.jansen).matches[0].has_asked
  })
}

test "only a family that needs a seat can ask for one" {
  play(() => {
    day = MatchDay.with_empty_car()
    for game in [day.laren, day.gooi] {
      expect refusal(day.bakker.parent, Server.requests.ask(Seen.of(game)))
        == "None of your children needs a seat to that match."
    }
  })
}

test "a seat that's given back or added is suggested, with no notice to a family that has asked" {
  play(() => {
    day = MatchDay()
    three = Offer { seats: 3, note: meeting_place }
    (one, two) = (Offer { ..three, seats: 1 }, Offer { ..three, seats: 2 })
    _ = day.bakker.parent.send(Server.rides.change_offer(day.laren.id, Edit.of(three, one)))
    day.jansen.parent.send(Server.requests.ask(Seen.of(day.laren)))
    expect seats_open_to(day.jansen) == []
    day.vries.parent.send(Server.rides.give_back(day.laren.id, day.bakker.id, day.noor))
    expect seats_open_to(day.jansen) == [1]
    _ = day.bakker.parent.send(Server.rides.change_offer(day.laren.id, Edit.of(one, two)))
    expect seats_open_to(day.jansen) == [2]
    expect week_of(day.jansen).matches[0].has_asked and told(day.jansen) == []
  })
}

// ## When a coach ends one

fn request_ended(reason: Str) -> Text {
  "Your request for a seat to {gooi_title} has ended, because the match was {reason}."
}

test "a family is told when a new day ends its request, until it asks again" with test_tabs {
  play(() => {
    day = MatchDay()
    tab = day.jansen.parent.open_tab("/")
    tab.click("Ask for a seat to Gooi")
    later = day.club.change(day.gooi, away("Gooi", saturday, "11:30-12:30"))
    expect week_of(day.jansen).matches[1].has_asked
    expect told(day.jansen).size == 1
      and told(day.jansen)[0].starts_with("{gooi_title} has changed.")

    _ = day.club.change(later, away("Gooi", sunday, "11:30-12:30"))
    moved = "{gooi_title} has changed. It's now on Sunday 7 March, 11:30–12:30, at Sportpark Gooi, 30 minutes away."
    tab.reload()
    expect tab.texts(css(".news a")) == [request_ended("moved to another day"), moved]
    tab.click("Ask for a seat to Gooi")
    expect tab.texts(css(".news a")) == [moved] and week_of(day.jansen).matches[1].has_asked
  })
}

test "only a family that was asking is told that a cancellation ended its request" {
  play(() => {
    (day, smit, visser) = (MatchDay(), Family("Smit"), Family("Visser"))
    for family in [smit, visser] { _ = family.add_child("Sam", [day.club.boys]) }
    for family in [day.jansen, visser] {
      family.parent.send(Server.requests.ask(Seen.of(day.gooi)))
    }

    visser.parent.send(Server.requests.stop_asking(day.gooi.id))
    _ = day.club.set_canceled(day.club.set_canceled(day.gooi, true), false)

    back_on = "{gooi_title} is back on. It's on Saturday 6 March, 11:00–12:00, at Sportpark Gooi, 30 minutes away."
    expect told(day.jansen) == [back_on, request_ended("canceled")]
    expect told(smit) == [back_on] and told(visser) == [back_on]

    day.jansen.parent.send(
      Server.notices.dismiss(Seen.of(day.jansen.parent.send(Server.notices.mine())[1]))
    )
    expect told(day.jansen) == [back_on]
  })
}
