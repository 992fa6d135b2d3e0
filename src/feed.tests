import test_tabs
import server/scenarios { anonymous }
import ./account
import ./children
import ./club { away, sunday, wait_until }
import ./families { Family, feed_values, invitation_from, link_for, marking }
import ./main { play }
import ./match_day { MatchDay }
import ./matches
import ./parents
import ./people { invited }

with scenarios

test "a feed has the family's matches, and follows their clashes and rides" {
  play(() => {
    day = MatchDay.with_empty_car()
    _ = day.club.post(day.club.juniors, away("Others", sunday, "10:00-11:00"))
    _ = day.club.set_canceled(
      day.club.post(day.club.boys, away("SCHC", "2027-06-05", "10:00-11:00")),
      true,
    )
    link = link_for(day.jansen)
    expect anonymous().get(link).header("content-type") == "text/calendar; charset=utf-8"
    expect feed_values(link, "SUMMARY") == [
      "Short of a driver! Eva: MO12-1 against Laren",
      "Short of a driver! Daan: JO10-2 against Gooi",
      "Canceled: Daan: JO10-2 against SCHC",
    ]
    expect feed_values(link, "DTSTART")
      == ["20270306T090000Z", "20270306T100000Z", "20270605T080000Z"]
    expect feed_values(link, "DTEND")[0] == "20270306T101500Z"
    expect feed_values(link, "STATUS") == ["CONFIRMED", "CONFIRMED", "CANCELLED"]

    day.seat_eva()
    expect feed_values(link, "SUMMARY")[0] == "Eva: MO12-1 against Laren"
    expect feed_values(link, "DESCRIPTION")[0]
      == `Leave 09:30\, back 11:45.\nEva rides with the Bakker family.`
  })
}

test "a feed gives a child's plan, and drops the clash that it has solved" {
  play(() => {
    day = MatchDay()
    link = link_for(day.jansen)
    day.jansen.parent.send(marking(day.gooi, day.daan, :own_way))
    expect feed_values(link, "SUMMARY")
      == ["Eva: MO12-1 against Laren", "Daan (Own way): JO10-2 against Gooi"]
    expect feed_values(link, "DESCRIPTION")[1]
      == `Leave 10:30\, back 12:30.\nDaan is marked “Own way”.`
  })
}

test "a feed keeps a match that the family only drives to, with the coach's note" {
  play(() => {
    day = MatchDay()
    _ = day.club.change(day.laren, matches.Details { ..day.laren.details, note: "White shirts" })
    day.bakker.parent.send(Server.children.remove(day.lot))
    link = link_for(day.bakker)
    expect feed_values(link, "SUMMARY") == ["MO12-1 against Laren"]
    expect feed_values(link, "DESCRIPTION")
      == [`Leave 09:30\, back 11:45.\nYou've offered seats.\nWhite shirts`]
  })
}

test "a feed's oldest match keeps its clash with one that has just dropped out" {
  play(() => {
    link = link_for(MatchDay.with_empty_car().jansen)
    wait_until("2027-04-03", "11:30")
    expect feed_values(link, "SUMMARY") == ["Short of a driver! Daan: JO10-2 against Gooi"]
  })
}

test "a link stops working when it's turned off, or its parent is removed or disabled" {
  play(() => {
    (day, (bo, bo_id)) = (MatchDay.with_empty_car(), invited("Bo"))
    bo.send(Server.parents.accept(invitation_from(day.jansen.parent)))
    link = link_for(Family { id: day.jansen.id, parent: bo, parent_id: bo_id })
    expect anonymous().get(link).status() == 200
    match each(0..3) {
      0 => bo.send(Server.feed.stop())
      1 => {
        day.jansen.parent.send(Server.parents.remove(bo_id))
        bo.send(Server.parents.accept(invitation_from(day.bakker.parent)))
      }
      else => day.club.admin.send(Server.people.set_disabled(bo_id, true))
    }

    expect anonymous().get(link).status() == 404
  })
}

test "a link still works after its parent has changed their password" {
  play(() => {
    vries = MatchDay().vries
    link = link_for(vries)
    vries.parent.send(Server.account.change_password("a-password", "another-password"))
    expect feed_values(link, "SUMMARY") == ["Noor: MO12-1 against Laren"]
  })
}

test "a parent gets their link from the household's screen" with test_tabs {
  play(() => {
    family = Family("Vries")
    tab = family.parent.open_tab("/household")
    tab.click("Get a calendar link")
    expect tab.value("Calendar link") == "https://page.test{link_for(family)}"
    tab.click("Turn off")
    expect tab.is_visible("Get a calendar link")
  })
}
