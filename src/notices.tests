import test_tabs { css }
import server/scenarios { becomes_true, wait }
import ./children
import ./club { Family, away, saturday, sunday }
import ./households
import ./main { play }
import ./matches { Details }
import ./people
import ./rides { Saturday, offering }
import ./week { week_of }

with scenarios

const laren = "MO12-1 against Laren on Saturday 6 March"

pub fn told(family: Family) -> List<Text> {
  family.parent.send(Server.notices.mine()).map(notice => notice.text)
}

test "a team's families are told of a new time or place, and nobody else is" {
  play(() => {
    day = Saturday()
    others = Family("Ander")
    _ = others.add_child("Bas", [day.club.boys])
    game = day.club.change(day.laren, Details { ..day.laren.details, note: "White shirts" })
    expect told(day.vries) == []

    moved = day.club.change(game, away("Laren", saturday, "12:00-13:15", travel: 40))
    expect told(day.vries) == [
      "{laren} has changed. It's now on Saturday 6 March, 12:00–13:15, at Sportpark Laren, 40 minutes away.",
    ]
    expect told(day.bakker) == told(day.vries) and told(others) == []

    canceled = day.club.set_canceled(moved, true)
    expect told(day.vries) == ["{laren} has been canceled."]
    _ = day.club.set_canceled(canceled, false)
    expect told(day.vries) == ["{laren} is back on."]
    wait(24h * 6)
    expect told(day.vries) == []
  })
}

test "a driver is told of a change even after their own child has left the team" {
  play(() => {
    day = Saturday()
    day.bakker.parent.send(Server.children.remove(week_of(day.bakker).matches[0].players[0].id))
    _ = day.club.change(day.laren, away("Laren", saturday, "12:00-13:15"))
    expect told(day.bakker).size == 1 and told(day.bakker) == told(day.vries)
  })
}

test "a family is told however its child loses a seat" {
  play(() => {
    day = Saturday()
    day.seat_noor()
    reason = match each(0..5) {
      0 => {
        day.bakker.parent.send(Server.rides.withdraw(day.laren.id, Seen.of<List<Text>>([day.noor])))
        "the offer was withdrawn"
      }
      1 => {
        _ = day.club.set_canceled(day.laren, true)
        "the match was canceled"
      }
      2 => {
        _ = day.club.change(day.laren, away("Laren", sunday, "10:00-11:15"))
        expect told(day.bakker).has(
          "Your offer of seats to {laren} has ended, because the match was moved to another day."
        )
        "the match was moved to another day"
      }
      3 => {
        day.bakker.parent.send(Server.households.delete())
        "the offer was withdrawn"
      }
      else => {
        day.club.admin.send(Server.people.set_disabled(day.bakker.parent_id, true))
        "the driver has left the club"
      }
    }

    expect told(day.vries).has("Noor no longer has a ride to {laren}, because {reason}.")
  })
}

test "a notice that's no longer true goes" {
  play(() => {
    day = Saturday()
    day.seat_noor()
    _ = day.club.set_canceled(day.club.set_canceled(day.laren, true), false)
    day.bakker.parent.send(offering(day.laren, 1))
    expect not told(day.bakker).any(text => text.contains("has ended"))
    day.seat_noor()
    expect told(day.vries) == ["{laren} is back on."]
  })
}

test "a driver sees a notice arrive, and dismisses only the one that they've read" with test_tabs {
  play(() => {
    day = Saturday()
    tab = day.bakker.parent.open_tab("/")
    day.seat_noor()
    expect becomes_true(
      5s,
      () => tab.texts(css(".news a"))
        == ["The Vries family has taken a seat in your car to {laren}."],
    )

    stale = copy day.bakker.parent.send(Server.notices.mine())[0]
    day.vries.parent.send(Server.rides.give_back(day.laren.id, day.bakker.id, day.noor))
    expect day.bakker.parent.send(Server.notices.dismiss(Seen.of(stale))) fails e
      and e.code == "changed_elsewhere"
    tab.reload()
    tab.click("Dismiss: The Vries family has given back a seat in your car to {laren}.")
    expect tab.count(css(".news")) == 0 and told(day.bakker) == []
  })
}
