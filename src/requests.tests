import calls { Edit }
import test_tabs { css }
import server/scenarios { becomes_true, wait }
import ./children
import ./club { Family, refusal }
import ./households
import ./main { play }
import ./rides { Saturday, offering }
import ./week { week_of }

with scenarios

// What a family sees of others' requests for its first match.
fn asking(family: Family) -> List<Text> {
  week_of(family).matches[0].requests.map(it => "{it.family} {it.seats}")
}

test "a family asks for a seat, a teammate offers one, and the family is told" with test_tabs {
  play(() => {
    (day, smit) = (Saturday(), Family("Smit"))
    _ = smit.add_child("Daan", [day.club.boys])
    (tab, teammate) = (day.vries.parent.open_tab("/"), smit.parent.open_tab("/"))
    expect not tab.is_visible("Ask for a seat to Laren")
    tab.click("Ask for a seat to Kampong")
    expect tab.is_visible("You've asked the team for a seat")
    expect becomes_true(5s, () => teammate.is_visible("The Vries family is looking for 1 seat"))
    expect asking(day.bakker) == []

    smit.parent.send(offering(day.kampong, 2))
    wait(2s)
    expect tab.texts(css(".news a"))
      == ["The Smit family has offered seats to JO10-2 against Kampong on Saturday 6 March."]
    tab.click("Take a seat for Sem with the Smit family")
    tab.click("Give back Sem's seat")
    tab.click("Give it back")
    expect asking(smit) == []
  })
}

test "a request counts the children who still need a seat, and ends with its reason" {
  play(() => {
    day = Saturday()
    _ = day.vries.add_child("Fien", [day.club.girls])
    day.vries.parent.send(Server.requests.ask(Seen.of(day.laren)))
    expect asking(day.bakker) == ["Vries 2"] and asking(day.vries) == []
    day.seat_noor()
    expect asking(day.bakker) == ["Vries 1"]

    match each(0..4) {
      0 => day.vries.parent.send(Server.requests.stop_asking(day.laren.id))
      1 => _ = day.club.set_canceled(day.club.set_canceled(day.laren, true), false)
      2 => wait(24h * 5)
      else => day.vries.parent.send(Server.households.delete())
    }

    expect asking(day.bakker) == []
  })
}

test "a request ends for good when the last child who needed a seat leaves" {
  play(() => {
    day = Saturday()
    (parent, fien) = (day.vries.parent, day.vries.add_child("Fien", [day.club.girls]))
    parent.send(Server.requests.ask(Seen.of(day.laren)))
    day.seat_noor()
    if each(true, false) {
      parent.send(Server.children.remove(fien))
    } else {
      was = children.Details { name: "Fien", team_ids: [day.club.girls] }
      _ = parent.send(Server.children.change(fien, Edit.of(was, children.Details { name: "Fien" })))
    }

    parent.send(Server.rides.give_back(day.laren.id, day.bakker.id, day.noor))
    expect asking(day.bakker) == [] and not week_of(day.vries).matches[0].has_asked
  })
}

test "only a family that needs a seat can ask for one" {
  play(() => {
    day = Saturday()
    for game in [day.laren, day.kampong] {
      expect refusal(day.bakker.parent, Server.requests.ask(Seen.of(game)))
        == "None of your children needs a seat to that match."
    }
  })
}
