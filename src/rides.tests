import tasks
import server/scenarios { kill, start, wait }
import ./children
import ./club { away, refusal, saturday, sunday }
import ./families {
  Family, clashes_in, invitation_from, offering, seats_open_to, taking, told, week_of, withdrawing,
}
import ./households
import ./main { play }
import ./match_day { MatchDay, meeting_place }
import ./parents
import ./people { invited }

with scenarios

fn has_clash(day: MatchDay) -> Bool { not clashes_in(week_of(day.jansen)).is_empty() }

test "a seat ends a clash, until it's given back or the offer is withdrawn" {
  play(() => {
    day = MatchDay.with_empty_car()
    expect clashes_in(week_of(day.jansen)) == ["10:30–11:45 Laren Gooi"]
    day.seat_eva()
    expect not has_clash(day)
    day.jansen.parent.send(Server.rides.give_back(day.laren.id, day.bakker.id, day.eva))
    expect has_clash(day)

    day.seat_eva()
    expect refusal(day.bakker.parent, withdrawing(day.laren))
      == "Your passengers have changed. Have a look before you withdraw."
    day.bakker.parent.send(withdrawing(day.laren, [day.eva]))
    expect has_clash(day)
  })
}

test "when four families go for the last seats at once, each seat goes to just one" {
  play(() => {
    seats = each(1, 2)
    day = MatchDay.with_empty_car(seats: seats)
    rivals = [(day.vries, day.noor), day.teammate("Aal"), day.teammate("Bos"), day.teammate("Cox")]
    simulate(only: [], () => {
      replies = tasks.map_index(
        4,
        i => rivals[i].0.parent.post_call(taking(day.laren, day.bakker, rivals[i].1)),
      )
      expect replies.count(reply => reply.status() == 200) == seats
      expect replies.count(reply => reply.contains("Someone has just taken the last seat."))
        == 4 - seats
      for i, (family, _) in rivals {
        expect week_of(family).matches[0].needs_driver == (replies[i].status() != 200)
      }
    })
  })
}

test "a child who is put in two cars at once gets one seat" {
  play(() => {
    day = MatchDay.with_empty_car()
    day.vries.parent.send(offering(day.laren, 1))
    drivers = [day.bakker, day.vries]
    simulate(only: [], () => {
      replies =
        tasks.map_index(2, i => day.jansen.parent.post_call(taking(day.laren, drivers[i], day.eva)))
      expect replies.count(reply => reply.status() == 200) == 1
      for i, driver in drivers {
        expect week_of(driver).matches[0].own_car?.riders.size == Int(replies[i].status() == 200)
      }
    })
  })
}

test "a seat that's taken as its offer is withdrawn is either refused or kept" {
  play(() => {
    day = MatchDay.with_empty_car()
    senders = [day.jansen.parent, day.bakker.parent]
    sent = [taking(day.laren, day.bakker, day.eva), withdrawing(day.laren)]

    simulate(only: [], () => {
      worked = tasks.map_index(2, i => senders[i].post_call(sent[i]).status() == 200)
      expect worked[0] != worked[1] and has_clash(day) == worked[1]
    })
  })
}

test "a seat is taken once, even if the server crashes or its disk fails" {
  play(() => {
    day = MatchDay.with_empty_car(seats: 2)
    (visser, child_id) = day.teammate("Visser")
    same_call = day.jansen.parent.with_header("idempotency-key", "first-seat")
    _ = simulate(() => same_call.post_call(taking(day.laren, day.bakker, day.eva)))
    same_call.send(taking(day.laren, day.bakker, day.eva))
    kill()
    start([])
    expect not has_clash(day)
    visser.parent.send(taking(day.laren, day.bakker, child_id))
  })
}

test "a seat is only for one's own child, in that team, who has no other way there" {
  play(() => {
    day = MatchDay.with_empty_car(seats: 3)
    (parent, (visser, child_id)) = (day.jansen.parent, day.teammate("Visser"))
    expect refusal(parent, taking(day.laren, day.bakker, child_id))
      == "That child isn't in your household."
    expect refusal(parent, taking(day.laren, day.bakker, day.daan))
      == "Daan doesn't play in that team."
    expect refusal(parent, taking(day.gooi, day.bakker, day.daan))
      == "That offer has been withdrawn."

    visser.parent.send(offering(day.laren, 1))
    expect refusal(visser.parent, taking(day.laren, day.bakker, child_id))
      .contains("driving to this match yourself")
    day.seat_eva()
    expect refusal(parent, taking(day.laren, visser, day.eva)) == "Eva already has a seat."
    expect refusal(visser.parent, Server.rides.give_back(day.laren.id, day.bakker.id, day.eva))
      == "Your child no longer has that seat."
  })
}

test "seats are offered once, by a family that's going and can drive" {
  play(() => {
    day = MatchDay.with_empty_car(seats: 3)
    (driver, walkers) = (day.bakker.parent, Family("Loper", drivers: 0))
    child_id = walkers.add_child("Pim", [day.club.girls])
    day.seat_eva()
    expect refusal(driver, offering(day.laren, 2)) == "You've already offered seats to this match."
    expect refusal(driver, offering(day.gooi, 2)).contains("your own children's matches")
    expect refusal(walkers.parent, offering(day.laren, 2)) == "Your household has no drivers."
    expect refusal(day.jansen.parent, offering(day.laren, 2)).contains("Give that back first.")

    walkers.parent.send(taking(day.laren, day.bakker, child_id))
    was = Offer { seats: 3, note: meeting_place }
    expect refusal(driver, Server.rides.change_offer(day.laren.id, Edit.of(was, Offer {
      seats: 1,
    }))) == "2 seats have been taken already."

    expect refusal(driver, Server.rides.change_offer(day.laren.id, Edit.of(was, Offer {
      seats: 2,
    }))) == ""
  })
}

test "a family that could no longer offer seats can't add any, but can still change its offer" {
  play(() => {
    day = MatchDay.with_empty_car(seats: 2)
    driver = day.bakker.parent
    reason = if each(true, false) {
      _ = day.bakker.add_child("Tess", [day.club.juniors])
      later = day.club.post(day.club.juniors, away("SCHC", saturday, "14:00-15:00"))
      driver.send(offering(later, 1))
      _ = day.club.change(later, away("SCHC", saturday, "10:00-11:00"))
      "You don't have enough drivers, since you've also offered seats to MO16-3 against SCHC on Saturday 6 March."
    } else {
      driver.send(Server.children.remove(week_of(day.bakker).matches[0].players[0].id))
      "You can only offer seats to your own children's matches."
    }

    var saved = Offer { seats: 2, note: meeting_place }
    more = Edit.of(saved, Offer { seats: 3 })
    expect refusal(driver, Server.rides.change_offer(day.laren.id, more)) == reason
    for typed in [Offer { seats: 2, note: "From the station" }, Offer { seats: 1 }] {
      saved = driver.send(Server.rides.change_offer(day.laren.id, Edit.of(saved, typed)))
      expect saved == typed
    }
  })
}

test "seats close when it's time to leave, and stay as they were once the match is over" {
  play(() => {
    day = MatchDay.with_empty_car(seats: 2)
    (visser, child_id) = day.teammate("Visser")
    wait(24h * 5 - 31m)
    day.seat_eva()
    wait(1m)
    for late in [taking(day.laren, day.bakker, child_id), offering(day.laren, 1)] {
      expect refusal(visser.parent, late) == "It's past the time to leave for that match."
    }

    wait(2h)
    expect refusal(day.jansen.parent, Server.rides.give_back(day.laren.id, day.bakker.id, day.eva))
      == "That match is over."
    expect refusal(day.bakker.parent, withdrawing(day.laren, [day.eva])) == "That match is over."
  })
}

test "rides survive a new time, but not a new day or a cancellation" {
  play(() => {
    day = MatchDay.with_empty_car(seats: 2)
    (visser, child_id) = day.teammate("Visser")
    day.seat_eva()
    later = day.club.change(day.laren, away("Laren", saturday, "10:30-11:45"))
    expect not has_clash(day)
    expect refusal(visser.parent, taking(day.laren, day.bakker, child_id))
      .contains("has just changed")

    if each(true, false) {
      _ = day.club.change(
        day.club.change(later, away("Laren", sunday, "10:30-11:45")),
        later.details,
      )
    } else {
      canceled = day.club.set_canceled(later, true)
      expect refusal(visser.parent, offering(canceled, 1)) == "That match has been canceled."
      _ = day.club.set_canceled(canceled, false)
    }

    expect has_clash(day)
    expect refusal(visser.parent, taking(later, day.bakker, child_id))
      == "That offer has been withdrawn."
  })
}

test "a child who leaves the team, or the app, frees their seat" {
  play(() => {
    day = MatchDay.with_empty_car()
    (parent, (visser, child_id)) = (day.jansen.parent, day.teammate("Visser"))
    day.seat_eva()
    was = children.Details { name: "Eva", team_ids: [day.club.girls] }
    renamed = children.Details { ..was, name: "Evie" }
    _ = parent.send(Server.children.change(day.eva, Edit.of(was, renamed)))
    expect not has_clash(day)

    match each(0..3) {
      0 => _ = parent.send(Server.children.change(day.eva, Edit.of(renamed, children.Details {
        name: "Eva",
      })))
      1 => parent.send(Server.children.remove(day.eva))
      else => parent.send(Server.households.delete())
    }

    visser.parent.send(taking(day.laren, day.bakker, child_id))
  })
}

test "an offer stays a trip without the driver's own child, and ends if they leave the club" {
  play(() => {
    day = MatchDay.with_empty_car()
    day.seat_eva()
    lot = week_of(day.bakker).matches[0].players[0].id
    day.bakker.parent.send(Server.children.remove(lot))
    expect week_of(day.bakker).matches.map(game => game.needs_driver) == [true]
      and not has_clash(day)

    if each(true, false) {
      day.bakker.parent.send(Server.households.delete())
    } else {
      day.club.admin.send(Server.people.set_disabled(day.bakker.parent_id, true))
    }

    expect has_clash(day)
  })
}

test "an offer stands for as long as one of its parents can sign in" {
  play(() => {
    (day, (bo, bo_id)) = (MatchDay.with_empty_car(), invited("Bo"))
    bo.send(Server.parents.accept(invitation_from(day.bakker.parent)))
    day.seat_eva()
    day.club.admin.send(Server.people.set_disabled(day.bakker.parent_id, true))
    expect not has_clash(day)
    bo.send(Server.parents.remove(bo_id))
    expect has_clash(day)
  })
}

test "a child in two teams can have seats to two matches that overlap" {
  play(() => {
    day = MatchDay()
    was = children.Details { name: "Noor", team_ids: [day.club.girls] }
    in_both = children.Details { ..was, team_ids: [day.club.girls, day.club.boys] }
    _ = day.vries.parent.send(Server.children.change(day.noor, Edit.of(was, in_both)))
    day.jansen.parent.send(offering(day.gooi, 1))
    day.vries.parent.send(taking(day.gooi, day.jansen, day.noor))
    shown = week_of(day.vries)
    expect shown.matches.map(game => game.players[0].ride?.family else "") == ["Bakker", "Jansen"]
    expect shown.clashes == []
  })
}

test "a family whose only parent is disabled keeps its seat, and the driver isn't told" {
  play(() => {
    day = MatchDay()
    heard = told(day.bakker)
    day.club.admin.send(Server.people.set_disabled(day.vries.parent_id, true))
    riders = week_of(day.bakker).matches[0].own_car?.riders else []
    expect riders.map(it => it.name) == ["Noor"] and told(day.bakker) == heard
    expect seats_open_to(day.jansen) == [2]
  })
}
