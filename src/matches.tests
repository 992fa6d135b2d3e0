import test_tabs { BrowserTab, css }
import server/scenarios { wait }
import ./club { Club, away, refusal, saturday, sunday }
import ./main { play }
import ./people { invited }
import ./teams { appoint }

with scenarios

test "a schedule has just its team's matches, in order, with the times to leave and be back" {
  play(() => {
    club = Club()
    _ = club.post(club.girls, away("Kampong", sunday, "00:15-01:30", travel: 45))
    _ = club.post(club.girls, away("Laren", saturday, "10:00-11:15", travel: 20))
    _ = club.post(club.boys, away("Gooische", saturday, "10:00-11:15"))
    schedule = invited("ann").0.send(Server.matches.schedule(club.girls)).map(row => row.fixture)
    expect schedule.map(it => "{it.details.opponent} {it.leaves} {it.is_back}") == [
      "Laren 2027-03-06T09:40:00 2027-03-06T11:35:00",
      "Kampong 2027-03-06T23:30:00 2027-03-07T02:15:00",
    ]
  })
}

test "a match needs a sensible time" {
  play(() => {
    club = Club()
    _ = club.post(club.girls, away("Laren", saturday, "10:00-11:15"))
    for (date, hours, reason) in [
      (sunday, "11:00-11:00", "A match has to end after it starts."),
      ("2027-03-01", "08:30-09:45", "That time has already passed."),
      ("0000-01-01", "00:00-00:01", "That time has already passed."),
      ("2028-03-06", "10:00-11:00", "That's more than a year from now."),
      ("9999-12-31", "23:00-23:59", "That's more than a year from now."),
      ("2027-03-28", "02:30-04:00", "The clocks skip that time, as summer time begins."),
      (saturday, "11:14-12:00", "The team already plays Laren at that time."),
      (saturday, "09:00-10:01", "The team already plays Laren at that time."),
      (saturday, "11:15-12:00", ""),
      (saturday, "09:00-10:00", ""),
    ] {
      expect refusal(club.coach, Server.matches.post(club.girls, away("SCHC", date, hours)))
        == reason
    }
  })
}

test "only a team's own coaches and staff change its matches" {
  play(() => {
    (club, (other_coach, other_id)) = (Club(), invited("lex"))
    _ = club.admin.send(appoint(club.admin.send(Server.teams.add("H1")), "H1", other_id))
    game = club.post(club.girls, away("Laren", saturday, "10:00-11:15"))
    moved = Edit.of(game.details, away("Laren", sunday, "10:00-11:15"))
    reason = "Only this team's coaches can change its matches."
    expect refusal(other_coach, Server.matches.post(club.boys, game.details)) == reason
    expect refusal(other_coach, Server.matches.change(game.id, moved)) == reason
    expect refusal(other_coach, Server.matches.set_canceled(Seen.of(game), true)) == reason
    expect refusal(other_coach, Server.matches.delete(game.id)) == reason
    expect refusal(club.admin, Server.matches.change(game.id, moved)) == ""
  })
}

test "a screen that's out of date can't change or cancel a match" {
  play(() => {
    club = Club()
    game = club.post(club.girls, away("Laren", saturday, "10:00-11:15"))
    _ = club.change(game, away("Laren", sunday, "10:00-11:15"))
    expect club.change(game, game.details) fails e and e.code == "changed_elsewhere"
    expect club.set_canceled(game, true) fails e and e.code == "changed_elsewhere"
  })
}

test "a canceled match can be put back on if its time is still free, or else deleted" {
  play(() => {
    club = Club()
    game = club.post(club.girls, away("Laren", saturday, "10:00-11:15"))
    expect refusal(club.coach, Server.matches.delete(game.id))
      == "Only a canceled match can be deleted."
    expect refusal(club.admin, Server.teams.remove(club.girls))
      == "A team that has matches can't be removed."
    expect club.set_canceled(club.set_canceled(game, true), false) == game

    canceled = club.set_canceled(game, true)
    expect club.change(canceled, game.details) fails e and e.message.contains("is canceled")
    other = club.post(club.girls, away("SCHC", saturday, "10:30-11:45"))
    expect club.set_canceled(canceled, false) fails e and e.message.contains("already plays SCHC")
    club.coach.send(Server.matches.delete(game.id))
    expect club.coach.send(Server.matches.schedule(club.girls)).map(row => row.fixture) == [other]
  })
}

test "a match that's over can't be changed" {
  play(() => {
    club = Club()
    game = club.post(club.girls, away("Laren", "2027-03-01", "11:00-12:00"))
    wait(2h)
    expect club.set_canceled(game, true) fails e and e.message == "That match is over."
    expect club.change(game, away("Laren", sunday, "11:00-12:00")) fails e
      and e.message == "That match is over."
  })
}

// ## Through the page

fn fill_in_match(tab: BrowserTab) {
  tab.click("Post a match")
  tab.type("Opponent", "Laren")
  tab.type("Place", "Schapendrift 66, Laren")
  tab.type("Date", saturday)
  tab.type("Starts", "10:00")
  tab.type("Ends", "11:15")
  tab.type("Minutes of travel, each way", "25")
}

test "a coach posts a match, moves it, cancels it and deletes it" with test_tabs {
  play(() => {
    club = Club()
    tab = club.coach.open_tab("/teams/{club.girls}")
    fill_in_match(tab)
    tab.type("Ends", "09:15")
    tab.click("Post match")
    expect tab.is_visible("A match has to end after it starts.")
    tab.type("Ends", "11:15")
    tab.click("Post match")
    expect tab.texts(css("tbody td"))[..5]
      == ["Sat 6 Mar", "10:00–11:15", "Laren Away", "Schapendrift 66, Laren", "25 min"]

    tab.click("Change the match on Sat 6 Mar at 10:00")
    tab.click("Edit")
    tab.type("Date", sunday)
    expect tab.screen().contains("Moving it to another day ends the rides")
    tab.click("Save")
    tab.click("Change the match on Sun 7 Mar at 10:00")
    tab.click("Cancel match")
    tab.click("Call it off")
    expect tab.is_visible("Canceled")
    tab.click("Change the match on Sun 7 Mar at 10:00")
    tab.click("Delete")
    expect tab.is_visible("No matches are coming up.")
  })
}

test "a match is posted once, whatever the network does" with test_tabs {
  play(() => {
    club = Club()
    tab = club.coach.open_tab("/teams/{club.girls}")
    fill_in_match(tab)
    tab.set_network(each(:lost_request(1), :lost_reply(1), :repeat(5s)))
    tab.click("Post match")
    wait(45s)
    expect tab.count(css("tbody tr")) == 1 and tab.count(css("dialog")) == 0
  })
}

test "a parent sees the schedule, with no buttons, and played matches apart" with test_tabs {
  play(() => {
    club = Club()
    _ = club.post(club.girls, away("Kampong", "2027-03-01", "10:30-11:00"))
    _ = club.post(club.girls, away("Laren", "2027-04-03", "10:00-11:15"))
    wait(1h)
    tab = invited("ann").0.open_tab("/teams/{club.girls}")
    expect tab.texts(css("tbody td"))[..2] == ["Sat 3 Apr", "10:00–11:15"]
    expect tab.count(css("tbody tr")) == 1
    expect not tab.is_visible("Post a match") and tab.count(css("tbody button")) == 0
    tab.click("Played")
    expect tab.texts(css("tbody td"))[0] == "Mon 1 Mar" and tab.count(css("tbody tr")) == 1
  })
}
