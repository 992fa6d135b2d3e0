import test_tabs { css }
import server/scenarios { anonymous }
import ./account { joined, signed_in }
import ./club { Club, away, saturday, sunday }
import ./households { pick_or_clear }
import ./main { play }
import ./people { id_of, invited }

with scenarios

test "staff add teams, which are listed by name" with test_tabs {
  play(() => {
    office = signed_in("admin").open_tab("/teams")
    expect office.is_visible("The club has no teams yet.")
    for name in ["MO12-1", "JO10-2", "mo12-1 "] {
      office.type("New team", name)
      office.click("Add team")
    }

    expect office.is_visible("There's already a team with that name.")
    expect office.texts(css(".team-card h2")) == ["JO10-2", "MO12-1"]
  })
}

test "a member can't add a team, and a visitor can't see them" with test_tabs {
  play(() => {
    (ann, _) = invited("ann")
    expect not ann.open_tab("/teams").is_visible("Add team")
    expect ann.send(Server.teams.add("Ours")) fails e and e.kind is :forbidden
    expect anonymous().send(Server.teams.list()) fails e and e.kind is :signed_out
  })
}

test "staff rename a team and choose its coach, and then remove it" with test_tabs {
  play(() => {
    (admin, (kim, _)) = (signed_in("admin"), invited("Kim"))
    office = admin.open_tab("/teams/{admin.send(Server.teams.add("MO12"))}")
    expect office.is_visible("No coach yet")
    office.click("Team settings")
    office.type("Name", "MO12-1")
    office.type("Coaches", "ki")
    office.click(css("[role=option]"))
    office.click("Save")
    expect office.texts(css("h1")) == ["MO12-1"] and office.is_visible("Coached by Kim")
    expect kim.open_tab("/teams").is_visible("You coach")

    office.click("Team settings")
    office.click("Remove team")
    office.click("Remove")
    expect office.is_visible("The club has no teams yet.")
  })
}

test "a coach who is typed but not picked stops the save" with test_tabs {
  play(() => {
    (admin, _) = (signed_in("admin"), invited("Marit"))
    office = admin.open_tab("/teams/{admin.send(Server.teams.add("MO12"))}")
    office.click("Team settings")
    office.type("Name", "MO12-1")
    office.type("Coaches", "Marit")
    office.click("Save")
    expect office.texts(css("h1")) == ["MO12"] and office.is_visible(pick_or_clear)
    expect office.value("Name") == "MO12-1" and office.value("Coaches") == "Marit"
    office.click("Coaches")
    office.click(css("[role=option]"))
    office.click("Save")
    expect office.texts(css("h1")) == ["MO12-1"] and office.is_visible("Coached by Marit")
  })
}

test "staff who pick an eleventh coach are told the limit" with test_tabs {
  play(() => {
    admin = signed_in("admin")
    office = admin.open_tab("/teams/{admin.send(Server.teams.add("MO12"))}")
    emails = List.filled_by(11, i => "coach{i}@example.com")
    for email in emails { admin.send(Server.people.invite("Coach", email, :member)) }
    office.click("Team settings")
    for email in emails {
      office.type("Coaches", email)
      office.click(css("[role=option]"))
    }

    office.click("Save")
    expect office.is_visible("A team can have up to 10 coaches.")
  })
}

test "only staff choose coaches, and only from those who have been let in" {
  play(() => {
    (admin, (kim, kim_id), _) = (signed_in("admin"), invited("kim"), joined("mal"))
    id = admin.send(Server.teams.add("MO12-1"))
    expect kim.send(appoint(id, "MO12-1", kim_id)) fails e and e.kind is :forbidden
    expect kim.send(Server.teams.remove(id)) fails e and e.kind is :forbidden
    expect admin.send(appoint(id, "MO12-1", id_of(admin, "mal"))) fails e
      and e.message == "A coach has to be someone whom the club has let in."
  })
}

test "the list gives each team's next match that's on, and can be searched" with test_tabs {
  play(() => {
    club = Club()
    _ = club.post(club.girls, away("Kampong", "2027-03-13", "09:00-10:00"))
    _ = club.post(club.girls, away("Laren", sunday, "10:00-11:00"))
    _ = club.set_canceled(club.post(club.girls, away("SCHC", saturday, "10:00-11:00")), true)
    tab = club.coach.open_tab("/teams")
    tab.type("Find a team", "mo")
    expect tab.texts(css(".next-match"))
      == ["Sun 7 Mar, 10:00 against Laren", "No matches coming up"]
  })
}

// The call that gives a team its first coach.
pub fn appoint(id: Str, name: Name, coach_id: Str) -> calls.ExportCall<Settings> {
  Server.teams.change(
    id,
    Edit.of(Settings { name, coach_ids: [] }, Settings { name, coach_ids: [coach_id] }),
  )
}
