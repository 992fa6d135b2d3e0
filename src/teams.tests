import test_tabs { css }
import server/scenarios { anonymous }
import ./account { signed_in }
import ./main { play }
import ./people { invited }

with scenarios

test "staff add teams, which are listed by name" with test_tabs {
  play(() => {
    office = signed_in("admin").open_tab("/teams")
    expect office.is_visible("The club has no teams yet.")
    for name in ["MO12-1", "JO10-2", "mo12-1 "] {
      office.type("New team", name)
      office.click("Add team")
    }

    expect office.is_visible("There's already a team with that name.")
    expect office.texts(css(".team-card h2")) == ["JO10-2", "MO12-1"]
  })
}

test "a member can't add a team, and a visitor can't see them" with test_tabs {
  play(() => {
    (ann, _) = invited("ann")
    expect not ann.open_tab("/teams").is_visible("Add team")
    expect ann.send(Server.teams.add("Ours")) fails e and e.kind is :forbidden
    expect anonymous().send(Server.teams.list()) fails e and e.kind is :signed_out
  })
}
