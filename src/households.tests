import test_tabs { css }
import server/scenarios
import ./children
import ./club { Club, refusal }
import ./families { Family, week_of }
import ./main { play }
import ./match_day { MatchDay }
import ./people { invited }
import ./teams

with scenarios

test "a member starts one household, and sees only that" {
  play(() => {
    (club, (ann, _)) = (Club(), invited("Ann"))
    _ = Family("Bakker", drivers: 2).add_child("Sem", [club.boys])
    expect ann.send(Server.households.mine()) is none
    expect refusal(ann, Server.children.add(children.Details { name: "Noor" }))
      == "Set up your household first."

    details = Details { name: "De Vries", drivers: 0, phone: "06 1234 5678" }
    ann.send(Server.households.start(details))
    expect refusal(ann, Server.households.start(details)) == "You already have a household."
    mine = ann.send(Server.households.mine()) else panic("it was just started")
    expect mine.details == details and mine.children.is_empty()
    expect mine.parents.map(parent => parent.name) == ["Ann"]
  })
}

test "nobody else can change or remove a child, not even an admin" {
  play(() => {
    (club, bakker, visser) = (Club(), Family("Bakker"), Family("Visser"))
    club.admin.send(Server.households.start(Details { name: "Admin" }))
    sem = bakker.add_child("Sem", [club.boys])
    listed = children.Details { name: "Sem", team_ids: [club.boys] }
    for stranger in [visser.parent, club.admin] {
      expect stranger.send(Server.children.change(sem, Edit.of(listed, listed))) fails e
        and e.kind is :not_found
      expect stranger.send(Server.children.remove(sem)) fails e and e.kind is :not_found
    }
  })
}

test "a child's teams have to exist, and stay while the child is in them" {
  play(() => {
    (club, bakker) = (Club(), Family("Bakker"))
    expect bakker.add_child("Sem", ["gone"]) fails e and e.message == "That team has been removed."
    expect bakker.add_child("Sem", [club.boys, club.boys]) fails e
      and e.message == "A team is listed twice."
    sem = bakker.add_child("Sem", [club.boys])
    expect refusal(club.admin, Server.teams.remove(club.boys))
      == "A team that has players can't be removed."
    bakker.parent.send(Server.children.remove(sem))
    club.admin.send(Server.teams.remove(club.boys))
  })
}

test "a household lists at most twelve children" {
  play(() => {
    bakker = Family("Bakker")
    for number in 1..=12 { _ = bakker.add_child("Child {number}", []) }
    expect bakker.add_child("One more", []) fails e and e.message.contains("up to 12")
  })
}

test "a parent sets up a household, and lists a child who plays in two teams" with test_tabs {
  play(() => {
    (_, tab) = (Club(), invited("Ann").0.open_tab("/household"))
    tab.type("Family name", "De Vries")
    tab.type("Drivers", "12")
    tab.type("Phone", "call me")
    tab.click("Continue")
    expect tab.is_visible("Enter from 0 to 9 drivers.")
    expect tab.is_visible("Enter a phone number, such as 06 1234 5678.")
    tab.type("Drivers", "2")
    tab.type("Phone", "")
    tab.click("Continue")
    expect tab.is_visible("The De Vries family") and tab.value("Drivers") == "2"

    tab.click("Add a child")
    tab.type("First name", "Noor")
    tab.type("Plays in", "mo12")
    tab.click(css("[role=option]"))
    tab.click("Save")
    tab.click("Edit Noor")
    tab.type("Plays in", "mo16")
    tab.click(css("[role=option]"))
    tab.click("Save")
    expect tab.texts(css(".children li > :not(button)")) == ["Noor", "MO12-1 and MO16-3"]

    tab.click("Remove Noor")
    tab.click(css("dialog button", text: "Remove"))
    expect tab.count(css(".children li")) == 0
  })
}

test "a parent who picks a fifth team is told the limit, and can swap one out" with test_tabs {
  play(() => {
    (club, family) = (Club(), Family("Vries"))
    indoor = club.admin.send(Server.teams.add("Zaal 1"))
    _ = club.admin.send(Server.teams.add("Zaal 2"))
    _ = family.add_child("Noor", [club.girls, club.boys, club.juniors, indoor])
    tab = family.parent.open_tab("/household")
    tab.click("Edit Noor")
    tab.type("Plays in", "zaal 2")
    tab.click(css("[role=option]"))
    tab.click("Save")
    expect tab.is_visible("A child can be in up to 4 teams.")

    tab.click("Remove: JO10-2")
    tab.click("Save")
    expect tab.texts(css(".children li > div")) == ["MO12-1, MO16-3, Zaal 1 and Zaal 2"]
  })
}

pub const pick_or_clear = "Pick from the list, or clear this field."

test "a team that's typed but not picked stops the save, until it's picked or erased"
    with test_tabs {
  play(() => {
    day = MatchDay()
    tab = day.vries.parent.open_tab("/household")
    tab.click("Add a child")
    tab.type("First name", "Tess")
    tab.type("Plays in", "MO12-1")
    tab.click("Save")
    expect tab.count(css(".children li")) == 1 and tab.is_visible(pick_or_clear)
    expect tab.value("First name") == "Tess" and tab.value("Plays in") == "MO12-1"
    tab.click("Plays in")
    tab.click(css("[role=option]"))
    expect not tab.is_visible(pick_or_clear)
    tab.click("Save")
    expect week_of(day.vries).matches[0].players.map(it => it.name) == ["Noor", "Tess"]

    tab.click("Edit Noor")
    tab.type("Plays in", "JO10-2")
    tab.click("Save")
    expect tab.is_visible(pick_or_clear)
    tab.type("Plays in", "")
    tab.click("Save")

    tab.click("Add a child")
    tab.type("First name", "Bas")
    tab.click("Save")
    expect tab.texts(css(".children li > div")) == ["MO12-1", "MO12-1", "No team yet"]
  })
}
