// Follows the steps under "Trying it" in README.md, so change the two together.
import test_tabs { BrowserTab, css, open_tab }
import server/scenarios { becomes_true, checkpoint }
import ./account { mailed_code, sign_in_by_form }
import ./main { play }

const tomorrow = "2027-03-02"

fn post_match(tab: BrowserTab, team: Str, opponent: Str, starts: Str, ends: Str) {
  tab.click("Teams")
  tab.click(css(".team-card h2", text: team))
  tab.click("Post a match")
  tab.type("Opponent", opponent)
  tab.type("Date", tomorrow)
  tab.type("Starts", starts)
  tab.type("Ends", ends)
  tab.type("Place", "Sportpark {opponent}")
  tab.type("Minutes of travel, each way", "30")
  tab.click("Post match")
}

fn set_up_household(tab: BrowserTab, family: Str, children: [(Str, Str)]) {
  tab.click("Household")
  tab.type("Family name", family)
  tab.click("Continue")
  for (name, team) in children {
    tab.click("Add a child")
    tab.type("First name", name)
    tab.type("Plays in", team)
    tab.click(css("[role=option]"))
    tab.click("Save")
  }

  tab.click("Week")
}

test "the README's steps go from an empty club to a clash, and to the seat that ends it"
    with scenarios, test_tabs {
  play(() => {
    jansen = open_tab("/")
    sign_in_by_form(jansen, "admin", "a-password")
    jansen.click("Teams")
    for team in ["MO12-1", "JO10-2"] {
      jansen.type("New team", team)
      jansen.click("Add team")
    }

    post_match(jansen, "MO12-1", "Laren", "10:00", "11:15")
    post_match(jansen, "JO10-2", "Gooi", "11:00", "12:00")
    set_up_household(jansen, "Jansen", [("Eva", "MO12-1"), ("Daan", "JO10-2")])
    expect jansen.texts(css(".clash h2")) == ["Tuesday 2 March, 10:30–11:45"]
    expect jansen.is_visible("You need 2 drivers and have 1.")

    since = checkpoint()
    jansen.click("People")
    jansen.click("Invite someone")
    jansen.type("Their name", "Bo")
    jansen.type("Their email", "bo@example.com")
    jansen.click("Invite")
    jansen.click("Week")

    bakker = open_tab("/reset#{mailed_code("bo", since)}", browser: "private")
    bakker.type("Password", "a-password")
    bakker.click("Set password")
    bakker.click("Sign in with it")
    sign_in_by_form(bakker, "bo", "a-password")
    set_up_household(bakker, "Bakker", [("Lot", "MO12-1")])
    bakker.click("Offer seats to Laren")
    bakker.click("Save offer")

    expect becomes_true(5s, () => jansen.is_visible("The Bakker family has 2 seats"))
    jansen.click("Take a seat for Eva with the Bakker family")
    expect jansen.is_visible("No clashes") and jansen.is_visible("Eva rides with the Bakker family")
  })
}
