// Someone types, picks and erases in each field that's picked from a list. A save then either keeps
// all that the field shows, or is stopped and leaves it there.
import test_tabs { BrowserTab, css }
import server/scenarios
import ./account { signed_in }
import ./families { Family }
import ./households { pick_or_clear }
import ./main { play }
import ./people { invited }
import ./teams

with scenarios

// Each has the options Amy and Marit.
table Field | label: Str | opener: Str {
  plays_in  | "Plays in" | "Edit Noor"
  coaches   | "Coaches"  | "Team settings"
}

type Step = pick | backspace | close_list | leave | reload | press_enter | save

// The screen that has the field's dialog.
fn Field.screen(self) -> BrowserTab {
  admin = signed_in("admin")
  (team_id, _) = (admin.send(Server.teams.add("Amy")), admin.send(Server.teams.add("Marit")))
  if self is :coaches {
    _ = (invited("Amy"), invited("Marit"))
    return admin.open_tab("/teams/{team_id}")
  }

  vries = Family("Vries")
  _ = vries.add_child("Noor", [])
  vries.parent.open_tab("/household")
}

fn Field.apply(self, tab: BrowserTab, step: Step) {
  match step {
    :pick => {
      tab.press_in(@label, "down")
      if has_options(tab) { tab.press("enter") }
    }
    :backspace => tab.press_in(@label, "backspace")
    :close_list => if has_options(tab) { tab.press_in(@label, "escape") }
    :leave => tab.press_in(@label, "tab")
    :reload => {
      tab.reload()
      tab.click(@opener)
    }
    :press_enter => if not has_options(tab) { @check_save(tab, @label) }
    :save => @check_save(tab, "Save")
  }
}

fn Field.check_save(self, tab: BrowserTab, from: Str) {
  (typed, picked) = (tab.value(@label), picked_in(tab))
  tab.press_in(from, "enter")
  expect tab.is_visible(@label) == not typed.is_blank()
  if typed.is_blank() {
    tab.click(@opener)
  } else {
    expect tab.is_visible(pick_or_clear) and tab.value(@label) == typed
  }

  expect picked_in(tab) == picked
}

fn has_options(tab: BrowserTab) -> Bool { tab.count(css("[role=option]")) > 0 }

fn picked_in(tab: BrowserTab) -> List<Int> {
  ["Amy", "Marit"].map(name => tab.count(css("[aria-label^='Remove: {name}']")))
}

test "whatever is typed and then done, a save drops nothing that the field shows" with test_tabs {
  set_time_limit(5m)
  play(() => {
    field = each(Field.plays_in, Field.coaches)
    tab = field.screen()
    tab.click(field.opener)
    for words in ["Marit", "Zoë", "a", "  ", ""] {
      for step in Step.all {
        tab.type(field.label, words)
        field.apply(tab, step)
        field.apply(tab, :save)
      }
    }
  })
}
