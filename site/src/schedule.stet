// A team's matches as a table, with a menu on each row for its coaches.
import calls
import fields
import icons { Icon }
import time { Date }
import extra/data_table
import widgets/dialog
import widgets/menus
import ../../share/wording
import ../../src/matches { Fixture, ScheduleRow }
import ./match_form { EditMatchDialog }

// What the table sorts by.
data Line { id: Text, date: Date, hours: Text, opponent: Text, place: Text, travel: Int }

Line is fields.Fields

fn Line.new(fixture: Fixture) -> Line {
  details = fixture.details
  Line {
    id: fixture.id,
    date: details.date,
    hours: wording.hours(details.starts, details.ends),
    opponent: details.opponent,
    place: details.place,
    travel: details.travel_minutes,
  }
}

fn columns(has_menus: Bool) -> List<data_table.Column> {
  var all: List<data_table.Column> = [
    data_table.column("date", "Date"),
    data_table.column("hours", "Time", sortable: false),
    data_table.column("opponent", "Opponent", cell_class: "wrap"),
    data_table.column("place", "Place", cell_class: "wrap"),
    data_table.column("travel", "Travel"),
  ]

  if has_menus { all.push(data_table.actions_column("Actions")) }
  all
}

pub view Schedule(rows: [ScheduleRow], may_coach: Bool) {
  var shows_played = false
  var edited_id: Text? = none
  live lines =
    rows.filter(row => (row.phase is :over) == @shows_played).map(row => Line(row.fixture))
  live shown_columns = columns(may_coach and not @shows_played)
  live table = data_table.table(
    @lines,
    line => line.id,
    @shown_columns,
    default_sort: if @shows_played { "-date" } else { "date" },
  )

  <div class="row">
    <div class="segmented" role="group" aria-label="Which matches">
      <button aria-pressed={not @shows_played} on.click={@shows_played = false}>"Coming up"</button>
      <button aria-pressed={@shows_played} on.click={@shows_played = true}>"Played"</button>
    </div>
  </div>
  <data_table.Table
    table={@table}
    label="Matches"
    empty={if @shows_played { "No matches have been played." } else { "No matches are coming up." }}
  >
    view cell(line, field) {
      row = rows.first_where(it => it.fixture.id == line.id) else return
      match field {
        "date" => <span class.struck={row.fixture.is_canceled}>
          {wording.short_date(line.date)}
        </span>
        "hours" => <span class.struck={row.fixture.is_canceled}>{line.hours}</span>
        "opponent" => <span>"{line.opponent} " <SideBadge fixture={row.fixture}/></span>
        "travel" => "{line.travel} min"
        "actions" => <MatchMenu fixture={row.fixture} on.change={@edited_id = line.id}/>
        else => "{@table.cell_text(line, field)}"
      }
    }
  </data_table.Table>
  if @table.page_count > 1 { <data_table.Footer table={@table}/> }
  if rows.first_where(row => row.fixture.id == @edited_id) is some(edited) {
    <EditMatchDialog fixture={edited.fixture} on.close={@edited_id = none}/>
  }
}

pub view SideBadge(fixture: Fixture) {
  if fixture.is_canceled {
    <span class="badge danger">"Canceled"</span>
  } else {
    <span class="badge">
      if fixture.details.side is :home { "Home" } else { "Away" }
    </span>
  }
}

view MatchMenu(fixture: Fixture, on.change) {
  live decision = calls.deciding_on(fixture)
  live when =
    "{wording.short_date(fixture.details.date)} at {wording.clock(fixture.details.starts)}"

  action cancel() {
    skip if running

    question = "Cancel the match against {fixture.details.opponent}?"
    if await dialog.confirm(
      question,
      detail: "The team's families are told, and the rides that they've arranged end.",
      accept: "Call it off",
      decline: "Keep it",
      is_destructive: true,
    ) {
      await Server.matches.set_canceled(@decision.seen, true)
    }
  }

  <menus.Menu aria-label="Change the match on {@when}" class="ghost icon small">
    view label() { <Icon name={icons.ellipsis}/> }
    if fixture.is_canceled {
      <menus.MenuItem on.click={await Server.matches.set_canceled(@decision.seen, false)}>
        "Put it back on"
      </menus.MenuItem>
      <menus.MenuItem on.click={await Server.matches.delete(fixture.id)}>"Delete"</menus.MenuItem>
    } else {
      <menus.MenuItem on.click={on.change()}>"Edit"</menus.MenuItem>
      <menus.MenuItem on.click={cancel()}>"Cancel match"</menus.MenuItem>
    }
  </menus.Menu>
}
