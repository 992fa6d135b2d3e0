// The list of the club's teams.
import text_search
import ../../share/wording
import ../../src/account
import ../../src/teams { ListedTeam, ShownTeam }
import ./layout { Shell }

view TeamsScreen(edit search: Text = "") at "/teams" in Shell {
  live all_teams = await Server.teams.list()
  live is_staff = await Server.account.is_staff()
  live matching = @all_teams.filter(it => text_search.contains(it.team.settings.name, @search))

  <title>"Teams"</title>
  <header>
    <h1>"Teams"</h1>
    if @is_staff { <NewTeamForm/> }
  </header>
  if @all_teams.is_empty() {
    <p class="empty">"The club has no teams yet."</p>
  } else {
    <input type="search" aria-label="Find a team" placeholder="Find a team" value={edit @search}/>
    if @matching.is_empty() { <p class="empty">"No team has that in its name."</p> }
  }
  <ul class="tiles">
    for listed in @matching.sorted_by(it => not it.team.is_my_team) key listed.team.id {
      <TeamCard listed={listed}/>
    }
  </ul>
}

view TeamCard(listed: ListedTeam) {
  live team = listed.team

  <li>
    <a class="card team-card" href="/teams/{@team.id}" aria-label={@team.settings.name}>
      <h2>{@team.settings.name}</h2>
      if @team.is_my_team { <span class="badge primary">"You coach"</span> }
      <p class="muted">{coaches_text(@team)}</p>
      <p class="next-match">
        if listed.next_match?.details is some(next) {
          <b>"{wording.short_date(next.date)}, {wording.clock(next.starts)}"</b>
          " against {next.opponent}"
        } else {
          "No matches coming up"
        }
      </p>
    </a>
  </li>
}

pub fn coaches_text(team: ShownTeam) -> Text {
  if team.coach_names.is_empty() { return "No coach yet" }
  "Coached by {wording.listed(team.coach_names)}"
}

view NewTeamForm() {
  <form
    class="row"
    on.submit={
      _ = await Server.teams.add(form)
      form.reset()
    }
  >
    <div><input name="name" aria-label="New team" placeholder="Such as MO12-1" required/></div>
    <button class="primary">"Add team"</button>
  </form>
}
