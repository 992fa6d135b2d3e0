// The list of the club's teams.
import ../../share/wording
import ../../src/account
import ../../src/teams { ShownTeam }
import ./layout { Shell }

view TeamsScreen() at "/teams" in Shell {
  live all_teams = await Server.teams.list()
  live is_staff = await Server.account.is_staff()

  <title>"Teams"</title>
  <header>
    <h1>"Teams"</h1>
    if @is_staff { <NewTeamForm/> }
  </header>
  if @all_teams.is_empty() { <p class="empty">"The club has no teams yet."</p> }
  <ul class="tiles">
    for team in @all_teams.sorted_by(it => not it.is_my_team) { <TeamCard team={team}/> }
  </ul>
}

view TeamCard(team: ShownTeam) {
  <li>
    <a class="card team-card" href="/teams/{team.id}" aria-label={team.settings.name}>
      <h2>{team.settings.name}</h2>
      if team.is_my_team { <span class="badge primary">"You coach"</span> }
      <p class="muted">{coaches_text(team)}</p>
    </a>
  </li>
}

pub fn coaches_text(team: ShownTeam) -> Text {
  if team.coach_names.is_empty() { return "No coach yet" }
  "Coached by {wording.listed(team.coach_names)}"
}

view NewTeamForm() {
  <form
    class="row"
    on.submit={
      _ = await Server.teams.add(form)
      form.reset()
    }
  >
    <div><input name="name" aria-label="New team" placeholder="Such as MO12-1" required/></div>
    <button class="primary">"Add team"</button>
  </form>
}
