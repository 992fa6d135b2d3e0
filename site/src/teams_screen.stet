// The list of the club's teams.
import ../../src/account
import ../../src/teams { ListedTeam }
import ./layout { Shell }

view TeamsScreen() at "/teams" in Shell {
  live all_teams = await Server.teams.list()
  live is_staff = await Server.account.is_staff()

  <title>"Teams"</title>
  <header>
    <h1>"Teams"</h1>
    if @is_staff { <NewTeamForm/> }
  </header>
  if @all_teams.is_empty() { <p class="empty">"The club has no teams yet."</p> }
  <ul class="tiles">
    for team in @all_teams { <TeamCard team={team}/> }
  </ul>
}

view TeamCard(team: ListedTeam) {
  <li class="card team-card"><h2>{team.name}</h2></li>
}

view NewTeamForm() {
  <form
    class="row"
    on.submit={
      _ = await Server.teams.add(form)
      form.reset()
    }
  >
    <div><input name="name" aria-label="New team" placeholder="Such as MO12-1" required/></div>
    <button class="primary">"Add team"</button>
  </form>
}

view Home() at "/" in Shell {
  live all_teams = await Server.teams.list()

  <a href="/teams">"See the club's {@all_teams.size} teams"</a>
}
