// One team and its schedule.
import icons { Icon }
import ../../src/account
import ../../src/teams
import ../../src/matches
import ./layout { Shell }
import ./match_form { NewMatchDialog }
import ./schedule { Schedule }
import ./team_settings { SettingsDialog }
import ./teams_screen { coaches_text }

view TeamScreen(id: Text) at "/teams/{id}" in Shell {
  live team = await Server.teams.one(id)
  live is_staff = await Server.account.is_staff()
  live rows = await Server.matches.schedule(id)
  var is_in_settings = false
  var is_posting = false

  <title>{@team.settings.name}</title>
  <header>
    <hgroup><h1>{@team.settings.name}</h1><p>{coaches_text(@team)}</p></hgroup>
    if @is_staff {
      <button class="ghost" on.click={@is_in_settings = true}>
        <Icon name={icons.settings}/>"Team settings"
      </button>
    }
    if @team.may_coach {
      <button class="primary" on.click={@is_posting = true}>
        <Icon name={icons.plus}/>"Post a match"
      </button>
    }
  </header>
  <Schedule rows={@rows} may_coach={@team.may_coach}/>
  if @is_posting {
    <NewMatchDialog team_id={id} on.close={@is_posting = false}/>
  }
  if @is_in_settings {
    <SettingsDialog team={@team} on.close={@is_in_settings = false}/>
  }
}
