// One team.
import icons { Icon }
import ../../src/account
import ../../src/teams
import ./layout { Shell }
import ./team_settings { SettingsDialog }
import ./teams_screen { coaches_text }

view TeamScreen(id: Text) at "/teams/{id}" in Shell {
  live team = await Server.teams.one(id)
  live is_staff = await Server.account.is_staff()
  var is_in_settings = false

  <title>{@team.settings.name}</title>
  <header>
    <hgroup><h1>{@team.settings.name}</h1><p>{coaches_text(@team)}</p></hgroup>
    if @is_staff {
      <button class="ghost" on.click={@is_in_settings = true}>
        <Icon name={icons.settings}/>"Team settings"
      </button>
    }
  </header>
  if @is_in_settings {
    <SettingsDialog team={@team} on.close={@is_in_settings = false}/>
  }
}
