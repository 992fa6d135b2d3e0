// Where staff rename a team, choose its coaches or remove it.
import editing { Draft }
import router
import widgets/combobox { Option }
import widgets/dialog
import ../../src/people
import ../../src/teams { ShownTeam }
import ./layout { Field }
import ./picker { Picker, Refill }

pub view SettingsDialog(team: ShownTeam, on.close) {
  live everyone = Server.people.list()
  live candidates = (@everyone else [])
    .filter(
      it => team.settings.coach_ids.has(it.id) or (it.role is not :waiting and not it.is_disabled)
    )
    .map(it => Option { value: it.id, label: "{it.name} ({it.email})" })
  var draft = Draft.of(team.settings)

  <dialog.Dialog aria-label="Team settings" on.close={on.close()}>
    <h2>"Team settings"</h2>
    <form
      edits={edit @draft}
      key={team.id}
      on.submit={
        await Server.teams.change(team.id, form)
        on.close()
      }
    >
      <Field label="Name" value={edit @draft.name} required/>
      <Picker
        label="Coaches"
        options={@candidates}
        form-part={edit @draft.coach_ids}
        chosen={@draft.coach_ids[..]}
        on.change={@draft.coach_ids.refill(value)}
      />
      <footer>
        <button type="button" class="ghost danger start" on.click={await remove(team)}>
          "Remove team"
        </button>
        <button type="button" on.click={on.close()}>"Cancel"</button>
        <button class="primary">"Save"</button>
      </footer>
    </form>
  </dialog.Dialog>
}

fn remove(team: ShownTeam) {
  if await dialog.confirm("Remove {team.settings.name}?", accept: "Remove", is_destructive: true) {
    await Server.teams.remove(team.id)
    router.replace("/teams")
  }
}
