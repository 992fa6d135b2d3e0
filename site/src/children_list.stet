// A household's children, and the dialog that adds or edits one.
import editing { Draft }
import icons { Icon }
import widgets/combobox { Option }
import widgets/dialog
import ../../share/wording
import ../../src/children { Details, ShownChild }
import ../../src/teams
import ./colors { child_hue }
import ./layout { Field }
import ./picker { Picker, Refill }

pub view ChildrenList(listed: [ShownChild]) {
  var is_adding = false

  <div class="card stack">
    <div class="row">
      <h2 class="with-icon"><Icon name={icons.shirt}/>"Children"</h2>
      <button class="primary end" on.click={@is_adding = true}>"Add a child"</button>
    </div>
    if listed.is_empty() {
      <p class="empty">
        "Add your children and their teams, and their matches appear in your week."
      </p>
    } else {
      <ul class="list children">
        for child in listed { <ChildRow child={child}/> }
      </ul>
    }
  </div>
  if @is_adding { <NewChildDialog on.close={@is_adding = false}/> }
}

pub view ChildBadge(name: Str, position: Int) {
  <span class="badge child hue-{child_hue(position)}">{name}</span>
}

view ChildRow(child: ShownChild) {
  live name = child.details.name
  var is_editing = false

  <li>
    <ChildBadge name={@name} position={child.position}/>
    <div>
      if child.team_names.is_empty() { "No team yet" } else { {wording.listed(child.team_names)} }
    </div>
    <button class="ghost small" aria-label="Edit {@name}" on.click={@is_editing = true}>
      "Edit"
    </button>
    <button class="ghost small" aria-label="Remove {@name}" on.click={await remove(child)}>
      "Remove"
    </button>
    if @is_editing {
      <EditChildDialog child={child} on.close={@is_editing = false}/>
    }
  </li>
}

fn remove(child: ShownChild) {
  if await dialog.confirm(
    "Remove {child.details.name}?",
    detail: "Any seats that they have are given back.",
    accept: "Remove",
    is_destructive: true,
  ) {
    await Server.children.remove(child.id)
  }
}

view NewChildDialog(on.close) {
  var draft = Draft<Details>.blank()

  <dialog.Dialog aria-label="New child" on.close={on.close()}>
    <h2>"Add a child"</h2>
    <form
      edits={edit @draft}
      key={1}
      on.submit={
        _ = await Server.children.add(form)
        form.reset()
        on.close()
      }
    >
      <ChildFields details={edit @draft} on.cancel={on.close()}/>
    </form>
  </dialog.Dialog>
}

view EditChildDialog(child: ShownChild, on.close) {
  var draft = Draft.of(child.details)

  <dialog.Dialog aria-label="Edit a child" on.close={on.close()}>
    <h2>"Edit {child.details.name}"</h2>
    <form
      edits={edit @draft}
      key={child.id}
      on.submit={
        await Server.children.change(child.id, form)
        on.close()
      }
    >
      <ChildFields details={edit @draft} on.cancel={on.close()}/>
    </form>
  </dialog.Dialog>
}

view ChildFields(edit details: Draft<Details>, on.cancel) {
  live all_teams = Server.teams.list()

  <Field label="First name" value={edit @details.name} required autocomplete="off"/>
  <Picker
    label="Plays in"
    options={(@all_teams else []).map(it => Option {
      value: it.team.id,
      label: it.team.settings.name,
    })}
    form-part={edit @details.team_ids}
    chosen={@details.team_ids[..]}
    on.change={@details.team_ids.refill(value)}
  />
  <footer>
    <button type="button" on.click={on.cancel()}>"Cancel"</button>
    <button class="primary">"Save"</button>
  </footer>
}
