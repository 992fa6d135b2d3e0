// A household's parents, the link that invites another, and the screen that it opens.
import avatar { Avatar }
import icons { Icon }
import router
import widgets/dialog
import ../../src/households { ShownParent }
import ../../src/parents
import ./layout { Shell }
import ./secret_link { SecretLink }

pub view ParentsList(listed: [ShownParent], invitation_code: Text?) {
  <div class="card stack">
    <h2 class="with-icon"><Icon name={icons.users}/>"Parents"</h2>
    <ul class="list parents">
      for parent in listed { <ParentRow parent={parent} is_alone={listed.size == 1}/> }
    </ul>
    if invitation_code is some(code) {
      <p class="muted">"Send this link to the other parent. It works once, within a week."</p>
      <SecretLink label="Invitation link" path="/invitation/{code}">
        <button class="ghost" on.click={await Server.parents.withdraw_invitation()}>
          "Withdraw"
        </button>
      </SecretLink>
    } else {
      <div class="row">
        <button on.click={await Server.parents.invite()}>"Invite another parent"</button>
      </div>
    }
  </div>
}

view ParentRow(parent: ShownParent, is_alone: Bool) {
  <li>
    <Avatar name={parent.name}/>
    <div>{parent.name}</div>
    if is_alone {
      <button class="ghost small" on.click={await delete_household()}>"Delete household"</button>
    } else if parent.is_me {
      <button class="ghost small" on.click={await remove(parent, "Leave this household?")}>
        "Leave"
      </button>
    } else {
      <button
        class="ghost small"
        aria-label="Remove {parent.name}"
        on.click={await remove(parent, "Remove {parent.name} from your household?")}
      >
        "Remove"
      </button>
    }
  </li>
}

fn remove(parent: ShownParent, question: Str) {
  if await dialog.confirm(
    question,
    detail: "Coming back takes a new invitation.",
    accept: "Yes",
    is_destructive: true,
  ) {
    await Server.parents.remove(parent.id)
  }
}

fn delete_household() {
  detail = "Your children and rides are deleted with it, and that can't be undone."
  if await dialog.confirm(
    "Delete your household?",
    detail: detail,
    accept: "Delete",
    is_destructive: true,
  ) {
    await Server.households.delete()
  }
}

view InvitationScreen(code: Text) at "/invitation/{code}" in Shell {
  live preview = await Server.parents.preview(code)

  <title>"Join a household"</title>
  <div class="card stack short-form">
    if @preview is some(invitation) {
      <h1>"Join the {invitation.household_name} family?"</h1>
      <p>
        "{invitation.inviter_name} has invited you. You'll share the same week, children and rides."
      </p>
      <button
        class="primary"
        on.click={
          await Server.parents.accept(code)
          router.replace("/")
        }
      >
        "Join the household"
      </button>
    } else {
      <h1>"This link no longer works"</h1>
      <p>"It has been used, withdrawn or left for over a week. Ask for a new one."</p>
    }
  </div>
}
