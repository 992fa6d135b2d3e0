// Where parents list their children and say how many drivers they have.
import editing { Draft }
import icons { Icon }
import widgets/toasts
import ../../src/feed
import ../../src/households { Details }
import ../../src/parents
import ./children_list { ChildrenList }
import ./feed_card { FeedCard }
import ./layout { Field, Shell }
import ./parents_list { ParentsList }

view HouseholdScreen() at "/household" in Shell {
  live mine = await Server.households.mine()
  live invitation_code = await Server.parents.invitation_code()
  live feed_code = await Server.feed.code()

  <title>"Your household"</title>
  if @mine is some(household) {
    <h1>"The {household.details.name} family"</h1>
    <div class="columns panels">
      <div class="wide stack">
        <ChildrenList listed={household.children}/>
        <ParentsList listed={household.parents} invitation_code={@invitation_code}/>
        <FeedCard code={@feed_code}/>
      </div>
      <DetailsForm details={household.details}/>
    </div>
  } else {
    <StartForm/>
  }
}

view StartForm() {
  var draft = Draft<Details>.blank()

  <hgroup>
    <h1>"Set up your household"</h1>
    <p>"Has your partner done this already? Then ask them for an invitation link instead."</p>
  </hgroup>
  <form
    class="card short-form"
    edits={edit @draft}
    key={1}
    on.submit={await Server.households.start(form)}
  >
    <HouseholdFields details={edit @draft}/>
    <button class="primary">"Continue"</button>
  </form>
}

view DetailsForm(details: Details) {
  var draft = Draft.of(details)

  <form
    class="card"
    edits={edit @draft}
    key={1}
    on.submit={
      await Server.households.change(form)
      toasts.show("Your household has been saved.", kind: :success)
    }
  >
    <h2 class="with-icon"><Icon name={icons.car}/>"Drivers and contact"</h2>
    <HouseholdFields details={edit @draft}/>
    <footer><button>"Save household"</button></footer>
  </form>
}

view HouseholdFields(edit details: Draft<Details>) {
  <Field label="Family name" value={edit @details.name} placeholder="De Vries" required/>
  <Field
    label="Drivers"
    hint="How many of you can be out driving at the same time."
    type="number"
    value={edit @details.drivers}
    required
  />
  <Field
    label="Phone"
    hint="Optional. Only families that you share a ride with see it."
    type="tel"
    autocomplete="tel"
    value={edit @details.phone}
  />
}
