// The dialogs in which a coach posts a match and edits one.
import editing { Draft }
import widgets/dialog
import ../../src/matches { Details, Fixture }
import ./layout { Field }

pub view NewMatchDialog(team_id: Text, on.close) {
  var draft = Draft<Details>.blank()

  <dialog.Dialog aria-label="Post a match" class="match-dialog" on.close={on.close()}>
    <h2>"Post a match"</h2>
    <form
      edits={edit @draft}
      key={team_id}
      on.submit={
        _ = await Server.matches.post(team_id, form)
        form.reset()
        on.close()
      }
    >
      <MatchFields details={edit @draft}/>
      <p class="muted">"Include the warm-up in the times. Post a tournament as one long match."</p>
      <footer>
        <button type="button" on.click={on.close()}>"Cancel"</button>
        <button class="primary">"Post match"</button>
      </footer>
    </form>
  </dialog.Dialog>
}

pub view EditMatchDialog(fixture: Fixture, on.close) {
  var draft = Draft.of(fixture.details)

  <dialog.Dialog aria-label="Edit the match" class="match-dialog" on.close={on.close()}>
    <h2>"Edit the match"</h2>
    <form
      edits={edit @draft}
      key={fixture.id}
      on.submit={
        await Server.matches.change(fixture.id, form)
        on.close()
      }
    >
      <MatchFields details={edit @draft}/>
      if @draft.date.value() is some(date) and date != fixture.details.date {
        <p class="alert warning">
          "Moving it to another day ends the rides that families have arranged."
        </p>
      }
      <footer>
        <button type="button" on.click={on.close()}>"Cancel"</button>
        <button class="primary">"Save"</button>
      </footer>
    </form>
  </dialog.Dialog>
}

view MatchFields(edit details: Draft<Details>) {
  <div class="fields">
    <Field label="Opponent" value={edit @details.opponent} required/>
    <label>
      "Home or away"
      <select value={edit @details.side}>
        <option value="home">"Home"</option>
        <option value="away">"Away"</option>
      </select>
    </label>
  </div>
  <div class="fields times">
    <Field label="Date" type="date" value={edit @details.date} required/>
    <Field label="Starts" type="time" value={edit @details.starts} required/>
    <Field label="Ends" type="time" value={edit @details.ends} required/>
  </div>
  <div class="fields long">
    <Field label="Place" value={edit @details.place} placeholder="Ground or address" required/>
    <Field
      label="Minutes of travel, each way"
      inputmode="numeric"
      value={edit @details.travel_minutes}
      required
    />
  </div>
  <Field
    label="Note for parents"
    value={edit @details.note}
    placeholder="Such as: bring the white shirt"
  />
}
