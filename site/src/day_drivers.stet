// How many drivers a family has on one day, and the dialog that changes it.
import editing { Draft }
import icons { Icon }
import widgets/dialog
import ../../share/wording
import ../../src/days { ShownDay }
import ./away_day { AwayButton, AwayDialog }

type Question = drivers | away

pub view DriversButton(day: ShownDay, usual: Int) {
  live count = day.details.drivers else usual
  var asked: Question? = none

  <button
    class="small drivers"
    class.ghost={day.details.drivers is none}
    class.set={day.details.drivers is not none}
    aria-label="{@count.with_noun("driver", "drivers")} on {wording.long_date(day.date)}"
    disabled={not day.may_set}
    on.click={@asked = :drivers}
  >
    <Icon name={icons.car}/>
    <span>
      {@count}
      <span class="wide-only">
        {if @count == 1 { " driver" } else { " drivers" }}
      </span>
    </span>
  </button>
  if @asked is some(:drivers) {
    <DriversDialog day={day} usual={usual} on.away={@asked = :away} on.close={@asked = none}/>
  } else if @asked is some(:away) {
    <AwayDialog date={day.date} on.close={@asked = none}/>
  }
}

view DriversDialog(day: ShownDay, usual: Int, on.away, on.close) {
  var draft = Draft.of(day.details)

  <dialog.Dialog aria-label="Drivers on one day" on.close={on.close()}>
    <hgroup>
      <h2>"Drivers on {wording.long_date(day.date)}"</h2>
      <p>"From midnight to midnight. Other families don't see this."</p>
    </hgroup>
    <form
      edits={edit @draft}
      key={day.date}
      on.submit={
        await Server.days.change(day.date, form)
        on.close()
      }
    >
      <label>
        "Drivers"
        <select value={edit @draft.drivers}>
          <option value="">"As usual ({usual})"</option>
          for count in 0..=9 { <option value="{count}">{count}</option> }
        </select>
      </label>
      <footer>
        <AwayButton class="start" date={day.date} on.click={on.away()}/>
        <button type="button" on.click={on.close()}>"Cancel"</button>
        <button class="primary">"Save"</button>
      </footer>
    </form>
  </dialog.Dialog>
}
