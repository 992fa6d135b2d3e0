// Saying "We're away" of one day, once the page has listed what that changes.
import calls
import icons { Icon }
import time { Date }
import widgets/dialog
import ../../share/wording
import ../../src/absences { Absence }

pub view AwayButton(date: Date, ...button) {
  <button type="button" aria-label="We're away on {wording.long_date(date)}" ...>
    <Icon name={icons.luggage}/>"We're away"
  </button>
}

pub view AwayDialog(date: Date, on.close) {
  live found = Server.absences.preview(date)

  <dialog.Dialog class="away" aria-label="Away for a day" on.close={on.close()}>
    <hgroup>
      <h2>"Away on {wording.long_date(date)}?"</h2>
      <p>"That day gets 0 drivers. Other families aren't told that you're away."</p>
    </hgroup>
    if @found is some(listed) {
      <Confirmation date={date} listed={listed} on.close={on.close()}/>
    } else {
      <p class="muted">"Looking up that day's matches…"</p>
      <footer><button type="button" on.click={on.close()}>"Cancel"</button></footer>
    }
  </dialog.Dialog>
}

view Confirmation(date: Date, listed: List<Absence>, on.close) {
  live decision = calls.deciding_on(listed)

  <form
    on.submit={
      await Server.absences.declare(date, @decision.seen)
      on.close()
    }
  >
    if listed.is_empty() {
      <p>"There's no match to mark."</p>
    } else {
      <p>"These will be marked “Not playing”:"</p>
      <ul class="list">
        for absence in listed key (absence.fixture.id, absence.child_id) {
          <AbsenceRow absence={absence}/>
        }
      </ul>
    }
    <footer>
      <button type="button" on.click={on.close()}>"Cancel"</button>
      <button class="primary">"Yes, we're away"</button>
    </footer>
  </form>
}

view AbsenceRow(absence: Absence) {
  live details = absence.fixture.details

  <li>
    <div>
      <p>
        <strong>{absence.name}</strong>
        ": {absence.fixture.team_name} against {@details.opponent}, {wording.hours(@details.starts, @details.ends)}"
      </p>
      if absence.seat is some(seat) {
        <p class="warning">
          "That gives back {absence.name}'s seat with the {seat.family} family. Another family may take it."
        </p>
      }
    </div>
  </li>
}
