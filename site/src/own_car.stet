// A family's own offer of seats: making it, changing it and withdrawing it.
import calls
import editing { Draft }
import icons { Icon }
import widgets/dialog
import ../../share/wording
import ../../src/matches { Fixture }
import ../../src/rides { Offer }
import ../../src/transport { OwnCar }
import ../../src/week { WeekMatch }
import ./layout { Field }

pub view OfferButton(fixture: Fixture) {
  live decision = calls.deciding_on(fixture)
  var is_open = false
  var draft = Draft<Offer>.blank()

  <button
    class="small"
    aria-label="Offer seats to {fixture.details.opponent}"
    on.click={@is_open = true}
  >
    <Icon name={icons.plus}/>"Offer seats"
  </button>
  if @is_open {
    <dialog.Dialog aria-label="Offer seats" on.close={@is_open = false}>
      <OfferHeading fixture={fixture}/>
      <form
        edits={edit @draft}
        key={fixture.id}
        on.submit={
          await Server.rides.offer(@decision.seen, form)
          @is_open = false
        }
      >
        <OfferFields offer={edit @draft} on.cancel={@is_open = false}/>
      </form>
    </dialog.Dialog>
  }
}

pub view OwnCarTile(game: WeekMatch, offered: OwnCar) {
  live opponent = game.fixture.details.opponent
  var is_editing = false

  action withdraw() {
    skip if running

    // allow(unchecked-edit): the question names the riders, so they've been read when it's answered.
    seen = calls.Seen.of(offered.riders.map(rider => rider.child_id))
    names = wording.listed(offered.riders.map(rider => rider.name))
    detail = if names.is_empty() {
      "Nobody has taken a seat."
    } else {
      "That leaves {names} without a ride."
    }

    if await dialog.confirm(
      "Withdraw your offer?",
      detail: detail,
      accept: "Withdraw it",
      decline: "Keep it",
      is_destructive: true,
    ) {
      await Server.rides.withdraw(game.fixture.id, seen)
    }
  }

  <div class="tile own-car" class.at-risk={offered.is_at_risk}>
    <Icon name={if offered.is_at_risk { icons.triangle_alert } else { icons.car_front }}/>
    <div>
      <p>
        <b>
          "You drive, with {offered.riders.size} of {offered.offer.seats.with_noun("seat", "seats")} taken"
        </b>
      </p>
      if offered.is_at_risk {
        <p class="overbooked">"Overbooked: you have too few drivers for this."</p>
      }
      if not offered.offer.note.is_blank() { <p class="muted">{offered.offer.note}</p> }
      for rider in offered.riders {
        <p>"{rider.name} ({rider.family}) " <PhoneLink phone={rider.phone}/></p>
      }
    </div>
    <div class="tile-buttons">
      if game.phase is :upcoming {
        <button
          class="ghost small"
          aria-label="Change your offer to {@opponent}"
          on.click={@is_editing = true}
        >
          "Change"
        </button>
      }
      if game.phase is not :over {
        <button
          class="ghost small"
          aria-label="Withdraw your offer to {@opponent}"
          on.click={withdraw()}
        >
          "Withdraw"
        </button>
      }
    </div>
  </div>
  if @is_editing {
    <EditOfferDialog fixture={game.fixture} offer={offered.offer} on.close={@is_editing = false}/>
  }
}

view EditOfferDialog(fixture: Fixture, offer: Offer, on.close) {
  var draft = Draft.of(offer)

  <dialog.Dialog aria-label="Change your offer" on.close={on.close()}>
    <OfferHeading fixture={fixture}/>
    <form
      edits={edit @draft}
      key={fixture.id}
      on.submit={
        await Server.rides.change_offer(fixture.id, form)
        on.close()
      }
    >
      <OfferFields offer={edit @draft} on.cancel={on.close()}/>
    </form>
  </dialog.Dialog>
}

view OfferHeading(fixture: Fixture) {
  <hgroup>
    <h2>"Seats to {fixture.details.opponent}"</h2>
    <p>
      "{wording.long_date(fixture.leaves.date)}, leaving at {wording.clock(fixture.leaves.time)}"
    </p>
  </hgroup>
}

view OfferFields(edit offer: Draft<Offer>, on.cancel) {
  <Field
    label="Spare seats"
    hint="There and back, not counting your own children."
    type="number"
    value={edit @offer.seats}
    required
  />
  <Field
    label="Where to meet"
    hint="Every family in the team can read this."
    placeholder="At the clubhouse"
    value={edit @offer.note}
  />
  <footer>
    <button type="button" on.click={on.cancel()}>"Cancel"</button>
    <button class="primary">"Save offer"</button>
  </footer>
}

pub view PhoneLink(phone: Str) {
  if not phone.is_blank() { <a href={link_to_call(phone)}>{phone}</a> }
}

// In "+31 (0)6 1234 5678", the 0 is only for those who leave out the country's code.
fn link_to_call(phone: Str) -> Href {
  compact = phone.replace(" ", "")
  dialed = if compact.starts_with("(0)") { compact } else { compact.replace("(0)", "") }
  digits = dialed.bytes.filter(c => c.is_digit()).utf8_lossy()
  if dialed.has('+') { "tel:+{digits}" } else { "tel:{digits}" }
}
