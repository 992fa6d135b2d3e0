// How a family's children get to one match: their plans, their seats, and the seats that are open.
import calls
import icons { Icon }
import widgets/dialog
import ../../src/matches { Fixture }
import ../../src/requests
import ../../src/rides
import ../../src/transport { OpenCar, Ride }
import ../../src/week { WeekMatch, WeekPlayer }
import ./child_plan { PlanMenu, PlanTile }
import ./own_car { OfferButton, OwnCarTile, PhoneLink }

fn needs_seat(player: WeekPlayer) -> Bool { player.ride is none and player.plan is none }

// In a clash, having no open seats is worth saying.
pub view TransportPanel(game: WeekMatch, is_in_clash: Bool) {
  live lacks_seats = game.phase is :upcoming
    and not game.fixture.is_canceled
    and game.open_cars.is_empty()
    and game.players.any(player => needs_seat(player))

  <div class="transport">
    for player in game.players {
      if player.ride is some(ride) { <RideTile game={game} player={player} ride={ride}/> }
      if player.plan is some(made) { <PlanTile game={game} player={player} made={made}/> }
    }
    if game.own_car is some(offered) { <OwnCarTile game={game} offered={offered}/> }
    for open in game.open_cars { <OpenCarTile game={game} open={open}/> }
    for request in game.requests {
      <p class="with-icon request">
        <Icon name={icons.hand}/>
        "The {request.family} family is looking for {request.seats.with_noun("seat", "seats")}"
      </p>
    }
    if game.has_asked {
      <AskedTile fixture={game.fixture}/>
    } else if is_in_clash and @lacks_seats {
      <p class="muted">"No teammate has a seat open yet."</p>
    }
    <div class="row">
      if @lacks_seats and not game.has_asked and game.own_car is none {
        <AskButton fixture={game.fixture} is_urgent={is_in_clash}/>
      }
      if game.may_offer { <OfferButton fixture={game.fixture}/> }
      for player in game.players if child_plan.may_plan(game) {
        <PlanMenu game={game} player={player}/>
      }
    </div>
  </div>
}

view AskButton(fixture: Fixture, is_urgent: Bool) {
  live decision = calls.deciding_on(fixture)

  <button
    class="small"
    class.primary={is_urgent}
    aria-label="Ask for a seat to {fixture.details.opponent}"
    on.click={await Server.requests.ask(@decision.seen)}
  >
    <Icon name={icons.hand}/>"Ask for a seat"
  </button>
}

view AskedTile(fixture: Fixture) {
  <div class="tile">
    <Icon name={icons.hand}/>
    <p><b>"You've asked the team for a seat"</b></p>
    <button
      class="ghost small"
      aria-label="Stop asking for a seat to {fixture.details.opponent}"
      on.click={await Server.requests.stop_asking(fixture.id)}
    >
      "Stop asking"
    </button>
  </div>
}

view RideTile(game: WeekMatch, player: WeekPlayer, ride: Ride) {
  action give_back() {
    skip if running

    question = "Give back {player.name}'s seat?"
    if await dialog.confirm(
      question,
      detail: "Another family may take it.",
      accept: "Give it back",
      decline: "Keep it",
    ) {
      await Server.rides.give_back(game.fixture.id, ride.driver_id, player.id)
    }
  }

  <div class="tile ride" class.at-risk={ride.is_at_risk}>
    <Icon name={if ride.is_at_risk { icons.triangle_alert } else { icons.circle_check }}/>
    <div>
      <p><b>"{player.name} rides with the {ride.family} family"</b></p>
      if ride.is_at_risk {
        <p class="overbooked">"They may be unable to drive. Check with them."</p>
      }
      if not ride.note.is_blank() { <p class="muted">{ride.note}</p> }
      <PhoneLink phone={ride.phone}/>
    </div>
    if game.phase is not :over {
      <button
        class="ghost small"
        aria-label="Give back {player.name}'s seat"
        on.click={give_back()}
      >
        "Give back"
      </button>
    }
  </div>
}

view OpenCarTile(game: WeekMatch, open: OpenCar) {
  live decision = calls.deciding_on(game.fixture)

  <div class="tile open-car">
    <Icon name={icons.car}/>
    <div>
      <p><b>"The {open.family} family has {open.seats_left.with_noun("seat", "seats")}"</b></p>
      if not open.note.is_blank() { <p class="muted">{open.note}</p> }
      if game.own_car is not none { <p class="muted">"To take one, withdraw your own offer."</p> }
    </div>
    <div class="tile-buttons">
      for player in game.players if needs_seat(player) and game.own_car is none {
        <button
          class="primary small"
          aria-label="Take a seat for {player.name} with the {open.family} family"
          on.click={await Server.rides.take_seat(@decision.seen, open.driver_id, player.id)}
        >
          "Take for {player.name}"
        </button>
      }
    </div>
  </div>
}
