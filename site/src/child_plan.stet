// A child's plan for one match: making it, and clearing it.
import calls
import icons { Icon }
import widgets/dialog
import widgets/menus
import ../../share/plan { Plan }
import ../../src/plans
import ../../src/week { WeekMatch, WeekPlayer }

pub fn may_plan(game: WeekMatch) -> Bool {
  game.phase is not :over and not game.fixture.is_canceled
}

pub view PlanMenu(game: WeekMatch, player: WeekPlayer) {
  live decision = calls.deciding_on(game.fixture)

  action choose(chosen: Plan) {
    skip if running

    // The child may be in another car by the time that the question is answered.
    asked_about = copy player.ride
    if asked_about is some(ride)
        and not await dialog.confirm(
          "Mark {player.name} “{chosen.label}”?",
          detail: "That gives back {player.name}'s seat with the {ride.family} family. Another family may take it.",
          accept: "Give it back",
          decline: "Keep it",
        ) {
      return
    }

    await Server.plans.make(@decision.seen, player.id, chosen, asked_about?.driver_id)
  }

  <menus.Menu
    class="small plan-menu"
    aria-label="Plan for {player.name} against {game.fixture.details.opponent}"
  >
    view label() {
      <span>"Plan for {player.name}"</span><Icon name={icons.chevron_down}/>
    }
    for choice in Plan.all {
      <menus.RadioItem checked={player.plan == choice} on.click={choose(choice)}>
        {choice.label}
      </menus.RadioItem>
    }
  </menus.Menu>
}

pub view PlanTile(game: WeekMatch, player: WeekPlayer, made: Plan) {
  live decision = calls.deciding_on(game.fixture)

  <div class="tile plan">
    <Icon name={if made is :own_way { icons.bike } else { icons.user_x }}/>
    <p><b>"{player.name}: {made.label}"</b></p>
    if may_plan(game) {
      <button
        class="ghost small"
        aria-label="Clear {player.name}'s plan against {game.fixture.details.opponent}"
        on.click={await Server.plans.clear(@decision.seen, player.id)}
      >
        "Clear"
      </button>
    }
  </div>
}
