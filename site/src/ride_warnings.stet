// What the top of a week says of the overbooked cars that a family drives, or has a child in.
import icons { Icon }
import ../../share/wording
import ../../src/week { WeekMatch }

pub view RideWarnings(game: WeekMatch) {
  live details = game.fixture.details
  live title = wording.match_title(game.fixture.team_name, @details.opponent, @details.date)

  // Brothers and sisters in one car share a warning.
  live families = Map.of(
    game.players.filter_map(player => player.ride).filter(ride => ride.is_at_risk),
    ride => (ride.driver_id, ride.family),
  )

  if game.own_car?.is_at_risk == true {
    <Warning>
      "Your offer of seats to {@title} is overbooked. Add a driver, or withdraw an offer."
    </Warning>
  }
  for driver_id, family in @families key driver_id {
    <Warning>"The {family} family may be unable to drive to {@title}. Check with them."</Warning>
  }
}

view Warning(children: view()) {
  <p class="alert danger with-icon overbooked" role="alert">
    <Icon name={icons.triangle_alert}/>children()
  </p>
}
