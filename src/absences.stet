// "We're away": in one change, a day gets no drivers, and none of the household's children plays.
import calls { Seen }
import time { Date }
import server/backend { Now, Tx, User }
import ./access { Parent }
import ./club_time
import ./days
import ./matches { Fixture }
import ./outings
import ./plans
import ./state { State }

// A child and a match that they'll miss. It leaves out the plan that they have now, so that a
// change to that doesn't stop a parent from confirming.
pub data Absence { child_id: Text, name: Text, fixture: Fixture, seat: Seat? }

// The car in which the child gives back a seat.
pub data Seat { driver_id: Text, family: Text }

// What being away on this date would mark, earliest first.
export query preview(user: User, now: Now, db: State, date: Date) -> List<Absence> {
  absences_on(db, access.parent(db, user), date, now)
}

export mutation declare(
  user: User,
  edit db: State,
  edit tx: Tx,
  date: Date,
  seen: Seen<List<Absence>>,
) {
  parent = access.parent(db, user)
  days.check_is_in_reach(date, tx.now)
  absences = absences_on(db, parent, date, tx.now)
  seen.check_unchanged(
    absences,
    "That day's children, matches or seats have just changed. Have a look, and try again.",
  )

  for absence in absences {
    match_id = absence.fixture.id
    game = db.saved_match(match_id)
    plans.save(edit db, parent, match_id, game, absence.child_id, :not_playing, tx.now)
  }

  days.save(edit db, parent, date, 0, tx.now)
}

fn absences_on(db: State, parent: Parent, date: Date, now: Moment) -> List<Absence> {
  next_day = date.plus_days(1) else fail calls.not_found("There's no such day.")
  outings.between(db, parent, club_time.start_of(date), club_time.start_of(next_day))
    .filter(outing => not outing.game.is_canceled and outing.game.phase(now) is not :over)
    .flat_map(outing => outing.players.map(player => Absence {
      child_id: player.child_id,
      name: parent.child_name(db, player.child_id),
      fixture: matches.fixture_of(db, outing.match_id, outing.game),
      seat: db.driver_of(outing.match_id, player.child_id)
        .map(driver_id => Seat { driver_id, family: db.household_name(driver_id) }),
    }))
}
