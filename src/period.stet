// A household's matches and clashes over some days, for its week or its calendar feed.
import ./access { Parent }
import ./clashes { Clash, Outing }
import ./outings
import ./rows
import ./state { State }

// A clash may run on outside the period, so `nearby` also has the outings on either side.
pub data Period { outings: List<Outing>, clashes: List<Clash>, nearby: List<Outing> }

const longest_travel = 5h

// The matches that start from `from` up to `until`, and each clash that one of them is in.
pub fn of(db: State, parent: Parent, from: Moment, until: Moment) -> Period {
  drivers = parent.household(db).drivers
  var margin = 48h
  loop {
    // These are all the trips that can be under way within the margin.
    (earliest, latest) = (from - margin, until + margin)
    nearby = outings.between(db, parent, earliest - rows.longest_match - longest_travel, latest + longest_travel)
    inside = nearby.filter(outing => from <= outing.game.starts < until)
    found = clashes.find(nearby, drivers).filter(clash => inside.any(it => it.is_part_of(clash)))
    if found.all(clash => earliest < clash.from and clash.until < latest) {
      return Period { outings: inside, clashes: found, nearby }
    }

    // A clash may go on past the margin, as at a tournament of several days.
    margin = margin * 2
  }
}
