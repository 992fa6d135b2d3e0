// Who can get at what. These find each export by themselves, so they cover any that's added later.
import calls { Edit, Seen }
import server/access_test { Customer }
import server/scenarios { TestClient, anonymous }
import server/two_worlds
import ./absences
import ./account { joined, signed_in }
import ./children
import ./club { Club, away, saturday, sunday }
import ./days
import ./families {
  Family, being_away, clearing, go_away, invitation_from, link_for, marking, offering,
  own_household, set_day, set_private_details, taking, withdrawing,
}
import ./households
import ./main { play }
import ./match_day { MatchDay }
import ./matches
import ./parents
import ./people { invited }
import ./requests
import ./rides { Offer }
import ./rows { CoachIds, Name }
import ./teams

// This fails if a family can see or change what's another's, or use what's only for staff.
test "each route keeps users apart" with scenarios {
  set_time_limit(5m)
  access_test.run(play, set_up_users, [
    :shared("/_calls/account/join"),
    :shared("/_calls/reset/*"),
    :shared("/_calls/teams/list"),
    :shared("/_calls/teams/one"),
    :shared("/_calls/matches/schedule"),
    :shared_input("POST /_calls/children/add", "team_ids"),  // A child may be in any team.
    :shared_input("POST /_calls/children/change", "team_ids"),
    :shared_input("POST /_calls/parents/preview", "code"),  // It works for whoever was sent it.
    :shared_input("POST /_calls/parents/accept", "code"),
    :shared_input("GET /calendar/:secret", "secret"),

    // A team can't play twice at once, so this test's repeats of a post fail, and it then gives up
    // on rides too. The next test has it.
    :untested("POST /_calls/matches/post"),
  ])
}

test "only a team's own coaches and staff can post its matches" with scenarios {
  set_time_limit(5m)
  access_test.run(play, set_up_coach, [
    :shared("/_calls/teams/list"),
    :shared("/_calls/matches/schedule"),
    :untested("/* except /_calls/matches/post /_calls/matches/schedule /_calls/teams/list"),
  ])
}

// ## Secrets
// Each of these plays a scene twice, changing only a secret, and fails if any route then sends an
// outsider something different.

test "only staff can tell what a member's email address is" with scenarios {
  set_time_limit(5m)
  two_worlds.run(play, worlds => {
    day = MatchDay.with_empty_car()
    admin = day.club.admin
    _ = worlds.secretly_either(
      owner: admin,
      outsiders: [day.bakker.parent, anonymous()],
      () => admin.post_call(Server.people.invite("Ann", "ann@example.com", :member)),
      () => admin.post_call(Server.people.invite("Ann", "amy@example.com", :member)),
    )
    send_forms(day, day.bakker)
  })
}

test "a child's name and a phone number are hidden even from a family in the same car"
    with scenarios {
  set_time_limit(10m)
  two_worlds.run(play, worlds => {
    day = MatchDay.with_empty_car(seats: 3)
    (visser, child_id) = day.teammate("Visser")
    day.seat_eva()
    visser.parent.send(taking(day.laren, day.bakker, child_id))
    _ = worlds.secretly_either(
      owner: day.jansen.parent,
      outsiders: [visser.parent, day.club.admin, anonymous()],
      () => set_private_details(day.jansen, day.eva, "Evie", "06 6666"),
      () => set_private_details(day.jansen, day.eva, "Eefje", "06 4444"),
    )
    send_forms(day, visser)

    // Only a parent can make a plan, so this one is for their own child, who then gets back in.
    _ = visser.parent.post_call(marking(day.laren, child_id, :own_way, asked_about: day.bakker.id))
    visser.parent.send(clearing(day.laren, child_id))
    visser.parent.send(taking(day.laren, day.bakker, child_id))
  })
}

// two_worlds makes up the other calls by itself, but can't find arguments that fit these.
fn send_forms(day: MatchDay, outsider: Family) {
  (caller, game) = (outsider.parent, day.laren)
  details = own_household(outsider).details
  _ = caller.post_call(Server.households.change(Edit.of(details, details)))
  _ = caller.post_call(
    Server.days.change(game.details.date, Edit.of(days.Details {}, days.Details {}))
  )
  _ = caller.post_call(Server.parents.remove(day.jansen.parent_id))
  _ = caller.post_call(Server.matches.post(day.club.girls, game.details))
  _ = caller.post_call(Server.matches.change(game.id, Edit.of(game.details, game.details)))
  _ = caller.post_call(Server.matches.set_canceled(Seen.of(game), true))
  _ = caller.post_call(Server.requests.ask(Seen.of(game)))
  _ = caller.post_call(offering(game, 1))
  _ = caller.post_call(Server.rides.change_offer(game.id, Edit.of(Offer {}, Offer {})))
  _ = caller.post_call(withdrawing(game, [day.eva]))
  _ = caller.post_call(taking(game, day.bakker, day.eva))
  _ = caller.post_call(Server.rides.give_back(game.id, day.bakker.id, day.eva))
  _ = caller.post_call(marking(game, day.eva, :own_way, asked_about: day.bakker.id))
  _ = caller.post_call(clearing(game, day.eva))
  _ = caller.post_call(Server.absences.preview(game.details.date))
  _ = caller.post_call(being_away(outsider, sunday))
}

// ## Setting up

// List what a lower role may use after `except`, so that a route that's added later is refused too.
const only_for_admins = """
  /_calls/people/* except /_calls/people/list /_calls/people/invite /_calls/people/withdraw
  /_calls/people/set_disabled /_calls/people/let_in /_calls/people/waiting_count
  """

const only_for_members = """
  /_calls/* except /_calls/account/* /_calls/reset/* /_calls/people/waiting_count /_calls/session
  /_calls/sign_out
  """

// This is called for each of two families, on one server. It sends whatever the tests couldn't make
// work by themselves.
fn set_up_users(name: Str) -> Customer {
  (admin, signed_out, newcomer) = (signed_in("admin"), joined("old-{name}"), joined("new-{name}"))
  expect signed_out.post("/_calls/sign_out", "").status() == 204
  ((clerk, _), (leaver, leaver_id)) =
    (invited("clerk-{name}", :staff), invited("left-{name}", :staff))

  // Everyone is invited first, so that they can try the calls that only work once.
  (parent, neighbor, guest) = (invited(name), invited("near-{name}"), invited("guest-{name}"))
  family = started_twice(parent, name)
  neighbors = Family.started_by(neighbor, households.Details { name: "near-{name}" })
  set_up_links(family, guest, leaver)
  set_up_rides(name, admin, family, neighbors)
  Customer {
    people: [family.parent, neighbors.parent],
    staff: [copy admin, copy clerk],  // They may see every user's data.
    staff_only: [
      "/_calls/people/* except /_calls/people/waiting_count",
      "/_calls/teams/* except /_calls/teams/list /_calls/teams/one",
    ],
    refused: [
      (signed_out, "/_calls/account/my_name"),
      (clerk, only_for_admins),
      (newcomer, only_for_members),
    ],
    leavers: [(leaver, admin.new_call(Server.people.set_disabled(leaver_id, true)))],
  }
}

fn started_twice(invitee: (TestClient, Text), name: Name) -> Family {
  Family.started_by(invitee, households.Details { name }).parent.send(Server.households.delete())
  Family.started_by(invitee, households.Details { name })
}

fn set_up_links(family: Family, invitee: (TestClient, Text), second_parent: TestClient) {
  (guest, guest_id) = invitee
  guest.send(Server.parents.accept(invitation_from(family.parent)))
  family.parent.send(Server.parents.remove(guest_id))
  second_parent.send(Server.parents.accept(invitation_from(family.parent)))
  _ = family.parent.send(Server.parents.preview(invitation_from(family.parent)))
  expect anonymous().get(link_for(family)).status() == 200
}

// The family coaches a team of its own, and shares rides to that with the neighbors.
fn set_up_rides(name: Name, admin: TestClient, family: Family, neighbors: Family) {
  own_club = club_coached_by(name, admin, family.parent, [family.parent_id, neighbors.parent_id])
  team_id = copy own_club.girls
  (child_id, next_door) =
    (family.add_child(name, [team_id, own_club.boys]), neighbors.add_child(name, [team_id]))
  was = children.Details { name, team_ids: [team_id] }
  in_both = children.Details { name, team_ids: [team_id, own_club.boys] }
  _ = neighbors.parent.send(Server.children.change(next_door, Edit.of(was, in_both)))

  first = own_club.post(team_id, away(name, saturday, "10:00-11:00"))
  family.parent.send(Server.requests.ask(Seen.of(first)))
  family.parent.send(Server.requests.stop_asking(first.id))
  go_away(family)
  set_day(family, saturday, none)
  family.parent.send(marking(first, child_id, :own_way))
  family.parent.send(clearing(first, child_id))
  neighbors.parent.send(offering(first, 1, name))
  family.parent.send(taking(first, neighbors, child_id))
  family.parent.send(Server.rides.give_back(first.id, neighbors.id, child_id))
  neighbors.parent.send(withdrawing(first))

  second = own_club.change(first, away(name, saturday, "11:00-12:00"))
  family.parent.send(offering(second, 2))
  _ = family.parent.send(
    Server.rides.change_offer(second.id, Edit.of(Offer {}, Offer { seats: 1, note: name }))
  )
  neighbors.parent.send(taking(second, family, next_door))
  set_day(family, sunday, 2)
  _ = own_club.post(team_id, away(name, saturday, "15:00-16:00"))
  _ = own_club.set_canceled(own_club.post(team_id, away(name, sunday, "10:00-11:00")), true)
}

// The match is canceled, so that the team is free when the test posts it again.
fn set_up_coach(name: Str) -> Customer {
  (admin, newcomer) = (signed_in("admin"), joined("new-{name}"))
  (coach, coach_id) = invited(name)
  club = club_coached_by(name, admin, coach, [coach_id])
  _ = club.set_canceled(club.post(club.girls, away("HC {name}", saturday, "10:00-11:00")), true)
  parent = Family("near-{name}")
  _ = parent.add_child(name, [club.girls])
  Customer {
    people: [coach],
    staff: [copy admin],
    refused: [(newcomer, "/_calls/matches/post"), (parent.parent, "/_calls/matches/post")],
  }
}

// Its `girls` have these coaches, and its `boys` and `juniors` are one team with none.
fn club_coached_by(name: Name, admin: TestClient, coach: TestClient, coach_ids: CoachIds) -> Club {
  (girls, boys) = (admin.send(Server.teams.add(name)), admin.send(Server.teams.add("{name} 2")))
  was = teams.Settings { name, coach_ids: [] }
  _ = admin.send(Server.teams.change(girls, Edit.of(was, teams.Settings { name, coach_ids })))
  Club { admin, coach, girls, boys, juniors: boys }
}
