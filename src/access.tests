import calls { Edit, Seen }
import server/access_test { Customer }
import server/scenarios { TestClient, anonymous }
import server/two_worlds
import ./account { joined, signed_in }
import ./club { Club, Family, away, saturday, sunday }
import ./main { play }
import ./people { invited }
import ./state
import ./teams { appoint }
import ./households
import ./matches

// This fails if a user can see or change what's another's, or use what's only for staff. It finds
// each export by itself, so keep it when you replace the example. If the app is meant to share
// something, list that here.
test "each route keeps users apart" with scenarios {
  set_time_limit(5m)
  access_test.run(play, set_up_users, [
    :shared("/_calls/account/join"),
    :shared("/_calls/reset/*"),
    :shared("/_calls/teams/list"),
    :shared("/_calls/teams/one"),
    :shared("/_calls/matches/schedule"),
    :shared_input("POST /_calls/children/add", "team_ids"),  // A child may be in any team.
    :shared_input("POST /_calls/children/change", "team_ids"),
    :shared_input("POST /_calls/parents/preview", "code"),  // It works for whoever was sent it.
    :shared_input("POST /_calls/parents/accept", "code"),
  ])
}

// The test above lets a `:shared` route send anything. This one plays a scene twice, changing only
// a secret, and fails if any route then sends an outsider something different. Copy it for each
// thing that your app hides, such as a private title or a bid.
test "only staff can tell what a member's email address is" with scenarios {
  set_time_limit(5m)
  two_worlds.run(play, worlds => {
    (club, bo) = (Club(), Family("bo"))
    admin = club.admin
    _ = worlds.secretly_either(
      owner: admin,
      outsiders: [bo.parent, anonymous()],
      () => admin.post_call(Server.people.invite("Ann", "ann@example.com", :member)),
      () => admin.post_call(Server.people.invite("Ann", "amy@example.com", :member)),
    )
    send_forms(club, bo)
  })
}

// two_worlds makes up the other calls by itself, but can't find arguments that fit these.
fn send_forms(club: Club, outsider: Family) {
  game = club.post(club.juniors, away("Laren", sunday, "15:00-16:00"))
  details = (outsider.parent.send(Server.households.mine()) else panic("no household")).details
  _ = outsider.parent.post_call(Server.households.change(Edit.of(details, details)))
  _ = outsider.parent.post_call(Server.matches.post(club.girls, game.details))
  _ = outsider.parent.post_call(Server.matches.change(game.id, Edit.of(game.details, game.details)))
  _ = outsider.parent.post_call(Server.matches.set_canceled(Seen.of(game), true))
}

// List what a lower role may use after `except`, so that a route that's added later is refused too.
const only_for_admins = """
  /_calls/people/* except /_calls/people/list /_calls/people/invite /_calls/people/withdraw
  /_calls/people/set_disabled /_calls/people/let_in /_calls/people/waiting_count
  """

const only_for_members = """
  /_calls/* except /_calls/account/* /_calls/reset/* /_calls/people/waiting_count /_calls/session
  /_calls/sign_out
  """

// This is called for each of two users, on one server. If the test can't make an export work, it
// prints a line to add here, and a release waits for that.
fn set_up_users(name: Str) -> Customer {
  (family, signed_out, admin) = (Family(name), joined("old-{name}"), signed_in("admin"))
  set_up_team(name, admin, family)
  expect signed_out.post("/_calls/sign_out", "").status() == 204
  ((clerk, _), (leaver, leaver_id)) =
    (invited("clerk-{name}", :staff), invited("left-{name}", :staff))
  Customer {
    people: [family.parent],
    staff: [copy admin, copy clerk],  // They may see every user's data.
    staff_only: [
      "/_calls/people/* except /_calls/people/waiting_count",
      "/_calls/teams/* except /_calls/teams/list /_calls/teams/one",
    ],
    refused: [
      (signed_out, "/_calls/account/my_name"),
      (clerk, only_for_admins),
      (joined("new-{name}"), only_for_members),
    ],
    leavers: [(leaver, admin.new_call(Server.people.set_disabled(leaver_id, true)))],
  }
}

// The family's parent coaches a team of their own, which their child plays in.
fn set_up_team(name: state.Name, admin: TestClient, family: Family) {
  team_id = admin.send(Server.teams.add(name))
  _ = admin.send(appoint(team_id, name, family.parent_id))
  own_club = Club { admin, coach: family.parent, girls: team_id, boys: team_id, juniors: team_id }
  _ = family.add_child(name, [team_id])

  game = own_club.post(team_id, away(name, saturday, "10:00-11:00"))
  _ = own_club.change(game, away(name, saturday, "11:00-12:00"))
  _ = own_club.set_canceled(own_club.post(team_id, away(name, sunday, "10:00-11:00")), true)
}
