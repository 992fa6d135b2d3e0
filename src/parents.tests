import tasks
import test_tabs { css }
import server/scenarios { TestClient, wait }
import ./account { joined, signed_in }
import ./club { refusal }
import ./families { Family, invitation_from }
import ./households
import ./main { play }
import ./people { invited }

with scenarios

const dead_link = "That invitation no longer works. Ask for a new one."

test "a second parent joins by a link, and can be removed again" with test_tabs {
  play(() => {
    (bakker, (bo, _)) = (Family("Bakker"), invited("Bo"))
    first = bakker.parent.open_tab("/household")
    first.click("Invite another parent")
    code = first.value("Invitation link").cut_last('/').1 else ""

    second = bo.open_tab("/invitation/{code}")
    expect second.is_visible("Join the Bakker family?")
    second.click("Join the household")
    expect second.address() == "/"
    wait(2s)
    expect first.texts(css(".parents li > div")) == ["Bakker", "Bo"]

    first.click("Remove Bo")
    first.click("Yes")
    expect bo.send(Server.households.mine()) is none
    second.visit("/invitation/{code}")
    expect second.is_visible("This link no longer works")
  })
}

test "an invitation ends when it's old, withdrawn or replaced, or its maker is disabled" {
  play(() => {
    (bakker, (bo, _)) = (Family("Bakker"), invited("Bo"))
    code = invitation_from(bakker.parent)
    match each(0..4) {
      0 => wait(24h * 7)
      1 => bakker.parent.send(Server.parents.withdraw_invitation())
      2 => bakker.parent.send(Server.parents.invite())
      else => signed_in("admin").send(Server.people.set_disabled(bakker.parent_id, true))
    }

    expect bo.send(Server.parents.preview(code)) is none
    expect refusal(bo, Server.parents.accept(code)) == dead_link
  })
}

test "of two people who use one link at once, only one gets in" {
  play(() => {
    (code, others) = (invitation_from(Family("Bakker").parent), [invited("bo").0, invited("cy").0])
    simulate(only: [], () => {
      replies = tasks.map_index(2, i => others[i].post_call(Server.parents.accept(code)))
      expect replies.count(reply => reply.status() == 200) == 1
    })
  })
}

test "a link is no use to someone who is waiting, has a household or was removed" {
  play(() => {
    (bakker, visser, (bo, bo_id)) = (Family("Bakker"), Family("Visser"), invited("Bo"))
    code = invitation_from(bakker.parent)
    expect refusal(joined("mal"), Server.parents.accept(code)) == "The club hasn't let you in yet."
    expect refusal(visser.parent, Server.parents.accept(code)).contains("leave yours first")

    bo.send(Server.parents.accept(code))
    spare = invitation_from(bo)
    expect refusal(visser.parent, Server.parents.remove(bo_id)) == "They aren't in your household."
    bakker.parent.send(Server.parents.remove(bo_id))
    expect refusal(bo, Server.parents.accept(spare)) == dead_link
  })
}

test "only the last parent deletes a household, and they can't just leave it" {
  play(() => {
    (bakker, (bo, bo_id)) = (Family("Bakker"), invited("Bo"))
    bo.send(Server.parents.accept(invitation_from(bakker.parent)))
    expect refusal(bo, Server.households.delete()) == "Another parent is still in this household."
    bo.send(Server.parents.remove(bo_id))
    expect refusal(bakker.parent, Server.parents.remove(bakker.parent_id))
      == "You're the only parent left."
    bakker.parent.send(Server.households.delete())
    expect bakker.parent.send(Server.households.mine()) is none
  })
}
