import test_tabs { open_tab }
import server/scenarios { anonymous, becomes_true, checkpoint, wait }
import ./board
import ./helpers { account_id_of, invited, join_by_form, joined, mailed_code, signed_in, who_is_in }
import ./main { play }
import ./people
import ./reset

test "a newcomer sees the board once a manager lets them in" with scenarios, test_tabs {
  play(() => {
    newcomer = open_tab("/")
    join_by_form(newcomer, "ann")
    expect newcomer.is_visible("You're on the list")
    expect signed_in("ann").send(Server.board.show()) fails e and e.kind is :forbidden
    signed_in("manager").open_tab("/people").click("Let in ann@example.com")
    expect becomes_true(15s, () => not newcomer.is_visible("You're on the list"))
    _ = signed_in("ann").send(Server.board.show())
  })
}

test "a newcomer who is turned away is signed out" with scenarios, test_tabs {
  play(() => {
    ann = joined("ann")
    signed_in("manager").open_tab("/people").click("Turn away ann@example.com")
    expect ann.send(Server.account.profile()) fails e and e.kind is :signed_out
  })
}

test "a manager invites another, demotes them, and disables them" with scenarios, test_tabs {
  play(() => {
    (office, since) = (signed_in("manager").open_tab("/account"), checkpoint())
    office.click("People")
    office.click("Invite someone")
    office.type("Their name", "ann")
    office.type("Their email", "ann@example.com")
    office.type("Their role", "Manager")
    office.click("Invite")
    anonymous().send(Server.reset.set_password(mailed_code("ann", since), "a-password"))

    ann = signed_in("ann")
    expect ann.send(Server.people.list()).size == 2
    office.click("Change ann@example.com")
    office.click("Make member")
    expect ann.send(Server.people.list()) fails e and e.kind is :forbidden
    office.click("Change ann@example.com")
    office.click("Disable")
    expect ann.send(Server.people.list()) fails e and e.kind is :signed_out
  })
}

test "only a manager can invite, let in, promote or disable anyone" with scenarios {
  play(() => {
    ((ann, _), bo) = (invited("ann"), joined("bo"))
    bo_id = account_id_of(signed_in("manager"), "bo")
    for caller in [ann, bo] {
      for call in [
        Server.people.invite("cy", "cy@example.com", :member),
        Server.people.let_in(bo_id),
        Server.people.turn_away(bo_id),
        Server.people.set_role(bo_id, :manager),
        Server.people.set_disabled(bo_id, true),
      ] {
        expect caller.send(call) fails e and e.kind is :forbidden
      }
    }
  })
}

test "letting in someone who has since become a manager doesn't demote them" with scenarios {
  play(() => {
    (ann, ann_id) = invited("ann", :manager)
    signed_in("manager").send(Server.people.let_in(ann_id))
    expect ann.send(Server.account.profile()).role is :manager
  })
}

test "turning a newcomer away doesn't throw them out if they've just been let in"
    with scenarios, test_tabs {
  play(() => {
    (ann, (other, _)) = (joined("ann"), invited("bo", :manager))
    office = signed_in("manager").open_tab("/people")
    office.set_network(:late_request(5s))
    office.click("Turn away ann@example.com")
    other.send(Server.people.let_in(account_id_of(other, "ann")))
    ann.send(Server.presence.check_in())
    wait(20s)
    expect who_is_in(other) == ["ann"]
  })
}

test "a late answer to a newcomer never changes what another manager has decided"
    with scenarios, test_tabs {
  set_time_limit(2m)
  (late, first) = (each("Let in", "Turn away"), each("Make member", "Make manager", "Disable"))
  play(() => {
    (_, (other, _)) = (joined("ann"), invited("bo", :manager))
    (slow, quick) = (signed_in("manager").open_tab("/people"), other.open_tab("/people"))
    slow.set_network(:late_request(5s))
    slow.click("{late} ann@example.com")
    quick.click("Change ann@example.com")
    quick.click(first)
    decided = other.send(Server.people.list())
    wait(20s)
    expect other.send(Server.people.list()) == decided
  })
}

test "a manager can disable another, even the first, but not themselves" with scenarios {
  play(() => {
    ((ann, ann_id), first) = (invited("ann", :manager), signed_in("manager"))
    ann.send(Server.people.set_disabled(account_id_of(ann, "manager"), true))
    expect first.send(Server.people.list()) fails e and e.kind is :signed_out
    expect ann.send(Server.people.set_disabled(ann_id, true)) fails e and e.kind is :forbidden
  })
}
