import tasks
import test_tabs { css, open_tab }
import server/scenarios { TestClient, anonymous, checkpoint, wait }
import ./account
import ./counts
import ./helpers { Garden, add_nursery, gets_in, id_of, invited, mailed_code, signed_in }
import ./main { play }
import ./people
import ./reset
import ./roles { Role }

test "a manager invites someone as a clerk, promotes them, and disables them"
    with scenarios, test_tabs {
  play(() => {
    (office, since) = (signed_in("manager").open_tab("/account"), checkpoint())
    office.click("People")
    office.click("Invite someone")
    office.type("Their name", "ann")
    office.type("Their email", "ann@example.com")
    office.type("Their role", "clerk")
    office.click("Send invitation")
    anonymous().send(Server.reset.set_password(mailed_code("ann", since), "a-password"))

    ann = signed_in("ann")
    expect ann.send(Server.people.list()).size == 2
    office.click("Change ann@example.com")
    office.click("Make manager")
    expect ann.send(Server.account.me()).role is :manager
    office.click("Change ann@example.com")
    office.click("Disable")
    office.click("Disable them")
    expect ann.send(Server.people.list()) fails e and e.kind is :signed_out
  })
}

test "a clerk can't give a role, or change their equals or a manager" with scenarios {
  play(() => {
    ((ann, _), _) = (invited("ann", :clerk), invited("bo", :clerk))
    inviting = Server.people.invite(:clerk, none, "cy", "cy@example.com")
    expect ann.send(inviting) fails e and e.kind is :forbidden
    for person in ann.send(Server.people.list()) {
      expect ann.send(Server.people.set_disabled(person.id, true)) fails e and e.kind is :forbidden
    }
  })
}

test "a manager can disable another, even the first, but not themselves" with scenarios {
  play(() => {
    ((ann, ann_id), first) = (invited("ann", :manager), signed_in("manager"))
    ann.send(Server.people.set_disabled(id_of(ann, "manager"), true))
    expect first.send(Server.people.list()) fails e and e.kind is :signed_out
    expect ann.send(Server.people.set_disabled(ann_id, true)) fails e and e.kind is :forbidden
  })
}

test "a buyer is invited from their nursery's page, and a manager moves them to another"
    with scenarios, test_tabs {
  play(() => {
    (manager, since) = (signed_in("manager"), checkpoint())
    (east, _) = (add_nursery(manager, "East"), add_nursery(manager, "West"))
    office = manager.open_tab("/nurseries/{east}")
    office.click("Invite a buyer")
    office.type("Their name", "Ann")
    office.type("Their email", "ann@example.com")
    office.click("Send invitation")
    expect office.has_text(css(".buyers"), "ann@example.com")
    anonymous().send(Server.reset.set_password(mailed_code("ann", since), "a-password"))
    ann = signed_in("ann")
    expect ann.send(Server.account.me()).nursery == "East"

    office.click("People")
    office.click("Change ann@example.com")
    office.click("Move to another nursery")
    office.type("Their nursery", "We")
    office.click("West")
    office.click("Move")
    expect ann.send(Server.account.me()).nursery == "West"
  })
}

test "a buyer needs a nursery, a clerk can't move one, and nobody changes sides" with scenarios {
  play(() => {
    (manager, (ann, ann_id), (clerk, clerk_id)) =
      (signed_in("manager"), invited("ann"), invited("cy", :clerk))
    west = add_nursery(manager, "West")
    expect manager.send(Server.people.invite(:buyer, none, "Bo", "bo@example.com")) fails e
      and e.message == "Choose the buyer's nursery."
    expect clerk.send(Server.people.move_buyer(ann_id, west)) fails e and e.kind is :forbidden
    inviting_again = Server.people.invite(:buyer, west, "Ann", "ann@example.com")
    for staff in [clerk, manager] { expect staff.send(inviting_again) fails _ }
    expect manager.send(Server.people.invite(:manager, none, "Ann", "ann@example.com")) fails _
    for call in [
      Server.people.set_role(ann_id, :manager),
      Server.people.set_role(clerk_id, :buyer),
      Server.people.move_buyer(clerk_id, west),
    ] {
      expect manager.send(call) fails e and e.message == changing_sides
    }

    expect ann.send(Server.account.me())
      == account.Me { name: "ann", role: :buyer, nursery: "ann's nursery" }
  })
}

test "someone who is invited again before they accept is only on the side that they got last"
    with scenarios {
  (first, last) = each((Role.buyer, Role.clerk), (Role.manager, Role.buyer))
  play(() => {
    manager = signed_in("manager")
    east = add_nursery(manager, "East")
    manager.send(Server.people.invite(first, east, "ann", "ann@example.com"))
    wait(1m)
    me = invited("ann", last, east).0.send(Server.account.me())
    expect me.role == last and me.nursery == if last is :buyer { some("East") } else { none }
  })
}

test "each person is listed where they work, until their invitation is withdrawn"
    with scenarios, test_tabs {
  play(() => {
    (manager, _) = (signed_in("manager"), invited("bo"))
    east = add_nursery(manager, "East")
    office = manager.open_tab("/people")
    office.click("Invite someone")
    office.type("Their name", "ann")
    office.type("Their email", "ann@example.com")
    office.type("Their nursery", "eas")
    office.click(css("[role=option]"))
    office.click("Send invitation")
    office.visit("/nurseries/{east}")
    expect office.texts(css(".buyers small")) == ["ann@example.com"]
    office.click("People")
    expect office.texts(css("tbody td:nth-child(4)")) == ["East", "bo's nursery", "The seed garden"]
    office.click("Change ann@example.com")
    office.click("Withdraw the invitation")
    expect office.texts(css("tbody td:nth-child(1)")) == ["bo", "Garden manager"]
  })
}

test "a buyer who is moved can no longer see or count their old nursery's deliveries"
    with scenarios {
  play(() => {
    garden = Garden()
    ann = garden.sell("ann")
    seen = ann.seen()
    garden.manager().send(
      Server.people.move_buyer(
        id_of(garden.manager(), "ann"),
        add_nursery(garden.manager(), "West"),
      )
    )
    expect ann.sees() fails e and e.kind is :not_found
    expect ann.client().send(Server.counts.report(seen, 1)) fails e and e.kind is :not_found
  })
}

// Returns the code in their link.
fn send_invitation(sender: TestClient, name: Str, role: Role, nursery_id: Text? = none) -> Text {
  since = checkpoint()
  sender.send(Server.people.invite(role, nursery_id, name, "{name}@example.com"))
  mailed_code(name, since)
}

fn listed_names(staff: TestClient) -> List<Text> {
  staff.send(Server.people.list()).map(it => it.name).sorted()
}

test "a manager's open invitations end for good when they're disabled or demoted" with scenarios {
  (is_demoted, is_sent_again) = (each(false, true), each(false, true))
  play(() => {
    (owner, (mei, mei_id)) = (signed_in("manager"), invited("mei", :manager))
    east = add_nursery(owner, "East")
    expect gets_in("cy", send_invitation(mei, "cy", :clerk))
    var alias_code = send_invitation(mei, "alias", :manager)
    ann_code = send_invitation(mei, "ann", :buyer, east)
    if is_sent_again { alias_code = send_invitation(owner, "alias", :manager) }

    (dismissing, restoring) = if is_demoted {
      (Server.people.set_role(mei_id, :clerk), Server.people.set_role(mei_id, :manager))
    } else {
      (Server.people.set_disabled(mei_id, true), Server.people.set_disabled(mei_id, false))
    }

    for call in [dismissing, restoring] {
      owner.send(call)
      expect listed_names(owner).join(", ")
        == if is_sent_again { "Garden manager, alias, cy, mei" } else { "Garden manager, cy, mei" }
      expect gets_in("alias", alias_code) == is_sent_again
      expect not gets_in("ann", ann_code)
      expect signed_in("cy").send(Server.account.me()).role is :clerk
    }
  })
}

test "the screen says beforehand that a manager's invitations will end" with scenarios, test_tabs {
  (choice, accept) = each(("Disable", "Disable them"), ("Make clerk", "Make them a clerk"))
  play(() => {
    (owner, (mei, _)) = (signed_in("manager"), invited("mei", :manager))
    _ = send_invitation(mei, "alias", :manager)
    office = owner.open_tab("/people")
    for (answer, rows) in [("Cancel", 3), (accept, 2)] {
      office.click("Change mei@example.com")
      office.click(choice)
      expect office.has_text(css("dialog"), "This withdraws every unaccepted invitation")
      office.click(answer)
      expect office.count(css("tbody tr")) == rows
    }
  })
}

test "a manager who invites while they're being dismissed leaves no invitation" with scenarios {
  is_demoted = each(false, true)
  play(() => {
    (owner, (mei, mei_id)) = (signed_in("manager"), invited("mei", :manager))
    code = send_invitation(mei, "early", :manager)
    clients = [owner, mei, anonymous()]
    calls_made = [
      if is_demoted {
        Server.people.set_role(mei_id, :clerk)
      } else {
        Server.people.set_disabled(mei_id, true)
      },
      Server.people.invite(:manager, none, "late", "late@example.com"),
      Server.reset.set_password(code, "a-password"),
    ]
    simulate(only: [], () => {
      worked = tasks.map_index(3, i => clients[i].post_call(calls_made[i]).status() < 300)
      expect worked[0]
      expect listed_names(owner).join(", ")
        == if worked[2] { "Garden manager, early, mei" } else { "Garden manager, mei" }
    })
  })
}

test "a clerk can't invite anyone, invite them again or enable them" with scenarios {
  play(() => {
    (manager, (clerk, _)) = (signed_in("manager"), invited("cy", :clerk))
    east = add_nursery(manager, "East")
    (_, ann_id) = invited("ann", nursery_id: east)
    _ = send_invitation(manager, "bo", :buyer, east)
    clerk.send(Server.people.set_disabled(ann_id, true))
    for call in [
      Server.people.invite(:buyer, east, "alias", "alias@example.com"),
      Server.people.invite(:buyer, east, "bo", "bo@example.com"),
      Server.people.set_disabled(ann_id, false),
    ] {
      expect clerk.send(call) fails e and e.kind is :forbidden
    }

    expect not gets_in("ann", "none")
    manager.send(Server.people.set_disabled(ann_id, false))
    expect signed_in("ann").send(Server.account.me()).nursery == "East"
    clerk.send(Server.people.withdraw(id_of(clerk, "bo")))
    expect listed_names(clerk).join(", ") == "Garden manager, ann, cy"
  })
}

test "a clerk is offered no way to invite or enable anyone" with scenarios, test_tabs {
  play(() => {
    (manager, (clerk, _)) = (signed_in("manager"), invited("cy", :clerk))
    east = add_nursery(manager, "East")
    desk = clerk.open_tab("/nurseries/{east}")
    expect desk.texts(css("main button")) == ["Edit"]
    _ = invited("ann", nursery_id: east)
    _ = send_invitation(manager, "bo", :buyer, east)
    desk.click("People")
    expect not desk.is_visible("Invite someone")
    for name in ["ann", "bo"] {
      desk.click("Change {name}@example.com")
      desk.click("Disable")
    }

    expect not desk.is_visible("Change ann@example.com")
    desk.click("Change bo@example.com")
    expect desk.texts(css("[role=menuitem]")) == ["Withdraw the invitation"]

    office = manager.open_tab("/people")
    office.click("Change ann@example.com")
    office.click("Enable")
    expect signed_in("ann").send(Server.account.me()).nursery == "East"
  })
}
