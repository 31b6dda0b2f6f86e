import calls { Seen }
import test_tabs
import server/scenarios { anonymous, checkpoint, wait }
import ./account
import ./main { play }
import ./people
import ./reset
import ./roles { Role }
import ./runs
import ./stations
import ./helpers/accounts { id_of, invited, joined, mailed_code, signed_in }
import ./helpers/outback { Outback }
import ./helpers/samples { crates, mulga }
import ./helpers/screens { column }

test "an admin invites someone as a keeper, demotes them, and disables them"
    with scenarios, test_tabs {
  play(() => {
    (office, since) = (signed_in("admin").open_tab("/account"), checkpoint())
    office.click("People")
    office.click("Invite someone")
    office.type("Their name", "ann")
    office.type("Their email", "ann@example.com")
    office.type("Their role", "keeper")
    office.click("Invite")
    anonymous().send(Server.reset.set_password(mailed_code("ann", since), "a-password"))

    ann = signed_in("ann")
    expect ann.send(Server.people.list()).size == 2
    office.click("Change ann@example.com")
    office.click("Make member")
    expect ann.send(Server.people.list()) fails e and e.kind is :forbidden
    office.click("Change ann@example.com")
    office.click("Disable")
    expect ann.send(Server.people.list()) fails e and e.kind is :signed_out
  })
}

test "a keeper can't give a role, or change their equals or an admin" with scenarios {
  play(() => {
    ((ann, _), _) = (invited("ann", :keeper), invited("bo", :keeper))
    inviting = Server.people.invite("cy", "cy@example.com", :keeper, none)
    expect ann.send(inviting) fails e and e.kind is :forbidden
    for person in ann.send(Server.people.list()) {
      expect ann.send(Server.people.set_disabled(person.id, true)) fails e and e.kind is :forbidden
    }
  })
}

test "an admin can disable another, even the first, but not themselves" with scenarios {
  play(() => {
    ((ann, ann_id), first) = (invited("ann", :admin), signed_in("admin"))
    ann.send(Server.people.set_disabled(id_of(ann, "admin"), true))
    expect first.send(Server.people.list()) fails e and e.kind is :signed_out
    expect ann.send(Server.people.set_disabled(ann_id, true)) fails e and e.kind is :forbidden
  })
}

test "a keeper links a newcomer to a station, which then can't be removed"
    with scenarios, test_tabs {
  play(() => {
    (keeper, ann) = (signed_in("admin"), joined("ann"))
    _ = keeper.send(Server.stations.add(mulga()))
    tab = keeper.open_tab("/people")
    expect column(tab, 1) == ["ann ann@example.com", "Admin admin@example.com"]
    expect tab.is_visible("Needs a station")

    tab.click("Station of ann@example.com")
    tab.click("Mulga Downs")
    expect ann.send(Server.account.me()).home?.name == "Mulga Downs"
    expect column(tab, 3) == ["No station", "Mulga Downs"] and not tab.is_visible("Needs a station")

    removal = Server.stations.remove(Seen.of(keeper.send(Server.stations.list())[0]))
    expect keeper.send(removal) fails e and e.message.contains("still has people")
  })
}

test "nobody links themselves, and only a real person and station can be linked" with scenarios {
  play(() => {
    (keeper, (ann, ann_id)) = (signed_in("admin"), invited("ann"))
    id = keeper.send(Server.stations.add(mulga()))
    expect ann.send(Server.people.set_station(ann_id, id)) fails e and e.kind is :forbidden
    expect keeper.send(Server.people.set_station(ann_id, "gone")) fails e and e.kind is :not_found
    expect keeper.send(Server.people.set_station("gone", id)) fails e and e.kind is :not_found
  })
}

test "an invitation needs a real station, and withdrawing it frees that station" with scenarios {
  play(() => {
    keeper = signed_in("admin")
    station_id = keeper.send(Server.stations.add(mulga()))
    expect keeper.send(Server.people.invite("Cy", "cy@example.com", :member, "gone")) fails e
      and e.kind is :not_found
    keeper.send(Server.people.invite("Cy", "cy@example.com", :member, station_id))
    keeper.send(Server.people.withdraw(id_of(keeper, "cy")))
    keeper.send(Server.stations.remove(Seen.of(keeper.send(Server.stations.list())[0])))
  })
}

test "a keeper who isn't an admin can't change a member's role" with scenarios {
  play(() => {
    ((ann, _), (_, bo_id)) = (invited("ann", :keeper), invited("bo"))
    expect ann.send(Server.people.set_role(bo_id, :keeper)) fails e and e.kind is :forbidden
    me = ann.send(Server.account.me())
    expect me.is_keeper and not me.is_admin
  })
}

test "someone who's invited again with no station can't see the first one's reservation"
    with scenarios {
  play(() => {
    out = Outback()
    _ = out.ann.send(out.reserve(out.mulga, crates(2, 2, "Insulin")))
    out.keeper.send(Server.people.invite("Cy", "cy@example.com", :member, out.mulga))
    wait(30s)
    (cy, _) = invited("cy", station_id: none)
    expect cy.send(Server.runs.sheet(out.run)).entries.is_empty()
  })
}

test "an invited person gets just what their latest invitation says" with scenarios {
  play(() => {
    out = Outback()
    homes: List<Text?> = [none, copy out.mulga, copy out.brolga]
    (first_home, first_role) = (homes[each(0..2)], each(Role.member, Role.admin))
    (home, role) = (homes[each(0..3)], each(Role.member, Role.keeper))
    out.keeper.send(Server.people.invite("Si", "cy@example.com", first_role, first_home))
    wait(30s)
    me = invited("cy", role, home).0.send(Server.account.me())
    expect me.name == "cy" and me.home?.id == home
    expect me.is_keeper == (role is :keeper) and not me.is_admin
  })
}
