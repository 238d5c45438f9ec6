import test_tabs { css }
import server/scenarios { anonymous, checkpoint }
import ../test/helpers/emails { mailed_code }
import ../test/helpers/samples { analyst, contact, cook }
import ../test/helpers/scenes { sent }
import ../test/helpers/users { id_of, invited, joined, signed_in, try_joining }
import ./main { play }
import ./overview
import ./people
import ./reset

test "an admin invites someone as a recruiter, demotes them, and disables them"
    with scenarios, test_tabs {
  play(() => {
    (office, since) = (signed_in("admin").open_tab("/account"), checkpoint())
    office.click("People")
    office.click("Invite someone")
    office.type("Their name", "ann")
    office.type("Their email", "ann@example.com")
    office.type("Their role", "recruiter")
    office.click("Invite")
    anonymous().send(Server.reset.set_password(mailed_code("ann", since), "a-password"))

    ann = signed_in("ann")
    expect ann.send(Server.overview.get(false)).summaries.is_empty()
    office.click("Change ann@example.com")
    office.click("Make member")
    expect ann.send(Server.overview.get(false)) fails e and e.kind is :forbidden
    office.click("Change ann@example.com")
    office.click("Disable")
    expect ann.send(Server.overview.get(false)) fails e and e.kind is :signed_out
  })
}

test "a recruiter can't list, invite, promote or disable anyone" with scenarios {
  play(() => {
    ((ann, _), (_, bo_id)) = (invited("ann", :recruiter), invited("bo"))
    inviting = Server.people.invite("cy", contact("cy").email, :member)
    expect ann.send(Server.people.list()) fails e and e.kind is :forbidden
    expect ann.send(inviting) fails e and e.kind is :forbidden
    expect ann.send(Server.people.set_role(bo_id, :recruiter)) fails e and e.kind is :forbidden
    expect ann.send(Server.people.set_disabled(bo_id, true)) fails e and e.kind is :forbidden
  })
}

test "an admin can disable another, even the first, but not themselves" with scenarios {
  play(() => {
    ((ann, ann_id), first) = (invited("ann", :admin), signed_in("admin"))
    ann.send(Server.people.set_disabled(id_of(ann, "admin"), true))
    expect first.send(Server.people.list()) fails e and e.kind is :signed_out
    expect ann.send(Server.people.set_disabled(ann_id, true)) fails e and e.kind is :forbidden
  })
}

test "an invitation keeps a referee from joining by herself, until it's withdrawn"
    with scenarios, test_tabs {
  play(() => {
    (scene, admin, since) = (sent([analyst, cook]), signed_in("admin"), checkpoint())
    admin.send(Server.people.invite("Ivy", contact("Ivy").email, :member))
    invitation = mailed_code("Ivy", since)
    _ = scene.ask(cook, "Ivy")
    expect try_joining("Ivy").contains("You've already been invited.")

    admin.send(Server.people.withdraw(id_of(admin, "Ivy")))
    expect anonymous().send(Server.reset.set_password(invitation, "a-password")) fails e
      and e.message == "This link has been used or has expired."
    expect joined("Ivy").open_tab("/inbox").texts(css("main li :is(a, .status)"))
      == ["A reference for Ann, Cook at Cedar", "To do"]
  })
}
