import tasks
import test_tabs { css }
import server/scenarios { anonymous, checkpoint }
import ./account
import ./main { play }
import ./people
import ./reset
import ./roles { Role }
import ./testing/users { id_of, invited, mailed_code, signed_in }

test "an admin invites someone to the office, demotes them, and disables them"
    with scenarios, test_tabs {
  play(() => {
    (office, since) = (signed_in("admin").open_tab("/"), checkpoint())
    office.click("People")
    office.click("Invite someone")
    office.type("Their name", "ann")
    office.type("Their email", "ann@example.com")
    office.type("Their role", "Office")
    office.click("Invite")
    anonymous().send(Server.reset.set_password(mailed_code("ann", since), "a-password"))

    ann = signed_in("ann")
    expect ann.send(Server.people.list()).size == 2
    office.click("Change ann@example.com")
    office.click("Change role to Technician")
    expect ann.send(Server.people.list()) fails e and e.kind is :forbidden
    office.click("Change ann@example.com")
    office.click("Disable")
    expect ann.send(Server.people.list()) fails e and e.kind is :signed_out
  })
}

test "the office can't give a role, or change their equals or an admin" with scenarios {
  play(() => {
    ((ann, _), _) = (invited("ann", :office), invited("bo", :office))
    inviting = Server.people.invite("cy", "cy@example.com", :office)
    expect ann.send(inviting) fails e and e.kind is :forbidden
    for person in ann.send(Server.people.list()) {
      expect ann.send(Server.people.set_disabled(person.id, true)) fails e and e.kind is :forbidden
    }
  })
}

test "the office can't rename their equals or an admin, even by inviting them again"
    with scenarios {
  play(() => {
    ((olga, _), admin, role) =
      (invited("olga", :office), signed_in("admin"), each(Role.office, :admin))
    admin.send(Server.people.invite("Cy", "cy@example.com", role))
    id = id_of(admin, "cy")
    expect olga.send(Server.people.rename(id, Edit.of("Cy", "Bo"))) fails e and e.kind is :forbidden
    expect olga.send(Server.people.invite("Bo", "cy@example.com", :technician)) fails e
      and e.kind is :forbidden
    expect olga.send(Server.people.withdraw(id)) fails e and e.kind is :forbidden
    expect admin.send(Server.people.list()).any(it => it.name == "Cy" and it.role == role)
  })
}

test "an admin can disable another, even the first, but not themselves" with scenarios {
  play(() => {
    ((ann, ann_id), first) = (invited("ann", :admin), signed_in("admin"))
    ann.send(Server.people.set_disabled(id_of(ann, "admin"), true))
    expect first.send(Server.people.list()) fails e and e.kind is :signed_out
    expect ann.send(Server.people.set_disabled(ann_id, true)) fails e and e.kind is :forbidden
  })
}

test "the office renames a technician, but not an admin, and a technician renames nobody"
    with scenarios, test_tabs {
  play(() => {
    ((olga, _), (ann, ann_id)) = (invited("olga", :office), invited("ann"))
    tab = olga.open_tab("/people")
    tab.click("Change ann@example.com")
    tab.click("Rename")
    tab.type("Name, as it's printed on reports", "Ann Lee")
    tab.click("Save")
    expect ann.send(Server.account.my_name()) == "Ann Lee"

    expect not tab.is_visible("Change admin@example.com")
      and not ann.open_tab("/").is_visible("People")
    expect olga.send(Server.people.rename(id_of(olga, "admin"), Edit.of("Admin", "Bo"))) fails e
      and e.message == "Only an admin can rename them."
    expect ann.send(Server.people.rename(ann_id, Edit.of("Ann Lee", "Bo"))) fails e
      and e.kind is :forbidden
  })
}

test "the office renames themselves, and an admin renames anyone" with scenarios {
  play(() => {
    ((olga, olga_id), (_, ada_id)) = (invited("olga", :office), invited("ada", :admin))
    admin = signed_in("admin")
    _ = olga.send(Server.people.rename(olga_id, Edit.of("olga", "Olga K")))
    _ = admin.send(Server.people.rename(olga_id, Edit.of("Olga K", "Olga Kay")))
    _ = admin.send(Server.people.rename(ada_id, Edit.of("ada", "Ada Lin")))
    expect admin.send(Server.people.list()).map(it => it.name).sorted()
      == ["Ada Lin", "Admin", "Olga Kay"]
  })
}

// ## Names

const name_is_taken = "Someone else has that name. Add an initial, so that reports tell them apart."

test "nobody is given another's name, whether they're active, disabled or invited" with scenarios {
  play(() => {
    ((olga, _), (_, ann_id), (_, bo_id)) = (invited("olga", :office), invited("ann"), invited("bo"))
    olga.send(Server.people.invite("Élise", "elise@example.com", :technician))
    if each(false, true) { olga.send(Server.people.set_disabled(ann_id, true)) }
    staff = each(olga, signed_in("admin"))
    names: List<UserName> = [" ANN ", "ann", "éLISE"]
    for name in names {
      expect staff.send(Server.people.invite(name, "new@example.com", :technician)) fails e
        and e.message == name_is_taken
      expect staff.send(Server.people.rename(bo_id, Edit.of("bo", name))) fails e
        and e.message == name_is_taken
    }

    expect olga.send(Server.people.list()).size == 5
    expect olga.send(Server.people.rename(ann_id, Edit.of("ann", "ANN"))) == "ANN"
  })
}

test "an invitation can be sent again, but not under another's name" with scenarios {
  play(() => {
    ((olga, _), _) = (invited("olga", :office), invited("ann"))
    var code = ""
    for _ in 0..2 {
      since = checkpoint()
      olga.send(Server.people.invite("Ann B", "annb@example.com", :technician))
      code = mailed_code("annb", since)
    }

    expect olga.send(Server.people.invite("Ann", "annb@example.com", :technician)) fails e
      and e.message == name_is_taken
    anonymous().send(Server.reset.set_password(code, "a-password"))
    expect signed_in("annb").send(Server.account.my_name()) == "Ann B"
  })
}

test "of several invitations at once under one name, one holds it until it's withdrawn"
    with scenarios {
  play(() => {
    admin = signed_in("admin")
    replies = tasks.map_index(3, i => {
      admin.post_call(Server.people.invite("Cy", "cy{i}@example.com", :technician))
    })

    expect replies.map(reply => reply.status()).sorted() == [200, 400, 400]
    first = replies.find_where(reply => reply.status() == 200) else panic("one was saved")
    admin.send(Server.people.withdraw(id_of(admin, "cy{first}")))
    admin.send(Server.people.invite("Cy", "cy@example.com", :technician))
  })
}

test "both forms suggest an initial, and then take one" with scenarios, test_tabs {
  play(() => {
    ((olga, _), _, _) = (invited("olga", :office), invited("ann"), invited("bo"))
    tab = olga.open_tab("/people")
    tab.click("Invite someone")
    tab.type("Their name", " ANN ")
    tab.type("Their email", "annb@example.com")
    tab.click("Invite")
    expect tab.has_text(css("form"), name_is_taken)
    tab.type("Their name", "Ann B")
    tab.click("Invite")

    tab.click("Change bo@example.com")
    tab.click("Rename")
    tab.type("Name, as it's printed on reports", "ann b")
    tab.click("Save")
    expect tab.has_text(css("form"), name_is_taken)
    tab.type("Name, as it's printed on reports", "Ann C")
    tab.click("Save")
    expect olga.send(Server.people.list()).map(it => it.name).sorted()
      == ["Admin", "Ann B", "Ann C", "ann", "olga"]
  })
}
