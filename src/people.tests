import tasks
import test_tabs { css }
import server/scenarios { TestClient, anonymous, checkpoint }
import ./account { mailed_code, signed_in }
import ./main { play }
import ./people
import ./reset
import ./roles { Role }

// Returns someone whom the admin has invited, and their account's id.
pub fn invited(name: Str, role: Role = :researcher, lab: Text? = none) -> (TestClient, Text) {
  (admin, since) = (signed_in("admin"), checkpoint())
  admin.send(Server.people.invite(name, "{name}@example.com", Post { role, lab }))
  anonymous().send(Server.reset.set_password(mailed_code(name, since), "a-password"))
  (signed_in(name), id_of(admin, name))
}

pub fn id_of(staff: TestClient, name: Str) -> Text {
  everyone = staff.send(Server.people.list())
  copy (everyone.first_where(it => it.email == "{name}@example.com") else panic("not listed")).id
}

test "an admin invites someone as an admin, demotes them, and disables them"
    with scenarios, test_tabs {
  play(() => {
    (office, since) = (signed_in("admin").open_tab("/account"), checkpoint())
    office.click("People")
    office.click("Invite someone")
    office.type("Their name", "ann")
    office.type("Their email", "ann@example.com")
    office.type("Their role", "admin")
    office.click("Invite")
    anonymous().send(Server.reset.set_password(mailed_code("ann", since), "a-password"))

    ann = signed_in("ann")
    expect ann.send(Server.people.list()).size == 2
    office.click("Edit ann@example.com")
    office.type("Their role", "Researcher")
    office.click("Save")
    expect ann.send(Server.people.list()) fails e and e.kind is :forbidden
    office.click("Disable ann@example.com")
    expect ann.send(Server.people.list()) fails e and e.kind is :signed_out
  })
}

test "only an admin can invite someone, give a role or disable an account" with scenarios {
  play(() => {
    (ann, _) = invited("ann", each(Role.researcher, Role.lab_head, Role.greenhouse, Role.curator))
    (_, bo_id) = invited("bo")
    inviting = Server.people.invite("cy", "cy@example.com", Post { role: :researcher })
    expect ann.send(inviting) fails e and e.kind is :forbidden
    promotion = Edit.of(Post { role: :researcher }, Post { role: :lab_head })
    expect ann.send(Server.people.set_post(bo_id, promotion)) fails e and e.kind is :forbidden
    expect ann.send(Server.labs.add("DRY", "Drought")) fails e and e.kind is :forbidden
    expect ann.send(Server.people.set_disabled(bo_id, true)) fails e and e.kind is :forbidden
  })
}

test "an admin can disable another, even the first, but not themselves" with scenarios {
  play(() => {
    ((ann, ann_id), first) = (invited("ann", :admin), signed_in("admin"))
    ann.send(Server.people.set_disabled(id_of(ann, "admin"), true))
    expect first.send(Server.people.list()) fails e and e.kind is :signed_out
    expect ann.send(Server.people.set_disabled(ann_id, true)) fails e and e.kind is :forbidden
  })
}

test "of two admins who remove each other at once, one is left" with scenarios {
  play(() => {
    ((ann, ann_id), first) = (invited("ann", :admin), signed_in("admin"))
    (admins, targets) = ([copy ann, first], [id_of(ann, "admin"), ann_id])
    (by_disabling, demotion) =
      (each(true, false), Edit.of(Post { role: :admin }, Post { role: :curator }))
    _ = tasks.map_index(2, i => if by_disabling {
      admins[i].post_call(Server.people.set_disabled(targets[i], true))
    } else {
      admins[i].post_call(Server.people.set_post(targets[i], demotion))
    })

    expect admins.count(admin => admin.post_call(Server.people.list()).status() == 200) == 1
  })
}

test "an admin adds a lab, and moves someone into it and out again" with scenarios, test_tabs {
  play(() => {
    ((ann, _), office) = (invited("ann"), signed_in("admin").open_tab("/people"))
    office.click("Add a lab")
    office.type(css("input[name=name]"), "Drought")
    office.type("Code", "dry")
    office.click("Add")
    expect office.is_visible("Use up to 12 capital letters, digits and hyphens.")
    office.type("Code", "DRY")
    office.click("Add")

    office.click("Edit ann@example.com")
    office.type("Their lab", "Drought (DRY)")
    office.click("Save")
    expect office.texts(css(".labs small")) == ["DRY · 1 person"]
      and office.is_visible("Needs a head")
    expect ann.open_tab("/account", browser: "ann").is_visible("Researcher · Drought")
    office.click("Edit ann@example.com")
    office.type("Their lab", "No lab")
    office.click("Save")
    expect ann.send(Server.account.me()).lab is none
  })
}

test "an admin can tell two labs with one name apart, wherever a lab is chosen or shown"
    with scenarios, test_tabs {
  play(() => {
    admin = signed_in("admin")
    for code in ["OSLO", "YORK"] { admin.send(Server.labs.add(code, "Genetics")) }
    _ = invited("ann", lab: "YORK")
    office = admin.open_tab("/people")
    office.click(each("Invite someone", "Edit ann@example.com"))
    expect office.texts(css("dialog option")).filter(it => it.contains("Genetics"))
      == ["Genetics (OSLO)", "Genetics (YORK)"]
    office.click("Cancel")
    expect office.texts(css("tbody td")).has("Genetics (YORK)")
  })
}

test "nobody is put in a lab that doesn't exist, and an admin can't place themselves"
    with scenarios {
  play(() => {
    (admin, (_, ann_id)) = (signed_in("admin"), invited("ann"))
    moving = Edit.of(Post { role: :researcher }, Post { role: :lab_head, lab: "DRY" })
    expect admin.send(Server.people.set_post(ann_id, moving)) fails e
      and e.message == "There's no such lab."
    admin.send(Server.labs.add("DRY", "Drought"))
    joining = Edit.of(Post { role: :admin }, Post { role: :admin, lab: "DRY" })
    expect admin.send(Server.people.set_post(id_of(admin, "admin"), joining)) fails e
      and e.kind is :forbidden
  })
}
