import test_tabs { css }
import server/scenarios { TestClient, anonymous, checkpoint }
import ./account { joined, mailed_code, signed_in }
import ./main { play }
import ./people
import ./reset
import ./roles { Role }

// Returns someone whom the admin has invited, and their account's id.
pub fn invited(name: Str, role: Role = :employee) -> (TestClient, Text) {
  invited_as(name, name, role)
}

pub fn invited_as(login: Str, name: Str, role: Role) -> (TestClient, Text) {
  (admin, since) = (signed_in("admin"), checkpoint())
  admin.send(Server.people.invite(name, "{login.lower_ascii()}@example.com", role))
  anonymous().send(Server.reset.set_password(mailed_code(login, since), "a-password"))
  (signed_in(login), id_of(admin, login))
}

pub fn id_of(staff: TestClient, name: Str) -> Text {
  everyone = staff.send(Server.people.list())
  copy (everyone.first_where(it => it.email == "{name.lower_ascii()}@example.com")
    else panic("not listed")).id
}

// ## What the admin does to the person whose login is `name`

pub fn set_role_of(name: Str, role: Role) {
  admin = signed_in("admin")
  admin.send(Server.people.set_role(id_of(admin, name), role))
}

pub fn demote(name: Str) { set_role_of(name, :employee) }

pub fn disable(name: Str) { set_disabled_of(name, true) }

pub fn enable(name: Str) { set_disabled_of(name, false) }

fn set_disabled_of(name: Str, is_disabled: Bool) {
  admin = signed_in("admin")
  admin.send(Server.people.set_disabled(id_of(admin, name), is_disabled))
}

// ## Tests

test "an admin invites someone as an adviser, demotes them, and disables them"
    with scenarios, test_tabs {
  play(() => {
    (office, since) = (signed_in("admin").open_tab("/account"), checkpoint())
    office.click("People")
    office.click("Invite someone")
    office.type("Their name", "ann")
    office.type("Their email", "ann@example.com")
    office.type("Their role", "adviser")
    office.click("Invite")
    anonymous().send(Server.reset.set_password(mailed_code("ann", since), "a-password"))

    ann = signed_in("ann")
    expect ann.send(Server.people.list()).size == 2
    office.click("Change ann@example.com")
    office.click("Make employee")
    expect ann.send(Server.people.list()) fails e and e.kind is :forbidden
    office.click("Change ann@example.com")
    office.click("Disable")
    expect office.texts(css("td .badge")) == ["admin", "employee, disabled"]
    expect ann.send(Server.people.list()) fails e and e.kind is :signed_out
  })
}

test "advisers can't give a role, or change their equals or an admin" with scenarios {
  play(() => {
    ((ann, _), _) = (invited("ann", :adviser), invited("bo", :adviser))
    inviting = Server.people.invite("cy", "cy@example.com", :adviser)
    expect ann.send(inviting) fails e and e.kind is :forbidden
    for person in ann.send(Server.people.list()) {
      expect ann.send(Server.people.set_disabled(person.id, true)) fails e and e.kind is :forbidden
    }
  })
}

test "an admin can disable another, even the first, but not themselves" with scenarios {
  play(() => {
    ((ann, ann_id), first) = (invited("ann", :admin), signed_in("admin"))
    ann.send(Server.people.set_disabled(id_of(ann, "admin"), true))
    expect first.send(Server.people.list()) fails e and e.kind is :signed_out
    expect ann.send(Server.people.set_disabled(ann_id, true)) fails e and e.kind is :forbidden
  })
}

test "an adviser can't disable or rename an employee" with scenarios, test_tabs {
  play(() => {
    ((helen, _), (_, priya_id)) = (invited("Helen", :adviser), invited("Priya"))
    expect not helen.open_tab("/people").is_visible("Change priya@example.com")
    expect helen.send(Server.people.set_disabled(priya_id, true)) fails e
      and e.message == "Only an admin can do that."
    expect helen.send(Server.people.rename(priya_id, Edit.of("Priya", "P"))) fails e
      and e.kind is :forbidden
  })
}

test "an invitation can rename or remove someone only until they've joined" with scenarios {
  play(() => {
    ((helen, _), _, _) = (invited("Helen", :adviser), invited("Priya"), joined("Marek"))
    for name in ["Priya", "Marek", "Helen"] {
      inviting = Server.people.invite("Impostor", "{name.lower_ascii()}@example.com", :employee)
      expect helen.send(inviting) fails e and e.code == "taken"
      expect helen.send(Server.people.withdraw(id_of(helen, name))) fails e
        and e.code == if name == "Helen" { "outranked" } else { "in_use" }
    }

    for name in ["Cy", "Cyrus"] {
      helen.send(Server.people.invite(name, "cy@example.com", :employee))
    }

    expect names(helen) == ["Admin", "Cyrus", "Helen", "Marek", "Priya"]
    helen.send(Server.people.withdraw(id_of(helen, "cy")))
    expect names(helen) == ["Admin", "Helen", "Marek", "Priya"]
  })
}

fn names(staff: TestClient) -> List<Text> {
  staff.send(Server.people.list()).map(it => Text(it.name)).sorted()
}

test "the first admin gives themselves a name" with scenarios, test_tabs {
  play(() => {
    tab = signed_in("admin").open_tab("/people")
    tab.click("Change admin@example.com")
    tab.click("Rename")
    tab.type("New name", "Ruth Adler")
    tab.click("Save")
    expect tab.texts(css(".own-name")) == ["Ruth Adler"]
  })
}
