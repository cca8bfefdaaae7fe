import test_tabs { css }
import server/scenarios { TestClient, anonymous, checkpoint }
import ./account { mailed_code, signed_in }
import ./main { play }
import ./people
import ./reset
import ./roles { Role }

// Returns someone whom the chief has invited, and their account's id.
pub fn invited(name: Str, role: Role = :rescuer) -> (TestClient, Text) {
  chief = signed_in("chief")
  (accept(name, send_invitation(chief, name, role)), id_of(chief, name.lower_ascii()))
}

// Returns the code that they're mailed.
pub fn send_invitation(chief: TestClient, name: Str, role: Role) -> Text {
  since = checkpoint()
  chief.send(Server.people.invite(name, "{name.lower_ascii()}@example.com", role))
  mailed_code(name, since)
}

pub fn accept(name: Str, code: Str) -> TestClient {
  anonymous().send(Server.reset.set_password(code, "a-password"))
  signed_in(name)
}

pub fn id_of(chief: TestClient, name: Str) -> Text {
  everyone = chief.send(Server.people.list())
  copy (everyone.first_where(it => it.email == "{name}@example.com") else panic("not listed")).id
}

test "the chief invites a mechanic, makes them a rescuer, and disables them"
    with scenarios, test_tabs {
  play(() => {
    (office, since) = (signed_in("chief").open_tab("/"), checkpoint())
    office.click("People")
    expect office.has_text(css(".alert"), "needs two mechanics")
    office.click("Invite someone")
    office.type("Their name", "ann")
    office.type("Their email", "ann@example.com")
    office.type("Their role", "mechanic")
    office.click("Invite")
    anonymous().send(Server.reset.set_password(mailed_code("ann", since), "a-password"))

    ann = signed_in("ann")
    expect ann.send(Server.account.me()).role is :mechanic
    office.click("Change ann@example.com")
    office.click("Make rescuer")
    expect ann.send(Server.account.me()).role is :rescuer
    office.click("Change ann@example.com")
    office.click("Disable")
    expect office.texts(css("tbody .status")) == ["Disabled", "Active"]
    expect ann.send(Server.account.me()) fails e and e.kind is :signed_out
  })
}

test "the chief is warned while there's no second mechanic to sign" with scenarios, test_tabs {
  play(() => {
    (_, (_, bo_id)) = (invited("ann", :mechanic), invited("bo", :mechanic))
    chief = signed_in("chief")
    office = chief.open_tab("/people")
    expect office.count(css(".alert")) == 0
    chief.send(Server.people.set_disabled(bo_id, true))
    office.reload()
    expect office.count(css(".alert")) == 1
  })
}

test "the first chief puts in their real name" with scenarios, test_tabs {
  play(() => {
    office = signed_in("chief").open_tab("/people")
    office.click("Change chief@example.com")
    office.click("Correct the name")
    office.type("Their name", "Zofia Górska")
    office.click("Save")
    expect office.has_text("Your account", "Zofia Górska")
  })
}

test "only the chief can invite someone, give a role or disable an account" with scenarios {
  play(() => {
    ((ann, _), (_, bo_id)) = (invited("ann", each(:rescuer, :mechanic)), invited("bo"))
    inviting = Server.people.invite("cy", "cy@example.com", :rescuer)
    expect ann.send(inviting) fails e and e.kind is :forbidden
    expect ann.send(Server.people.set_role(bo_id, :mechanic)) fails e and e.kind is :forbidden
    expect ann.send(Server.people.set_disabled(bo_id, true)) fails e and e.kind is :forbidden
  })
}

test "a chief can disable another, even the first, but not themselves" with scenarios {
  play(() => {
    ((ann, ann_id), first) = (invited("ann", :chief), signed_in("chief"))
    ann.send(Server.people.set_disabled(id_of(ann, "chief"), true))
    expect first.send(Server.people.list()) fails e and e.kind is :signed_out
    expect ann.send(Server.people.set_disabled(ann_id, true)) fails e and e.kind is :forbidden
  })
}
