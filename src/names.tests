// The log shows who did what by name, so no two people get the same one, and none changes unseen.
import calls { Edit }
import test_tabs { css }
import extra/data_table { Query }
import server/scenarios { TestClient, start }
import ./account { Profile, signed_in }
import ./brigade { serviced_fasers, ten_fasers }
import ./main { play }
import ./people { accept, id_of, send_invitation }
import ./history

with scenarios

fn name_at(chief: TestClient, mailbox: Str) -> UserName? {
  chief.send(Server.people.list()).first_where(it => it.email == "{mailbox}@example.com")?.name
}

fn rename(chief: TestClient, mailbox: Str, name: UserName) {
  change = Edit.of(name_at(chief, mailbox) else panic("not listed"), name)
  _ = chief.send(Server.people.rename(id_of(chief, mailbox), change))
}

fn invite(chief: TestClient, mailbox: Str, name: UserName) {
  chief.send(Server.people.invite(name, "{mailbox}@example.com", :rescuer))
}

// The newest come first.
fn logged_notes(viewer: TestClient) -> List<Text> {
  viewer.send(Server.history.search(Query {})).rows.map(row => row.note)
}

test "nobody is given another person's name, even a disabled one's" {
  play(() => {
    chief = ten_fasers().chief
    if each(false, true) {
      chief.send(Server.people.set_disabled(id_of(chief, "marek"), true))
    }

    refusal = "Someone else is already called Marek."
    expect rename(chief, "ola", "marek") fails e and e.message == refusal
    expect invite(chief, "new", "Marek") fails e and e.message == refusal
    expect name_at(chief, "ola") == "Ola" and name_at(chief, "new") is none
  })
}

test "the log shows each renaming of a person or a model, with both names" with test_tabs {
  play(() => {
    crew = ten_fasers()
    tab = crew.chief.open_tab("/people")
    tab.click("Change ola@example.com")
    tab.click("Correct the name")
    tab.type("Their name", "marek")
    tab.click("Save")
    expect tab.has_text(css("dialog"), "Someone else is already called Marek.")
    tab.type("Their name", "Ola Nowak")
    tab.click("Save")
    tab.visit("/brigade")
    tab.click("Rename Faser W-70")
    tab.type("Model's name", "Faser W-70M")
    tab.click("Save name")

    log = crew.rafal.open_tab("/log")
    expect log.texts(css("tbody tr:nth-child(1) td"))[..5]
      == ["Model renamed", "", "From “Faser W-70” to “Faser W-70M”", "2", "Chief"]
    expect log.texts(css("tbody tr:nth-child(2) td"))[..5]
      == ["Person renamed", "", "From “Ola” to “Ola Nowak”", "2", "Chief"]
  })
}

test "inviting an address again works, and is logged if it changes the name" {
  play(() => {
    chief = ten_fasers().chief
    logged = logged_notes(chief)
    for _ in 0..2 { invite(chief, "piotr", "Piotr") }
    expect logged_notes(chief) == logged
    invite(chief, "piotr", "Piotr Wrona")
    expect logged_notes(chief) == [Text("From “Piotr” to “Piotr Wrona”")] + logged
  })
}

test "an invited person's name is taken too, and a refused invitation leaves their link working" {
  play(() => {
    chief = ten_fasers().chief
    code = send_invitation(chief, "Piotr", :mechanic)
    expect rename(chief, "ola", " PIO\u{200b}TR") fails e
      and e.message.contains("already called Piotr")
    expect invite(chief, "piotr", "Ola") fails e and e.message.contains("already called Ola")
    expect accept("Piotr", code).send(Server.account.me())
      == Profile { name: "Piotr", role: :mechanic }
  })
}

test "withdrawing an invitation ends its link and frees its name, and isn't logged" with test_tabs {
  play(() => {
    chief = serviced_fasers().chief
    logged = logged_notes(chief)
    code = send_invitation(chief, "Piotr", :mechanic)
    tab = chief.open_tab("/people")
    tab.click("Change piotr@example.com")
    tab.click("Withdraw the invitation")
    expect not tab.has_text(css("tbody"), "Piotr") and tab.has_text(css("tbody"), "Marek")
    expect accept("Piotr", code) fails e and e.message == "This link has been used or has expired."
    invite(chief, "wrona", "Piotr")
    expect name_at(chief, "wrona") == "Piotr" and logged_notes(chief) == logged
  })
}

test "someone who shares a name in older data can keep it, or be given a free one" {
  var db = State {}, tx = saved_state.fake_tx("chief", Moment.epoch())
  for id in ["marek", "ola"] { db.names.insert(id, "Marek") }
  save(edit db, edit tx, "ola", "Marek")
  expect db.log.size() == 0
  save(edit db, edit tx, "ola", "Ola")
  expect db.log.all().values().map(entry => entry.note) == ["From “Marek” to “Ola”"]
}

test "a new ADMIN_EMAIL adds a chief, with a name of their own" {
  play(() => {
    invite(signed_in("chief"), "deputy", "chief 2")
    expect signed_in("chief").send(Server.account.me()).name == "Chief"
    start(["ADMIN_EMAIL=next@example.com"])
    expect signed_in("next").send(Server.account.me()) == Profile { name: "Chief 3", role: :chief }
  })
}
