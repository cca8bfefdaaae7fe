// Follows "A first repair" in README.md, step for step, so change the two together.
import test_tabs { BrowserTab, css, open_tab }
import server/scenarios { checkpoint }
import ./account { mailed_code, sign_in_by_form }
import ./main { play }

fn desk_figure(tab: BrowserTab) -> Text {
  tab.click("Desk")
  tab.texts(css(".figure")).join("")
}

// Returns the code in their link.
fn invite(tab: BrowserTab, name: Str, role: Str) -> Text {
  since = checkpoint()
  tab.click("Invite someone")
  tab.type("Their name", name)
  tab.type("Their email", "{name.lower_ascii()}@example.com")
  tab.type("Their role", role)
  tab.click("Invite")
  mailed_code(name, since)
}

fn accept(tab: BrowserTab, mailbox: Str, code: Str) {
  tab.visit("/reset#{code}")
  tab.type("Password", "a-password")
  tab.click("Set password")
  tab.click("Sign in with it")
  sign_in_by_form(tab, mailbox, "a-password")
}

test "the example in README.md has the teams that it says, at each step" with scenarios, test_tabs {
  play(() => {
    tab = open_tab("/")
    sign_in_by_form(tab, "chief", "a-password")
    expect tab.has_text(css("main"), "There are no sets in service yet.")
    expect tab.title() == "0 teams ready"

    tab.click("Brigade")
    tab.type("New model", "Faser W-70")
    tab.click("Add model")
    tab.type("Numbers", "W-01..W-10")
    tab.click("Add sets")
    tab.click("Confirm")
    expect desk_figure(tab) == "2 teams ready"

    tab.click("People")
    [rafal, marek, ola] = [("Rafal", "rescuer"), ("Marek", "mechanic"), ("Ola", "mechanic")].map(
      ((name, role)) => invite(tab, name, role)
    ) else never
    expect desk_figure(tab) == "2 teams ready"

    accept(tab, "rafal", rafal)
    tab.click("Report a defect")
    tab.type("Set number", "W-01")
    tab.click("Unusable")
    tab.type("What's wrong?", "Torn bag")
    tab.click("Send report")
    expect desk_figure(tab) == "1 team ready" and tab.is_visible("1 below the minimum of 2")
    expect tab.texts(css("#repairs .note")) == ["Completes a team."]

    accept(tab, "marek", marek)
    tab.click("Take to bench: W-01")
    expect desk_figure(tab) == "1 team ready"

    tab.click("Record repair: W-01")
    tab.click("Torn bag (unusable)")
    tab.type("What did you do?", "New bag")
    tab.click("Ready for sign-off")
    expect desk_figure(tab) == "1 team ready"
    expect tab.is_visible("Another mechanic has to sign in your work.")

    accept(tab, "ola", ola)
    tab.click("Sign back in: W-01")
    tab.click("I've checked it")
    expect desk_figure(tab) == "2 teams ready"
  })
}
