// What the desk shows, read back from the page.
import test_tabs { css }
import server/scenarios { becomes_true }
import ./account { signed_in }
import ./brigade { brigade, report, sign_off, start_work }
import ./busy_day { busy_day }
import ./main { play }

with scenarios, test_tabs

test "the desk deals each model's counting sets into teams" {
  play(() => {
    crew = brigade(w70: 10, bg4: 3, minimum: 1)
    report(crew.rafal, "W-2", :unusable)
    report(crew.rafal, "W-3", :minor)
    report(crew.rafal, "D-3", :unusable)
    start_work(crew.marek, "W-4")
    tab = crew.rafal.open_tab("/")
    expect tab.texts(css(".figure")) == ["2 teams ready"]
    expect tab.is_visible("1 above the minimum of 1")
    expect tab.texts(css(".facts dd")) == ["10 of 13", "4 teams", "2", "0 of 1", "0", "1"]
    expect tab.texts(css(".model")) == ["BG4 0 teams, 2 spare", "W-70 2 teams, 2 spare"]
    expect tab.texts(css(".full .tile")) == ["W-1", "W-3", "W-5", "W-6", "W-7", "W-8"]
    expect tab.texts(css(".short .tile")) == ["D-1", "D-2", "W-9", "W-10"]
    expect tab.texts(css(".short small")) == ["1 short of a team", "1 short of a team"]
    expect tab.texts(css(".away .tile")) == ["D-3", "W-2", "W-4"] and tab.count(css(".slot")) == 2
    expect tab.is_visible("W-3: Due for attention") and tab.is_visible("W-4: On the bench")
  })
}

test "an open desk follows a report down through the minimum" {
  play(() => {
    crew = brigade(w70: 3, bg4: 3, minimum: 2)
    tab = crew.chief.open_tab("/")
    expect tab.is_visible("At the minimum of 2") and tab.count(css(".below")) == 0
    report(crew.rafal, "W-1", :unusable)
    expect becomes_true(5s, () => tab.is_visible("1 below the minimum of 2"))
    expect tab.title() == "1 team ready" and tab.count(css(".below")) == 1
    expect tab.count(css(".helmets span")) == 2 and tab.count(css(".helmets .missing")) == 1
  })
}

test "a repair that can't lead to a team says so" {
  play(() => {
    crew = brigade(w70: 2, bg4: 0, minimum: 0)
    report(crew.rafal, "W-1", :unusable)
    expect crew.rafal.open_tab("/").texts(css("#repairs .note"))
      == ["Adds a spare. There are too few of this model for another team."]
  })
}

test "an empty desk leads the chief to setting up" {
  play(() => {
    tab = signed_in("chief").open_tab("/")
    tab.click("Set up the brigade")
    expect tab.is_visible("Add a model first.")
  })
}

test "the desk says what each piece of work would do to the teams" {
  play(() => {
    crew = busy_day()
    tab = crew.rafal.open_tab("/")
    expect tab.texts(css("h2"))
      == ["Repairs 4", "Minor jobs 2", "Awaiting sign-off 1", "On the bench 1"]
    expect tab.texts(css(".to-do dd")) == ["4", "1 of 2", "1", "1"]
    expect tab.texts(css("#repairs h3")) == ["W-07", "W-05", "B-02", "B-05"]
    expect tab.texts(css("#repairs .effect"))
      == ["3 → 4 teams", "3 → 4 teams", "Still 3 teams", "Still 3 teams"]
    expect tab.texts(css("#repairs .note"))[1..3]
      == ["Completes a team. Already in the workshop: W-11.", "One of 2 needed for another team."]
    expect tab.texts(css("#minor h3")) == ["W-03", "D-04"]
    expect tab.texts(css("#minor .effect")) == ["Still 3 teams", "Must wait"]
    expect tab.texts(css("#minor .note")) == [
      "Can start. It's a spare.",
      "It would leave 2 teams, and the minimum is 3. It can start when one more Dräger PSS BG 4 or Faser W-70 is back.",
    ]
    expect tab.texts(css("#checks .job p"))
      == ["Ola: Replaced the whistle. It now sounds at 55 bar."]
    expect tab.texts(css("#checks .effect, #bench .effect")) == ["Still 3 teams", "3 → 4 teams"]

    sign_off(crew.marek, "D-09")
    expect becomes_true(5s, () => tab.texts(css("#minor h3")) == ["D-04", "W-03"])
    expect not tab.is_visible("Must wait") and tab.is_visible("There's nothing to sign in.")
  })
}
