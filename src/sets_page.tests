// The register and a set's own screen, read back from the page.
import test_tabs { css }
import server/scenarios { becomes_true }
import ./brigade { brigade, record_repair, report, set_address, sign_off, start_work }
import ./main { play }

with scenarios, test_tabs

test "the register lists sets in their natural order, and finds one by its defect" {
  play(() => {
    crew = brigade(w70: 10, bg4: 0, minimum: 0)
    report(crew.rafal, "W-2", :unusable, "Pęknięty wąż")
    tab = crew.rafal.open_tab("/sets")
    expect tab.texts(css(".row-link"))[8..] == ["W-9", "W-10"]
    expect tab.texts(css("tbody td"))[..12] == [
      "W-1", "Ready", "W-70", "", "", "Without it: 3 → 2 teams",
      "W-2", "Unusable", "W-70", "", "Pęknięty wąż", "Once it's back: still 3 teams",
    ]
    tab.type(css("input[type=search]"), "waz")
    expect becomes_true(2s, () => tab.texts(css(".row-link")) == ["W-2"])
    tab.click("W-2")
    expect tab.is_visible("It doesn't count now. Getting it back would still leave 3 teams.")
  })
}

test "a set that its repair leaves unusable isn't said to be of no use to a team" {
  play(() => {
    crew = brigade(w70: 3, bg4: 0, minimum: 0)
    start_work(crew.marek, "W-1")
    record_repair(crew.marek, "W-1")
    report(crew.rafal, "W-1", :unusable)
    tab = crew.rafal.open_tab("/sets")
    expect tab.texts(css("tbody td"))[5] == "It won't count once it's signed in"
    tab.click("W-1")
    expect tab.texts(css(".standing"))
      == ["Its repair leaves it unusable, so it won't count once it's signed in."]
  })
}

test "a set's history has each step, who took it and what it did to the teams" {
  play(() => {
    crew = brigade(w70: 3, bg4: 1, minimum: 0)
    report(crew.rafal, "W-1", :unusable, "Torn bag")
    report(crew.rafal, "D-1", :minor)
    start_work(crew.marek, "W-1")
    record_repair(crew.marek, "W-1", "New bag")
    sign_off(crew.ola, "W-1")
    tab = crew.rafal.open_tab(set_address(crew.rafal, "W-1"))
    expect tab.texts(css(".history strong")) == [
      "Signed back in",
      "Work recorded",
      "Taken for repair",
      "Reported unusable",
      "Added to the register",
    ]
    expect tab.texts(css(".history .note")) == ["Closed: Torn bag", "New bag", "Torn bag"]
    expect tab.texts(css(".history .badge")) == ["0 → 1 team", "1 → 0 teams"]
    expect tab.texts(css(".history small")).map(it => Text(it.cut(',').0))
      == ["Ola", "Marek", "Marek", "Rafal", "Chief"]
  })
}

test "a routine service starts from the set's screen, unless it must wait" {
  play(() => {
    crew = brigade(w70: 7, bg4: 0, minimum: 1)
    tab = crew.marek.open_tab(set_address(crew.marek, "W-1"))
    expect tab.is_visible("It's a spare. Taking it away would still leave 2 teams.")
    tab.click("Take for service: W-1")
    tab.visit(set_address(crew.marek, "W-2"))
    expect tab.is_visible("Taking it away would leave 1 team in place of 2.")
    for number in ["W-3", "W-4", "W-5"] { start_work(crew.ola, number) }
    tab.reload()
    expect tab.is_visible(
      "Minor work must wait. Taking it would leave 0 teams, and the minimum is 1."
    )
    expect not tab.is_visible("Take for service: W-2")
    tab.visit("/sets/nothing")
    expect tab.is_visible("The brigade has no such set.")
  })
}
