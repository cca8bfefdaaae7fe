import test_tabs { css }
import server/scenarios
import ./brigade { brigade, card, report, teams }
import ./main { play }
import ./cards
import ./register

with scenarios

test "an unusable set stops counting at once, even below the minimum" with test_tabs {
  play(() => {
    crew = brigade(w70: 3, bg4: 3, minimum: 2)
    tab = crew.rafal.open_tab("/report")
    tab.type("Set number", "W-2")
    tab.click("Unusable")
    tab.type("What's wrong?", "The bag is torn")
    tab.click("Send report")
    expect tab.is_visible("W-2 is reported. 2 → 1 team.")

    report(crew.marek, "D-1", :unusable)
    expect teams(crew.chief) == 0 and card(crew.chief, "W-2").status is :unusable
  })
}

test "a set that's due for attention still counts, and doesn't clear a worse report" {
  play(() => {
    crew = brigade(w70: 3, bg4: 3, minimum: 2)
    report(crew.rafal, "W-1", :minor)
    expect teams(crew.chief) == 2 and card(crew.chief, "W-1").status is :due
    report(crew.rafal, "W-1", :unusable)
    report(crew.rafal, "W-1", :minor)
    expect teams(crew.chief) == 1 and card(crew.chief, "W-1").status is :unusable
  })
}

test "a report needs a real set, an answer and a few words" with test_tabs {
  play(() => {
    crew = brigade(w70: 3, bg4: 0, minimum: 0)
    tab = crew.rafal.open_tab("/report")
    tab.type("Set number", "W-9")
    tab.type("What's wrong?", " ")
    tab.click("Send report")
    expect tab.is_visible("Choose a set from the list.")
    expect tab.is_visible("Write a few words, up to 500 characters.")
    expect tab.count(css(".field-error")) == 3
    expect crew.rafal.send(Server.reports.add("W-9", :unusable, "Torn")) fails e
      and e.kind is :not_found
  })
}

test "the form shows what's known of the set that's linked, typed or picked" with test_tabs {
  play(() => {
    crew = brigade(w70: 3, bg4: 1, minimum: 0)
    report(crew.marek, "W-2", :minor, "The strap is frayed")
    tab = crew.rafal.open_tab("/report?set={card(crew.rafal, "W-1").id}")
    expect tab.value("Set number") == "W-1" and tab.is_visible("W-1, W-70 · Ready")
    tab.type("Set number", "w-2")
    expect tab.texts(css(".defects p")) == ["The strap is frayed"]
    tab.type("Set number", "D")
    tab.click(css("[role=option]"))
    expect tab.is_visible("D-1, BG4 · Ready")
  })
}

test "a set whose number was pasted with odd spaces is reported by typing it" with test_tabs {
  play(() => {
    crew = brigade(w70: 1, bg4: 0, minimum: 0)
    pasted = each("KW\u{a0}7", "KW  7")
    [id] = crew.chief.send(Server.register.add(card(crew.chief, "W-1").model_id, pasted)) else never
    tab = crew.rafal.open_tab("/report")
    tab.type("Set number", "KW 7")
    tab.click("Unusable")
    tab.type("What's wrong?", "The bag is torn")
    tab.click("Send report")
    expect crew.rafal.send(Server.cards.one(id)).status is :unusable
  })
}

test "a number is found whatever its case, and with the space that a phone adds" with test_tabs {
  play(() => {
    crew = brigade(w70: 3, bg4: 0, minimum: 0)
    tab = crew.rafal.open_tab("/report")
    tab.type("Set number", each("W-2 ", " w-2 "))
    expect tab.texts(css("[role=option]")) == ["W-2"] and tab.is_visible("W-2, W-70 · Ready")
    tab.click("Unusable")
    tab.type("What's wrong?", "The bag is torn")
    tab.click("Send report")
    expect tab.is_visible("W-2 is reported. 1 → 0 teams.")
    expect card(crew.chief, "W-2").status is :unusable
  })
}
