import test_tabs { css }
import server/scenarios
import ./account { signed_in }
import ./brigade {
  add_model, add_sets, brigade, card, record_repair, report, retire, retire_and_return, set_address,
  sign_off, start_work, teams, ten_fasers,
}
import ./history
import ./main { play }
import ./models
import ./desk

with scenarios

test "the chief adds sets by the run, and none if a number is taken" with test_tabs {
  play(() => {
    chief = signed_in("chief")
    for name in ["BG4", "W-70"] { add_model(chief, name) }
    tab = chief.open_tab("/brigade")
    tab.type("Model", "W-70")
    tab.type("Numbers", "W-01..W-06, W-09")
    tab.click("Add sets")
    tab.click("Confirm")
    expect tab.is_visible("Added 7 sets.")

    tab.type("Model", "W-70")
    tab.type("Numbers", "W-08, w-09")
    tab.click("Add sets")
    expect tab.is_visible("Two sets can't both be W-09.")
    expect tab.texts(css(".models small")) == ["0 sets", "7 sets"]
  })
}

test "a number that comes twice in a batch is refused, before the question and after it" {
  play(() => {
    chief = signed_in("chief")
    model_id = chief.send(Server.models.add("W-70"))
    refusal = "Two sets can't both be W-2."
    expect chief.send(Server.register.preview(model_id, "W-1..W-3, w-2")) fails e
      and e.message == refusal
    expect chief.send(Server.register.add(model_id, "W-1..W-3, w-2")) fails e
      and e.message == refusal
    expect chief.send(Server.models.list())[0].set_count == 0
  })
}

test "a set needs a model, which can then no longer be removed" with test_tabs {
  play(() => {
    chief = signed_in("chief")
    (bg4, w70) = (chief.send(Server.models.add("BG4")), chief.send(Server.models.add("W-70")))
    add_sets(chief, "W-01", model: "W-70")
    tab = chief.open_tab("/brigade")
    tab.click("Remove BG4")
    expect tab.texts(css(".models strong")) == ["W-70"] and not tab.is_visible("Remove W-70")
    expect chief.send(Server.register.add(bg4, "D-01")) fails e and e.kind is :not_found
    expect chief.send(Server.models.remove(w70)) fails e
      and e.message == "W-70 can't be removed, since there are sets of it."
  })
}

test "the chief corrects a set's number and model, and the teams follow" with test_tabs {
  play(() => {
    crew = brigade(w70: 4, bg4: 2, minimum: 0)
    tab = crew.chief.open_tab(set_address(crew.chief, "W-4"))
    tab.click("Correct its entry")
    tab.type("Number", "d-2")
    tab.type("Model", "BG4")
    tab.click("Save")
    expect tab.has_text(css("dialog"), "Two sets can't both be D-2.")
    tab.type("Number", " D-3 ")
    tab.click("Save")
    expect tab.texts(css(".history .note")) == ["From W-4 (W-70) to D-3 (BG4)"]
    expect teams(crew.chief) == 2
  })
}

test "the chief is warned, but not stopped, when retiring a set costs a team" with test_tabs {
  play(() => {
    crew = brigade(w70: 3, bg4: 0, minimum: 1)
    address = set_address(crew.chief, "W-1")
    expect not crew.marek.open_tab(address).is_visible("Retire")
    tab = crew.chief.open_tab(address)
    tab.click("Retire")
    expect tab.is_visible("This leaves 0 teams, and your minimum is 1.")
    tab.type("Reason", "Crushed by a roof fall")
    tab.click("Retire it")
    expect tab.is_visible("It's retired, and doesn't count.")
    today = crew.rafal.send(Server.desk.today())
    expect today.teams_if_all_back == 0 and today.racks[0].away.is_empty()
    expect start_work(crew.marek, "W-1") fails e and e.message == "W-1 has been retired."

    tab.click("Return to service")
    expect tab.is_visible("W-1 is back, and needs a mechanic's check. Still 0 teams.")
  })
}

test "retiring a set and bringing it back skips no repair and no signature" {
  play(() => {
    crew = brigade(w70: 3, bg4: 0, minimum: 0)
    report(crew.rafal, "W-1", :unusable)
    start_work(crew.marek, "W-2")
    for number in ["W-1", "W-2"] { retire_and_return(crew.chief, number) }
    expect card(crew.chief, "W-1").status is :unusable
      and card(crew.chief, "W-2").status is :on_bench
  })
}

test "a set that's back from retirement counts only once it's checked and signed in"
    with test_tabs {
  play(() => {
    crew = ten_fasers()
    retire(crew.chief, "W-01")
    expect teams(crew.chief) == 1
    tab = crew.chief.open_tab(set_address(crew.chief, "W-01"))
    tab.click("Return to service")
    expect teams(crew.chief) == 1
    entry = copy crew.rafal.send(Server.history.of_set(card(crew.rafal, "W-01").id))[0]
    expect entry.event is :restored and entry.effect == Effect { before: 1, after: 1 }

    tab.visit("/")
    expect tab.is_visible("1 team ready") and tab.texts(css("#repairs h3")) == ["W-01"]
    expect tab.texts(css("#repairs .defects p")) == ["Back from retirement. Check it before use."]
    expect tab.has_text(css("#repairs .defects small"), "Unusable · Chief")
    expect tab.texts(css("#repairs .note")) == ["Completes a team."]

    start_work(crew.marek, "W-01")
    record_repair(crew.marek, "W-01", "Checked it")
    expect teams(crew.chief) == 1
    sign_off(crew.ola, "W-01")
    expect teams(crew.chief) == 2
  })
}

test "a repair that was recorded before a set was retired isn't the check on its return" {
  play(() => {
    crew = ten_fasers()
    report(crew.rafal, "W-01", :unusable)
    start_work(crew.marek, "W-01")
    record_repair(crew.marek, "W-01")
    retire_and_return(crew.chief, "W-01")
    sign_off(crew.ola, "W-01")
    expect card(crew.chief, "W-01").defects.map(it => it.description)
      == ["Back from retirement. Check it before use."]
    expect teams(crew.chief) == 1
  })
}

test "a correction that's out of date doesn't undo a newer one" {
  play(() => {
    crew = brigade(w70: 1, bg4: 1, minimum: 0)
    (set, bg4) = (card(crew.chief, "W-1"), card(crew.chief, "D-1").model_id)
    first = Details { number: "W-1", model_id: set.model_id }
    moving = Edit.of(first, Details { ..first, model_id: bg4 })
    _ = crew.chief.send(Server.register.correct(set.id, none, moving))
    stale = Edit.of(first, Details { ..first, number: "W-9" })
    expect crew.chief.send(Server.register.correct(set.id, none, stale)) fails e
      and e.code == "changed_elsewhere"
  })
}

test "a set can't be added again with a no-break space, as when it's pasted from a list" {
  play(() => {
    crew = brigade(w70: 1, bg4: 0, minimum: 0)
    add_sets(crew.chief, "KW 7", model: "W-70")
    expect add_sets(crew.chief, "KW\u{a0}7", model: "W-70") fails e
      and e.message == "Two sets can't both be KW 7."
    expect teams(crew.chief) == 0
  })
}
