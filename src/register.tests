import test_tabs { css }
import server/scenarios
import ./account { signed_in }
import ./main { play }
import ./models

with scenarios

test "the chief adds sets by the run, and none if a number is taken" with test_tabs {
  play(() => {
    chief = signed_in("chief")
    _ = (chief.send(Server.models.add("BG4")), chief.send(Server.models.add("W-70")))
    tab = chief.open_tab("/brigade")
    tab.type("Model", "W-70")
    tab.type("Numbers", "W-01..W-06, W-09")
    tab.click("Add sets")
    expect tab.is_visible("Added 7 sets.")

    tab.type("Numbers", "W-08, w-09")
    tab.click("Add sets")
    expect tab.is_visible("Two sets can't both be W-09.")
    expect tab.texts(css(".models small")) == ["0 sets", "7 sets"]
  })
}

test "a set needs a model, which can then no longer be removed" with test_tabs {
  play(() => {
    chief = signed_in("chief")
    (bg4, w70) = (chief.send(Server.models.add("BG4")), chief.send(Server.models.add("W-70")))
    _ = chief.send(Server.register.add(w70, "W-01"))
    tab = chief.open_tab("/brigade")
    tab.click("Remove BG4")
    expect tab.texts(css(".models strong")) == ["W-70"] and not tab.is_visible("Remove W-70")
    expect chief.send(Server.register.add(bg4, "D-01")) fails e and e.kind is :not_found
    expect chief.send(Server.models.remove(w70)) fails e
      and e.message == "W-70 can't be removed, since there are sets of it."
  })
}
