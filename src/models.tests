import test_tabs { css }
import server/scenarios
import ./account { signed_in }
import ./main { play }

with scenarios

test "the chief adds and renames models, but can't list one twice" with test_tabs {
  play(() => {
    tab = signed_in("chief").open_tab("/brigade")
    for name in ["Faser W-70", "Dräger BG4", " dräger bg4 "] {
      tab.type("New model", name)
      tab.click("Add model")
    }

    expect tab.is_visible("Dräger BG4 is already on the list.")
    expect tab.texts(css(".models strong")) == ["Dräger BG4", "Faser W-70"]

    tab.click("Rename Faser W-70")
    tab.type("Model's name", "DRÄGER BG4")
    tab.click("Save name")
    expect tab.texts(css(".models .field-error, .models .form-error")).size == 1
    tab.type("Model's name", "Biopak 240R")
    tab.click("Save name")
    expect tab.texts(css(".models strong")) == ["Biopak 240R", "Dräger BG4"]
  })
}

test "a model can't be listed again with a doubled space" {
  play(() => {
    chief = signed_in("chief")
    _ = chief.send(Server.models.add("Faser W-70"))
    expect chief.send(Server.models.add("Faser  W-70")) fails e
      and e.message == "Faser W-70 is already on the list."
  })
}
