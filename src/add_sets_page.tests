// The chief's form for adding sets, read back from the page.
import test_tabs { css }
import extra/data_table { Query }
import server/scenarios { TestClient }
import ./brigade { ten_fasers, teams }
import ./main { play }
import ./history
import ./models
import ./register

with scenarios, test_tabs

fn set_counts(chief: TestClient) -> List<Int> {
  chief.send(Server.models.list()).map(model => model.set_count)
}

test "with several models, the chief picks one for each batch" {
  play(() => {
    chief = ten_fasers().chief
    _ = chief.send(Server.register.add(chief.send(Server.models.add("BioPak 240R")), "B-1..B-3"))
    tab = chief.open_tab("/brigade")
    expect tab.value("Model") == ""
    tab.type("Model", "Faser W-70")
    tab.type("Numbers", "W-11..W-13")
    tab.click("Add sets")
    expect tab.texts(css("dialog h2")) == ["Add 3 sets of Faser W-70?"]
    expect tab.texts(css("dialog li")) == ["W-11", "W-12", "W-13"] and set_counts(chief) == [3, 10]
    tab.click("Confirm")

    expect tab.value("Model") == "" and tab.value("Numbers") == ""
    tab.type("Numbers", "W-14, W-15")
    tab.click("Add sets")
    expect tab.count(css("dialog")) == 0 and tab.count(css(".field-error")) == 1
    expect set_counts(chief) == [3, 13]
    tab.type("Model", "Faser W-70")
    tab.click("Add sets")
    tab.click("Confirm")
    expect set_counts(chief) == [3, 15] and teams(chief) == 3
  })
}

test "the chief sees each number before it's saved, and can go back to correct them" {
  play(() => {
    chief = ten_fasers().chief
    logged = chief.send(Server.history.search(Query {})).total
    tab = chief.open_tab("/brigade")
    tab.type("Numbers", "A-1 A-2, KW 7")
    tab.click("Add sets")
    expect tab.texts(css("dialog h2")) == ["Add 2 sets of Faser W-70?"]
    expect tab.texts(css("dialog li")) == ["A-1 A-2", "KW 7"]
    tab.click("Go back")
    expect set_counts(chief) == [10] and chief.send(Server.history.search(Query {})).total == logged
    expect tab.count(css("dialog")) == 0 and tab.value("Numbers") == "A-1 A-2, KW 7"
  })
}
