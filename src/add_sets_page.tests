// The chief's form for adding sets, read back from the page.
import test_tabs { css }
import extra/data_table { Query }
import server/scenarios { TestClient }
import ./account { signed_in }
import ./brigade { add_model, add_sets, teams, ten_fasers }
import ./main { play }
import ./cards
import ./history
import ./models

with scenarios, test_tabs

fn set_counts(chief: TestClient) -> List<Int> {
  chief.send(Server.models.list()).map(model => model.set_count)
}

test "with several models, the chief picks one for each batch" {
  play(() => {
    chief = ten_fasers().chief
    add_model(chief, "BioPak 240R")
    add_sets(chief, "B-1..B-3", model: "BioPak 240R")
    tab = chief.open_tab("/brigade")
    expect tab.value("Model") == ""
    tab.type("Model", "Faser W-70")
    tab.type("Numbers", "W-11..W-13")
    tab.click("Add sets")
    expect tab.texts(css("dialog h2")) == ["Add 3 sets of Faser W-70?"]
    expect tab.texts(css("dialog li")) == ["W-11", "W-12", "W-13"] and set_counts(chief) == [3, 10]
    tab.click("Confirm")

    expect tab.value("Model") == "" and tab.value("Numbers") == ""
    tab.type("Numbers", "W-14, W-15")
    tab.click("Add sets")
    expect tab.count(css("dialog")) == 0 and tab.count(css(".field-error")) == 1
    expect set_counts(chief) == [3, 13]
    tab.type("Model", "Faser W-70")
    tab.click("Add sets")
    tab.click("Confirm")
    expect set_counts(chief) == [3, 15] and teams(chief) == 3
  })
}

test "the chief sees each number before it's saved, and can go back to correct them" {
  play(() => {
    chief = ten_fasers().chief
    logged = chief.send(Server.history.search(Query {})).total
    tab = chief.open_tab("/brigade")
    tab.type("Numbers", "A-1 A-2, KW 7")
    tab.click("Add sets")
    expect tab.texts(css("dialog h2")) == ["Add 2 sets of Faser W-70?"]
    expect tab.texts(css("dialog li")) == ["A-1 A-2", "KW 7"]
    tab.click("Go back")
    expect set_counts(chief) == [10] and chief.send(Server.history.search(Query {})).total == logged
    expect tab.count(css("dialog")) == 0 and tab.value("Numbers") == "A-1 A-2, KW 7"
  })
}

test "a batch that's been added isn't offered again after a reload or Back" {
  play(() => {
    chief = ten_fasers().chief
    add_model(chief, "BioPak 240R")
    tab = chief.open_tab("/brigade")
    tab.type("Model", "Faser W-70")
    tab.type("Numbers", "W-11..W-210")
    tab.click("Add sets")
    expect tab.is_focused(css("dialog h2")) and tab.count(css("dialog li")) == 200
    tab.click("Confirm")
    if each(true, false) {
      tab.reload()
    } else {
      tab.click("Log")
      tab.back()
    }

    expect tab.value("Model") == "" and tab.value("Numbers") == ""
    expect not tab.has_text(css("body"), "W-11..W-210")
  })
}

test "a number that's taken while the question is open stops the whole batch" {
  play(() => {
    chief = ten_fasers().chief
    tab = chief.open_tab("/brigade")
    tab.type("Numbers", "W-11, W-12")
    tab.click("Add sets")
    add_sets(chief, "W-12")
    tab.click("Confirm")
    expect tab.has_text(css("dialog"), "Two sets can't both be W-12.") and set_counts(chief) == [11]
    tab.click("Go back")
    expect tab.value("Numbers") == "W-11, W-12"
  })
}

// ## Any run of batches

table Brand | title: Str {
  biopak    | "BioPak"
  draeger   | "Dräger"
  faser     | "Faser"
}

// `#` stands for the batch's position, so that no number comes twice.
table Typing | text: Str                | numbers: [Str] {
  one        | " A-# "                  | ["A-#"]
  spaced     | "A-# B-#"                | ["A-# B-#"]
  lines      | "A\u{2013}#\nKW\u{a0}#," | ["A-#", "KW #"]
  run        | "R#-09..R#-11"           | ["R#-09", "R#-10", "R#-11"]
}

data Batch { new_model: Brand?, pick: Brand?, typing: Typing, is_confirmed: Bool }
type Batches = List<Batch> where it.size <= 5

fn play_batches(batches: [Batch]) {
  play(() => {
    chief = signed_in("chief")
    add_model(chief, "Faser")
    tab = chief.open_tab("/brigade")
    var brands: List<Brand> = [:faser], picked: Brand? = none, saved = List<Text>()
    for i, batch in batches {
      if batch.new_model is some(brand) and not brands.has(brand) {
        tab.type("New model", brand.title)
        tab.click("Add model")
        brands.push(brand)
      }

      if batch.pick is some(brand) and brands.has(brand) and brands.size > 1 {
        tab.type("Model", brand.title)
        picked = brand
      }

      tab.type("Numbers", batch.typing.text.replace("#", "{i}"))
      tab.click("Add sets")
      if (if brands.size == 1 { brands.first() } else { picked }) is some(brand) {
        numbers = batch.typing.numbers.map(number => number.replace("#", "{i}"))
        expect tab.texts(css("dialog h2"))
          == ["Add {numbers.size.with_noun("set", "sets")} of {brand.title}?"]
        expect tab.texts(css("dialog li")) == numbers
        tab.click(if batch.is_confirmed { "Confirm" } else { "Go back" })
        if batch.is_confirmed {
          saved.append(numbers.map(number => "{brand.title} {number}"))
          picked = none
        }
      }

      listed = chief.send(Server.cards.list()).map(card => "{card.model} {card.number}")
      expect tab.count(css("dialog")) == 0 and listed.sorted() == saved.sorted()
    }
  })
}

test "the register has just what the chief picked, was shown and confirmed" (batches: Batches) {
  set_time_limit(5m)
  play_batches(batches)
}

test "the only model isn't left chosen once there's a second" {
  first = Batch { new_model: none, pick: none, typing: :one, is_confirmed: each(true, false) }
  play_batches([
    first,
    Batch { ..first, new_model: each(Brand.biopak, :draeger), is_confirmed: true },
  ])
}
