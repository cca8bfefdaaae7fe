// Numbers and names that look the same on a screen, but are typed or pasted differently.
import unicode
import ./breathing_set { BreathingSet, SetNumber }
import ./set_numbers
import ./state { Model, ModelName, State }

// Each is what a person would type, and then other text that they'd take for it.
table Symbol | plain: Str | alike: [Str] {
  letter     | "W"        | ["W"]
  digit      | "7"        | ["7"]
  accented   | "Ż"        | ["Ż", "Z\u{307}", "Z\u{200b}\u{307}"]
  dash       | "-"        | ["-", "\u{2010}", "\u{2011}", "\u{2013}", "\u{2212}"]
  spaced     | " 1"       | [" 1", "  1", "\u{a0}1", "\u{202f}1", "\t1", " \u{200b} 1"]
}

const unseen: [Str] = ["", "\u{200b}", "\u{ad}", "\u{200e}", "\u{2060}", "\u{feff}"]

data Piece { symbol: Symbol, form: u8, after: u8 }
type Pieces = List<Piece> where it.size <= 3

fn plain(pieces: Pieces) -> Text { "K{pieces.map(it => Text(it.symbol.plain)).join("")}" }

fn look_alike(pieces: Pieces) -> Text {
  var text = "K"
  for piece in pieces {
    forms = piece.symbol.alike
    text.add("{forms[Int(piece.form) % forms.size]}{unseen[Int(piece.after) % unseen.size]}")
  }

  text
}

fn set_numbered(number: Str) -> BreathingSet {
  BreathingSet { number: SetNumber.of(number) else never, model_id: "w70" }
}

fn model_named(name: Str) -> Model { Model { name: ModelName.of(name) else never } }

// The store refuses a conflict, so this covers every route, and any that's added later.
test "two sets or two models conflict just when they look alike" (first: Pieces, other: Pieces) {
  var db = State {}
  db.sets.insert("1", set_numbered(look_alike(first)))
  db.models.insert("1", model_named(look_alike(first)))
  for (text, is_alike) in [
    (plain(first), true),
    (unicode.lower(plain(first)), true),
    (look_alike(other), plain(other) == plain(first)),
  ] {
    expect db.sets.has_conflict("2", set_numbered(text)) == is_alike
    expect db.models.has_conflict("2", model_named(text)) == is_alike
  }
}

test "a set gets the number that a rescuer would type for it" (pieces: Pieces) {
  expect set_numbers.number(look_alike(pieces)) == plain(pieces)
  expect set_numbers.parse(look_alike(pieces)) == [plain(pieces)]
}
