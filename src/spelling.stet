// How a set's number and a model's name are saved and compared. Text that's pasted from a document
// can differ from what's typed in ways that no screen shows.
import unicode

// The text as a person would type it, with single spaces, plain hyphens and nothing invisible.
pub fn tidy(text: Str) -> Text {
  var visible = ""
  for c in text.chars {
    if is_dash(c) {
      visible.push('-')
    } else if not unicode.is_default_ignorable(c) {
      visible.push_char(c)
    }
  }

  unicode.nfc(unicode.words(visible).join(" "))
}

fn is_dash(c: Char) -> Bool { c is '\u{2010}'..='\u{2015}' | '\u{2212}' }

// Two numbers or names are the same if they have the same key.
pub fn key(text: Str) -> Text { unicode.name_key(tidy(text)) }
