// The lines of an input file, and the mistakes that can be found in them.
import unicode

pub data File { name: Text, text: Text }
pub data Place { file: Text, line: Int }
pub data Line { place: Place, text: Text }
pub data Mistake { message: Text }  // The message begins with where the mistake is.

pub Place is Shown {
  fn text(self) -> Text { "{@file}:{@line}" }
}

pub fn Place.mistake(self, message: Str) -> Mistake { Mistake { message: "{self}: {message}" } }

// Returns the lines that aren't blank or comments, with single spaces between their words.
pub fn File.lines(self) -> List<Line> {
  // No other line is left out.
  claim if succeeds {
    every index, raw in @text.trim_prefix("\u{feff}").lines() {
      tidied(raw).is_empty()
        or tidied(raw).starts_with("#")
        or any line in result { line.place.line == index + 1 and line.text == tidied(raw) }
    }
  }

  // None is made up, given twice or moved, which could put a rule under another heading.
  claim if succeeds {
    every line in result {
      @text.trim_prefix("\u{feff}").lines().get(line.place.line - 1) is some(raw)
        and line.text == tidied(raw)
    }
  }

  claim if succeeds {
    every at in 1..result.size { result[at - 1].place.line < result[at].place.line }
  }

  var lines = List<Line>()
  for index, raw in @text.trim_prefix("\u{feff}").lines() {
    invariant every line in lines { line.place.line <= index }

    place = Place { file: @name, line: index + 1 }
    text = tidied(raw)

    // This comes first, or a comment in a file whose lines end in a lone CR would hide them all.
    if raw.chars.any(c => c != '\t' and c.is_unsafe_to_print()) {
      fail place.mistake("the line has a control character")
    }

    if not text.is_empty() and not text.starts_with("#") { lines.push(Line { place, text }) }
  }

  lines
}

fn tidied(raw: Str) -> Text { unicode.words(raw).join(" ") }

test "comments, blank lines and extra spaces are dropped" {
  file = File { name: "f", text: "\u{feff}# note\r\n\n  a \t b #1 \r\n" }
  expect file.lines() == [Line { place: Place { file: "f", line: 3 }, text: "a b #1" }]
}

test "control characters are refused" {
  expect File { name: "f", text: each("a\u{1b}[2J", "# note\ra") }.lines() fails Mistake {
    message: "f:1: the line has a control character",
  }
}
