// Apostrophes, characters that can't be seen, brackets and quotes.
import unicode
import /src/helpers { in_each_case }
import /src/letters
import /src/tidying { Outcome, tidied }
import /src/words

test "no capital follows a soft hyphen or a left quote inside a word" {
  typed = each("John Tol\u{ad}kien", "Ka‘iulani Lee")
  expect tidied(typed).spelling == typed
}

test "an apostrophe's shape, or a character that can't be seen, doesn't change the capitals" {
  name = each("Ka'iulani O'Brien", "Charles d'Artagnan", "Jacobus van 't Hoff", "Sa'id Ali")
  for typed in in_each_case(name) {
    plain = tidied(typed).spelling
    for mark in ["’", "‘", "`", "´"] {
      expect tidied(typed.replace("'", mark)).spelling == plain.replace("'", mark)
    }
  }

  for unseen in ["\u{ad}", "\u{200b}", "\u{200c}", "\u{200d}", "\u{2060}", "\u{feff}"] {
    for at in 0..="John Tolkien".size {
      var usual = "John Tolkien"
      usual.insert(at, unseen)
      expect tidied(usual).spelling == usual
      if tidied(unicode.upper(usual)) is Outcome { spelling, basis: :tidied } {
        expect spelling == usual
      }
    }
  }
}

test "tidying doesn't break a pair of brackets or quotes" {
  typed = each("Robert Smith (Bob Jr)", "Robert (Bob, Rob) Smith", "\"Dr John Smith\"")
  expect tidied(typed) == Outcome { spelling: typed, basis: :unclear }
}

test "brackets or quotes around any words of a name are kept around them, or both dropped" {
  (open, close) = each(("(", ")"), ("[", "]"), ("\"", "\""), ("“", "”"))
  for name in ["Dr Jo Ann Lee Jr PhD", "Lee Jr, Dr Jo Ann", "Lee, Jo Ann, III, Mrs", "Jo Lee Mrs"] {
    parts = words.runs(name)
    places = List.filled_by(parts.size, at => at).filter(at => words.has_letters(parts[at]))
    for first in places {
      for last in places.filter(at => at >= first) {
        inside = parts[first..last + 1].join("")
        typed = parts[..first].join("") + open + inside + close + parts[last + 1..].join("")
        spelling = tidied(typed).spelling
        (_, some(rest)) = spelling.cut_text(open) else {
          expect not spelling.contains(close)
          continue
        }

        expect rest.contains(close) and letters.are_kept(inside, rest.cut_text(close).0)
      }
    }
  }
}
