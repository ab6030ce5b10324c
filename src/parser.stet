// Reads a person's name, written as "Dr. Anna van der Berg Jr." or "van der Berg Jr., Dr. Anna".
// layouts.stet sorts its words, lookalikes.stet tells the names among them that look like suffixes,
// names.stet divides the given names from the family name, and doubts.stet says why it's unclear.
import ./doubts
import ./house_style { HouseStyle }
import ./layouts
import ./lookalikes
import ./names { Name }
import ./readings { Reading }
import ./titles { Titles }
import ./vocabulary { Suffix }
import ./words

// Fails with a Doubt if the text isn't plainly one person's name, since a guess could mangle it.
pub fn parse(text: Str, style: HouseStyle) -> Name {
  reading = lookalikes.read_with_lone_initial(text, style) else read_as_usual(text, style)
  lookalikes.check(reading)
  doubts.check_name(reading.name, reading.layout, style)
  reading.name
}

// Returns a name's suffixes even if it's unclear, or none if it can't be read at all. The
// exceptions only count where they show an initial, as in "Garcia Lopez, V.".
pub fn parse_suffixes(text: Str, style: HouseStyle) -> List<Suffix>? {
  reading = lookalikes.read_with_lone_initial(text, style)
    else (read_as_usual(text, style.without_exceptions()) catch _ { return none })
  lookalikes.suffix_after_senior(reading) + reading.name.suffixes
}

// Returns the suffixes that end a text which can't be read, as in "Mr and Mrs Lee Senior".
pub fn suffixes_at_end(text: Str, titles: Titles) -> List<Suffix> {
  runs = words.letter_runs(text)
  var start = 0
  if text.cut(',') is (before_comma, some(_))
      and lookalikes.family_senior_at(words.letter_runs(before_comma), titles) is some(at) {
    start = at + 1
  }

  layouts.trailing_suffixes(runs[start..], start)
}

fn read_as_usual(text: Str, style: HouseStyle) -> Reading {
  Reading.of(lookalikes.marked_layout(text, style), style)
}
