// Decides which tidied names are duplicates of each other.
import unicode
import ./generations { Generations }
import ./groups
import ./house_style { HouseStyle }
import ./match_forms
import ./old_cleaner { OldCleaner }
import ./parser
import ./vocabulary { Generation }
import ./words

// The suffixes don't pass through Python, so nothing that it returns can make two of them equal.
data Key { letters: Text, suffixes: List<Generation> }

// Returns a label for each name, given its spelling and its generations. Duplicates have the same
// one, which is the position of the first.
pub fn label(spellings: [Text], generations: [Generations], style: HouseStyle) -> List<Int> {
  require spellings.size == generations.size
  claim result.size == spellings.size
  claim every first in result { result.get(first) == first }

  // Names in one group have the same generational suffixes, titles aside, or all have none.
  claim every a in 0..spellings.size {
    every b in 0..spellings.size {
      if a != b and result[a] == result[b] { generations[a].suffixes == generations[b].suffixes }
    }
  }

  // Two names are in one group just when they have the same key, once Python has folded them.
  claim any OldCleaner.fold_accents(texts) returned folded_texts {
    texts.size == spellings.size
      and folded_texts.size == spellings.size
      and (every at, spelling in spellings {
        texts[at] == text_to_match(spelling, generations[at], style)
      })
      and every a in 0..spellings.size {
        every b in 0..spellings.size {
          (result[a] == result[b])
            == (a == b
              or (not folded_texts[a].is_blank()
                and key(folded_texts[a], generations[a]) == key(folded_texts[b], generations[b])))
        }
      }
  }

  folded = OldCleaner.fold_accents(
    List.filled_by(spellings.size, at => text_to_match(spellings[at], generations[at], style))
  )

  groups.label_by(List.filled_by(spellings.size, at => key(folded[at], generations[at])))
}

// A name with no letters is nobody's duplicate.
fn key(folded: Str, generations: Generations) -> Key? {
  if folded.is_blank() { return none }
  letters = match_forms.join_prefixes(unicode.fold_full(folded), begins_name: true)
  Key { letters, suffixes: generations.suffixes }
}

// Returns the given and family names, with one space between each part. An unclear name is matched
// by all of its words, so any suffix in it still counts, and so does the & of "J & M Lee".
fn text_to_match(spelling: Str, generations: Generations, style: HouseStyle) -> Text {
  name = parser.parse(spelling, style) catch _ {
    people =
      unicode.split_where(spelling, words.joins_people).map(each => match_forms.unpunctuated(each))
    return people.filter(each => not each.is_empty()).join(" & ")
  }

  var matched = name.given + name.family
  for suffix in name.suffixes {
    if suffix.is_also_name
        and suffix.generation is some(generation)
        and generations.by_exception.has(generation) {
      matched.push(suffix.spelling)
    }
  }

  match_forms.unpunctuated(matched.join(" "))
}
