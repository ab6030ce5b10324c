// Decides which tidied names are duplicates of each other.
import unicode
import ./generations
import ./groups
import ./house_style { HouseStyle }
import ./match_forms
import ./names { Name }
import ./old_cleaner { OldCleaner }
import ./parser
import ./vocabulary { Generation, Suffix }
import ./words

// The generations don't pass through Python, so nothing that it returns can make two of them equal.
data Key { letters: Text, generations: List<Generation> }

// Returns a label for each name. Duplicates have the same one, which is the position of the first.
pub fn label(spellings: [Text], style: HouseStyle) -> List<Int> {
  claim result.size == spellings.size
  claim every first in result { result.get(first) == first }

  // Names in one group have the same generational suffixes, titles aside, or all have none.
  claim every a in 0..spellings.size {
    every b in 0..spellings.size {
      if a != b and result[a] == result[b] {
        generations.own_generations(spellings[a], style)
          == generations.own_generations(spellings[b], style)
      }
    }
  }

  // Two names are in one group just when they have the same key, once Python has folded them.
  claim any OldCleaner.fold_accents(texts) returned folded_texts {
    texts.size == spellings.size
      and folded_texts.size == spellings.size
      and (every at, spelling in spellings { texts[at] == text_to_match(spelling, style) })
      and every a in 0..spellings.size {
        every b in 0..spellings.size {
          (result[a] == result[b])
            == (a == b
              or (not folded_texts[a].is_blank()
                and key(spellings[a], folded_texts[a], style)
                  == key(spellings[b], folded_texts[b], style)))
        }
      }
  }

  folded = OldCleaner.fold_accents(spellings.map(spelling => text_to_match(spelling, style)))
  keys = List.filled_by(spellings.size, at => key(spellings[at], folded[at], style))
  groups.label_by(keys)
}

// A name with no letters is nobody's duplicate.
fn key(spelling: Str, folded: Str, style: HouseStyle) -> Key? {
  if folded.is_blank() { return none }
  letters = match_forms.join_prefixes(unicode.fold_full(folded), begins_name: true)
  Key { letters, generations: generations.own_generations(spelling, style) }
}

// Returns the given and family names, with one space between each part. An unclear name is matched
// by all of its words, so any suffix in it still counts, and so does the & of "J & M Lee".
fn text_to_match(spelling: Str, style: HouseStyle) -> Text {
  name = parser.parse(spelling, style) catch _ {
    people =
      unicode.split_where(spelling, words.joins_people).map(each => match_forms.unpunctuated(each))
    return people.filter(each => not each.is_empty()).join(" & ")
  }

  unseen = unseen_suffixes(name, spelling, style).map(suffix => suffix.spelling)
  match_forms.unpunctuated((name.given + name.family + unseen).join(" "))
}

// A name's generational suffixes: those that `generations.of` reads, and then those that only an
// exception brings to light. An empty list is left out, so most names have none at all.
pub type Suffixes = List<List<Generation>>

pub fn suffixes(spelling: Str, style: HouseStyle) -> Suffixes {
  claim if not generations.of(spelling, style).is_empty() {
    result.first() == generations.of(spelling, style)
  }

  // This saves parsing most names again.
  if generations.generation_words(spelling).is_empty() { return [] }

  unseen = unseen_suffixes(parser.parse(spelling, style), spelling, style) catch _ { [] }
  both: Suffixes = [generations.of(spelling, style), unseen.filter_map(suffix => suffix.generation)]

  both.filter(each => not each.is_empty())
}

// A key's generations miss any that only an exception brings to light, as "Paul Mbe" does in "Paul
// MBE, Senior (Dr)". Those are matched as words.
fn unseen_suffixes(name: Name, spelling: Str, style: HouseStyle) -> List<Suffix> {
  doubtful = name.suffixes.filter(suffix => suffix.is_also_name)
  if doubtful.is_empty() { return [] }
  seen = Set.of(generations.own_generations(spelling, style))
  doubtful.filter(suffix => suffix.generation is some(generation) and not seen.has(generation))
}
