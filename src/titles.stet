// The titles that the office lists, such as Cllr, to be read as well as those that are built in.
import unicode
import ./bad_lines { BadLine }
import ./vocabulary { Generation }
import ./words

pub type Titles {
  spellings: Frozen<Map<Text, Text>>,  // The keys are bare words.
  generations: List<Generation> = [],  // These are what the titles that are suffixes too may mean.
}

pub fn Titles.built_in() -> Titles { Titles { spellings: Frozen.of(Map<Text, Text>()) } }

// Reads one title from each line, apart from blank lines and those that begin with #.
pub fn Titles.parse(text: Str) -> Titles {
  var spellings = Map<Text, Text>()
  for (line, title) in words.entries(text) {
    if not is_word(title.trim_suffix(".")) {
      fail BadLine { line, problem: "expected one word of letters, with or without a final period" }
    }

    key = words.bare(title)
    if spellings.get(key) is some(earlier) and earlier != title {
      fail BadLine { line, problem: "{title} is already listed as {earlier}" }
    }

    spellings[key] = title
  }

  spellings.retain((key, _) => vocabulary.title(key) is none)
  generations = spellings.filter_map((key, _) => vocabulary.suffix(key)?.generation)
  Titles { spellings: Frozen.of(spellings), generations }
}

// An accent may be typed as a character of its own, after its letter.
fn is_word(text: Str) -> Bool {
  kinds = text.char_list().map(c => unicode.category(c).label[0])
  kinds is ['L', ..] and kinds.all(kind => kind is 'L' | 'M')
}

// Returns the tidy spelling of a title, built in or listed, or none if the word isn't one.
pub fn Titles.spelling(self, word: Str) -> Text? {
  vocabulary.title(word) else @listed_spelling(word)
}

// The same, for a title that isn't built in.
pub fn Titles.listed_spelling(self, word: Str) -> Text? {
  if @spellings.is_empty() { none } else { @spellings.get(words.bare(word)) }
}

// True if a listed title is also a suffix for this generation, as Sr. is.
pub fn Titles.may_mean(self, generation: Generation) -> Bool { @generations.has(generation) }
