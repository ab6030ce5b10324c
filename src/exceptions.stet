// The spellings that the office lists because no rule would find them, such as ffrench.
import ./bad_lines { BadLine }
import ./titles { Titles }
import ./vocabulary
import ./words

pub type Exceptions {
  spellings: Map<Text, Text> = Map(),  // The keys are caseless.
  most_runs: Size = 0,                 // This is the length of the longest spelling.
}

pub fn Exceptions.empty() -> Exceptions { Exceptions {} }

// Reads one spelling from each line, apart from blank lines and those that begin with #. `titles`
// shows how tidying will punctuate a title in one.
pub fn Exceptions.parse(text: Str, titles: Titles = Titles.built_in()) -> Exceptions {
  var exceptions = Exceptions {}
  for (line, spelling) in words.entries(text) {
    if not words.has_letters(spelling) or spelling.has(',') {
      fail BadLine { line, problem: "expected a name or part of one, with no comma" }
    }

    exceptions.add(spelling, line)
    exceptions.add(punctuated(spelling, titles), line)
  }

  exceptions
}

fn Exceptions.add(edit self, spelling: Text, line: Int) {
  key = words.caseless(spelling)
  if @spellings.get(key) is some(earlier) and earlier != spelling {
    fail BadLine { line, problem: "{spelling} is already listed as {earlier}" }
  }

  @most_runs = max(@most_runs, words.runs(spelling).size)
  @spellings[key] = spelling
}

// Exceptions are applied to a tidied name, so "Dr bell hooks Jr PhD" also has to be listed as
// "Dr. bell hooks Jr., PhD".
fn punctuated(spelling: Str, titles: Titles) -> Text {
  var text = "", is_at_front = true
  for word in spelling.words() {
    // A word that's both, as a listed Sr. is, is a title before the name and a suffix after it.
    title = titles.spelling(word)
    is_at_front = is_at_front and title is not none
    suffix = if is_at_front { none } else { vocabulary.suffix(word) }
    usual = (suffix?.spelling else title) else ""

    // In other capitals, it may be part of the name, as MS and Mba may. A listed Cllr loses its
    // period, just as Sgt gains one.
    is_usual = word == usual
      or "{word}." == usual
      or (word == "{usual}." and titles.listed_spelling(word) == usual)
    is_degree = is_usual and suffix is some(found) and found.generation is none
    if not text.is_empty() {
      text.add(if is_degree { ", " } else { " " })
    }

    text.add(if is_usual { usual } else { word })
  }

  text
}

// Respells each part of a name that's listed. Where two overlap, the one that starts first wins,
// and then the longer.
pub fn Exceptions.apply(self, name: Str) -> Text {
  runs = words.runs(name)
  var spelled = "", at = 0
  while at < runs.size {
    (spelling, run_count) = @longest_match(runs[at..]) else (runs[at], 1)
    spelled.add(spelling)
    at += run_count
  }

  spelled
}

// Returns the listed spelling of each run that `apply` would replace. The keys are caseless.
pub fn Exceptions.runs_listed_in(self, name: Str) -> Map<Text, Text> {
  runs = words.runs(name)
  var listed_runs = Map<Text, Text>(), at = 0
  while at < runs.size {
    (spelling, run_count) = @longest_match(runs[at..]) else ("", 1)
    for run in words.runs(spelling) { listed_runs[words.caseless(run)] = run }
    at += run_count
  }

  listed_runs
}

// Returns a listed spelling that covers all the letters of a tidied name's words `start..end`, even
// if another one overlaps it.
pub fn Exceptions.covering(self, name: Str, start: Int, end: Int) -> Text? {
  runs = words.runs(name)
  var wanted = List<Int>(), word = 0
  for at, run in runs {
    if run == " " { word += 1 }
    if start <= word < end and words.has_letters(run) { wanted.push(at) }
  }

  (first, last) = (try wanted.first(), try wanted.last())
  for at in max(last + 1 - @most_runs, 0)..=first {
    if @longest_match(runs[at..]) is some((spelling, run_count)) and at + run_count > last {
      return spelling
    }
  }

  none
}

// Returns the spelling for the start of `runs`, and the number of runs that it replaces.
fn Exceptions.longest_match(self, runs: [Text]) -> (Text, Int)? {
  var key = "", found: (Text, Int)? = none
  for at, run in runs.first_items(@most_runs) {
    key.add(words.caseless(run))
    if @spellings.get(key) is some(spelling) { found = (spelling, at + 1) }
  }

  found
}
