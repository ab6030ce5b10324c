// The words that tests draw names from.

// Random text is seldom a name, so names are built from these.
const fragment_text = """
  john MARY Ann smith LEE van DER De al y mcdonald macleod o d t dyke ffrench dr Mrs. lord jr SR. ii
  III v Vi 3rd senior phd M.D. mba j.r. AJ JOSÉ rene\u{301} İNAN ılgaz strauß ΠΑΠΠΑΣ ǆamonja 山田 (jo)
  (Mrs) (LADY) MS miss BSc M.Sc. KC JRR Le
  """

const fragments: List<Text> = fragment_text.words().map(word => "{word}")

pub table Gap | text: Str {
  space       | " "
  two_spaces  | "  "
  hard_space  | "\u{a0}"
  tab         | "\t"
  comma       | ", "
  hyphen      | "-"
  apostrophe  | "'"
  period      | "."
}

pub type Fragment = Int where 0 <= it < fragments.size

pub fn build(first: Fragment, rest: [(Gap, Fragment)]) -> Text {
  fragments[first] + rest.first_items(5).map(((gap, next)) => gap.text + fragments[next]).join("")
}

// No title, particle or suffix is spelled with these.
pub table Capital | text: Str {
  b               | "B"
  k               | "K"
  x               | "X"
  e_acute         | "É"
  e_and_acute     | "E\u{301}"
}

pub const alphabet = "ABCDEFGHIJKLMNOPQRSTUVWXYZ".char_list().map(c => "{c}")

// What may stand in front of a single family name, and some words that may not.
pub const prefix_words: List<Text> = [
  "van", "der", "de", "la", "Al", "Le", "Mc", "Mac", "St", "St.",
]

const other_words: List<Text> = [
  "John", "J", "J.", "Smith", "O'Neil", "Okafor-Lind", "al-Farsi", "McCoy", "Stan", "y", "(Bob)",
  "Émile", "山田",
]

pub const front_words: List<Text> = prefix_words + other_words

pub type FrontWord = Int where 0 <= it < front_words.size
pub type FrontWords = List<FrontWord> where it.size <= 3

pub const given_words: List<Text> = [
  "John", "Mary-Jo", "J", "J.", "A.", "É.", "J.-P.", "Wm.", "Chas.",
]

pub type GivenWord = Int where 0 <= it < given_words.size
pub type GivenWords = List<GivenWord> where 1 <= it.size <= 3

// Each has a title, *, and a name, <.
pub const title_layouts: List<Text> = [
  "* <", "*<", "< *", "<, *", "< (*)", "(*) <", "*, <", "Lee, * <", "* Lee, <", "Dr * <", "* * <",
  "Jo * <", "<, *, Jr", "* < Senior", "< Senior (*)", "* Paul MBE <",
]

// Some of these are also a particle, a suffix, an initial or a built-in title.
pub const listable_titles: List<Text> = [
  "Cllr", "Revd.", "John", "Lee.", "Van", "Al", "J.", "Sr", "Jr.", "Senior", "V", "Md.", "PhD",
  "Mbe", "KC", "Dr", "LORD.", "José", "山田",
]

pub type ListableTitle = Int where 0 <= it < listable_titles.size
