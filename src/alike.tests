import ./contacts { Contact }
import ./decisions { Decisions }
import ./helpers { clear_name, contacts_named, label_names, style_with }

fn are_alike(a: Text, b: Text, is_confirmed: Bool = false, exceptions: Str = "") -> Bool {
  style = style_with(exceptions)
  contacts = contacts_named([a, b], is_confirmed)
  found = tags_of(contacts, style)
  are_partners(found[0], found[1])
}

fn tags_of(contacts: [Contact], style: HouseStyle) -> List<List<Tag>> {
  Likenesses.of(grouping.of(contacts, style, Decisions {})).tags
}

fn are_partners(a: [Tag], b: [Tag]) -> Bool { has_partner(a, b) or has_partner(b, a) }

fn has_partner(own: [Tag], others: [Tag]) -> Bool {
  own.any(tag => tag.partner() is some(partner) and others.has(partner))
}

test "middle names, titles and suffixes don't count" {
  expect are_alike("John A. Smith", each("John Smith", "Dr John B. Smith III", "SMITH, JOHN PAUL"))
  expect are_alike("John Smith Jr.", "John Smith Sr., PhD")
}

test "the first of a name's initials stands for any name that begins with it" {
  initials = each("J Smith", "J.A. Smith", "JA Smith", "Smith, JRR", "j. a. smith", "J.-P. Smith")
  expect are_alike(initials, each("John Smith", "Jo Smith", "J. Smith", "JB Smith"))
  expect not are_alike(initials, "Ann Smith") and not are_alike(initials, "John Smyth")
}

test "a short name, a nickname and a misspelling aren't initials" {
  expect not are_alike("John Smith", each("Jo Smith", "JO SMITH", "Jack Smith", "Jhon Smith"))
  expect not are_alike("John Smith", "JO SMITH", is_confirmed: true)
  expect are_alike("ANN Smith", "Alan Smith")
}

test "case, accents, particles and punctuation are treated as in matching" {
  expect are_alike("Mary-Jane van der Berg", each("Mary Vanderberg", "M. VAN DER BERG"))
  expect not are_alike("Mary-Jane Smith", each("Jane Smith", "Maryjane Smith"))
  expect are_alike("Émile Strauß", each("E. STRAUSS", "E\u{301}. Strauss", "Emile B. Strauss"))
  expect are_alike("D'Arcy O’Brien", each("Darcy J. Obrien", "D. O'Bri\u{ad}en"))
  expect not are_alike("D'Arcy Smith", "David Smith")
  expect are_alike("Ian Mac Leod", "I. MacLeod") and are_alike("Samir al-Haddad", "S. Alhaddad")
  expect are_alike("SMITH, john", "j. smith", is_confirmed: true)
}

test "an initial that folds to two letters is still an initial" {
  expect are_alike(each("Þ. Berg", "T. Berg"), each("Þór Berg", "Thor Berg"))
  expect not are_alike("Þ. Berg", "Tom Berg") and not are_alike("Th Berg", "Thor Berg")
}

test "the whole family name has to match" {
  expect not are_alike("John Smith", each("John Brown-Smith", "John Smith-Brown", "John de Smith"))
  expect are_alike("John Brown Smith", each("John Smith", "John Brown-Smith"))
}

test "an unclear name, or one with no given name, is only alike to those that it matches" {
  is_confirmed = each(false, true)
  for name in ["John Smith KC", "John Smith, Treasurer", "J & M Smith", "Mr Smith", "Smith"] {
    expect are_alike(name, name, is_confirmed)
    expect not are_alike(name, "John Smith", is_confirmed)
  }

  expect not are_alike("John Smith KC", "J. Smith KC", is_confirmed)
  expect not are_alike("Darcy J. OBrien", "Darcy O'Brien", is_confirmed)
  expect not are_alike("Mr Smith", "Mr Smith Jr.", is_confirmed)
}

test "a name that's only unclear once it's turned around isn't alike by its initial" {
  expect not are_alike("M.D., John Paul", "M.D., J. Paul")
}

test "a name with no letters, or a word of just accents, is alike to nothing" {
  expect not are_alike(each("", "???"), each("", "???"))
  expect not are_alike("John \u{301}", "J. \u{301}")
  expect not are_alike("\u{301} Al Smith", "\u{301} Jo Al Smith")
}

test "names are read with the exceptions" {
  expect are_alike("PAUL MBE", "P. Mbe", is_confirmed: true, exceptions: "Paul Mbe")
  expect not are_alike("PAUL MBE", "P. Mbe", is_confirmed: true)
}

test "a name with listed letters is alike to a clear one that it would match without them" {
  expect are_alike(
    "Ana Ruiz Gil KC",
    each("Ana Ruiz-Gil", "Ana Ruiz-Gil BSc"),
    exceptions: "KC\nBSc",
  )
  expect not are_alike("Ana Ruiz Gil KC", each("A. Ruiz-Gil", "Ana Ruiz GIL"), exceptions: "KC")
}

test "a suffix in front of listed letters isn't the family name" {
  name = each("John Smith Senior KC", "JOHN SMITH OBE KC", "John Smith BSc M.D. KC")
  expect are_alike(name, each("John Smith", "John Smith Jr."), exceptions: "KC\nBSc")
}

test "letters can be listed as part of a whole name, and can be its initials too" {
  expect are_alike("DR ALAN PRICE KC", "A. Price", exceptions: each("Price KC", "Dr Alan Price KC"))
  expect are_alike("KC Price KC", "Kim Price", exceptions: "KC")
}

test "a listed family name isn't left out as letters are" {
  family = each("MacLeod", "IJzerman", "O'NEIL", "ffolkes")
  name = each("Jan Piet {family}", "Jan Piet {family} KC")
  expect are_alike(name, "J. {family}", exceptions: "{family}\nKC")
  expect not are_alike(name, "Jan Piet", exceptions: "{family}\nKC")
}

test "listed letters that follow only one name aren't left out" {
  expect are_alike("Ram KC", "R. KC", exceptions: "KC")
  expect not are_alike("Mr van Dijk KC", each("Mr van Dijk", "Anna van Dijk"), exceptions: "KC")
}

test "the wrong guesses about letters are those that README.md gives" {
  exceptions = "BSc\nKC\nXI\nDSouza"
  expect are_alike("Helen Price BSc (Hons)", "Helen Hart BSc (Hons)", exceptions: exceptions)
  expect not are_alike("Helen Price BSc (Hons)", "Helen Price", exceptions: exceptions)
  expect are_alike("John Smith XI", "John Smith", exceptions: exceptions)
  expect are_alike("Mary Ann DSouza", "Mary Ann", exceptions: exceptions)
  expect not are_alike("Mary Ann DSouza", "M. DSouza", exceptions: exceptions)
  expect not are_alike("Dr Price KC", "Dr Price", exceptions: exceptions)
}

const given_names: List<Text> = [
  "Alan", "A.", "AJ", "ANN", "Dr Alan", "Mr TE", "Alan Brown", "Alan-Brown", "E.D.", "Van", "Al",
]

// Some of these end in a word that would be read another way if it were last.
const family_names: List<Text> = [
  "Price", "Brown-Price", "van Dijk", "Vandijk", "Mac Leod", "MacLeod", "IJzerman", "O'Neil", "Le",
  "Ortega y Gasset", "Mbe", "Price Senior", "Price V", "Price M.D.", "Price OBE", "Price (Mrs)",
  "Price BSc M.D.", "Price BSc (Mrs)",
]

// MC and DO are prefixes too, and MS is a title.
const letters: List<Text> = ["KC", "BSc", "FRCS", "EdD", "K.C.", "(BSc)", "MC", "DO", "MS"]

type Given = Int where 0 <= it < given_names.size
type Family = Int where 0 <= it < family_names.size
type Letter = Int where 0 <= it < letters.size
type Letters = List<Letter> where 1 <= it.size <= 3

// Takes the letters out of a name that has a given name. After a comma they're initials, as in "Van
// Price, KC".
fn crossed_out(typed: Text, style: HouseStyle) -> Text {
  if clear_name(typed, style)?.given.is_empty() == true { return typed }
  (front, _) = typed.cut(',')
  kept = front.words().filter(word => not letters.any(each => each.equals_no_case_ascii(word)))
  kept.join(" ") + typed[front.size..]
}

test "clear names are alike just if they would be without their listed letters, or they match" (
  given: Given,
  family: Family,
  drawn: Letters,
) {
  style = style_with((letters + ["MacLeod", "IJzerman"]).join("\n"))
  name = "{given_names[given]} {family_names[family]}"
  after = drawn.map(at => letters[at]).join(" ")
  endings: List<Text> = ["", " Jr.", ", PhD", ", MD", " (Dr)"]
  forms = endings.flat_map(ending => ["{name} {after}{ending}", "{name}{ending}"])
  own = forms + forms.map(form => unicode.upper(form))
  near = given_names.map(other => "{other} {family_names[family]}")
    + family_names.map(other => "{given_names[given]} {other}")
  typed = own + near + near.map(other => "{other} {after}") + ["{name}, {after}"]

  found = tags_of(contacts_named(typed), style)
  plain = tags_of(contacts_named(typed.map(text => crossed_out(text, style))), style)
  outcomes = typed.map(text => tidying.tidy(text, false, style))
  matches = label_names(outcomes.map(outcome => outcome.spelling), style)
  for a in 0..own.size {
    for b in 0..typed.size {
      are_clear = outcomes[a].basis is :tidied and outcomes[b].basis is :tidied
      expected = matches[a] == matches[b] or (are_clear and are_partners(plain[a], plain[b]))
      pair = "{typed[a]} and {typed[b]}"
      expect "{pair}: {are_partners(found[a], found[b])}" == "{pair}: {expected}"
    }
  }
}
