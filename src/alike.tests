import ./contacts { Contact }
import ./decisions { Decisions }
import ./grouping

fn are_alike(a: Text, b: Text, is_confirmed: Bool = false, listed: Str = "") -> Bool {
  exceptions = Exceptions.parse(listed)
  contacts = [a, b].map(name => Contact { id: name, name, is_confirmed })
  grouped = grouping.of(contacts, exceptions, Decisions {})
  found = tags(grouped.unconfirmed, grouped.matches, exceptions)
  has_partner(found[0], found[1]) or has_partner(found[1], found[0])
}

fn has_partner(own: [Tag], others: [Tag]) -> Bool {
  own.any(tag => tag.partner() is some(partner) and others.has(partner))
}

test "middle names, titles and suffixes don't count" {
  expect are_alike("John A. Smith", each("John Smith", "Dr John B. Smith III", "SMITH, JOHN PAUL"))
  expect are_alike("John Smith Jr.", "John Smith Sr., PhD")
}

test "the first of a name's initials stands for any name that begins with it" {
  initials = each("J Smith", "J.A. Smith", "JA Smith", "Smith, JRR", "j. a. smith", "J.-P. Smith")
  expect are_alike(initials, each("John Smith", "Jo Smith", "J. Smith", "JB Smith"))
  expect not are_alike(initials, "Ann Smith") and not are_alike(initials, "John Smyth")
}

test "a short name, a nickname and a misspelling aren't initials" {
  expect not are_alike("John Smith", each("Jo Smith", "JO SMITH", "Jack Smith", "Jhon Smith"))
  expect not are_alike("John Smith", "JO SMITH", is_confirmed: true)
  expect are_alike("ANN Smith", "Alan Smith")
}

test "case, accents, particles and punctuation are treated as in matching" {
  expect are_alike("Mary-Jane van der Berg", each("Mary Vanderberg", "M. VAN DER BERG"))
  expect not are_alike("Mary-Jane Smith", each("Jane Smith", "Maryjane Smith"))
  expect are_alike("Émile Strauß", each("E. STRAUSS", "E\u{301}. Strauss", "Emile B. Strauss"))
  expect are_alike("D'Arcy O’Brien", each("Darcy J. Obrien", "D. O'Bri\u{ad}en"))
  expect not are_alike("D'Arcy Smith", "David Smith")
  expect are_alike("Ian Mac Leod", "I. MacLeod") and are_alike("Samir al-Haddad", "S. Alhaddad")
  expect are_alike("SMITH, john", "j. smith", is_confirmed: true)
}

test "an initial that folds to two letters is still an initial" {
  expect are_alike(each("Þ. Berg", "T. Berg"), each("Þór Berg", "Thor Berg"))
  expect not are_alike("Þ. Berg", "Tom Berg") and not are_alike("Th Berg", "Thor Berg")
}

test "the whole family name has to match" {
  expect not are_alike("John Smith", each("John Brown-Smith", "John Smith-Brown", "John de Smith"))
  expect are_alike("John Brown Smith", each("John Smith", "John Brown-Smith"))
}

test "an unclear name, or one with no given name, is only alike to those that it matches" {
  is_confirmed = each(false, true)
  for name in ["John Smith KC", "John Smith, Treasurer", "J & M Smith", "Mr Smith", "Smith"] {
    expect are_alike(name, name, is_confirmed)
    expect not are_alike(name, "John Smith", is_confirmed)
  }

  expect not are_alike("John Smith KC", "J. Smith KC", is_confirmed)
  expect not are_alike("Darcy J. OBrien", "Darcy O'Brien", is_confirmed)
  expect not are_alike("Mr Smith", "Mr Smith Jr.", is_confirmed)
}

test "so is a name that can be parsed, but is unclear once it's turned around" {
  expect not are_alike("M.D., John Paul", "M.D., J. Paul")
}

test "a name with no letters, or a word of just accents, is alike to nothing" {
  expect not are_alike(each("", "???"), each("", "???"))
  expect not are_alike("John \u{301}", "J. \u{301}")
  expect not are_alike("\u{301} Al Smith", "\u{301} Jo Al Smith")
}

test "names are read with the exceptions" {
  expect are_alike("PAUL MBE", "P. Mbe", is_confirmed: true, listed: "Paul Mbe")
  expect not are_alike("PAUL MBE", "P. Mbe", is_confirmed: true)
}
