"""The membership office's name cleaner, as it stood before it was replaced.

Its mistakes are left in on purpose, since the report compares the new cleaner with this one.
"""
import unicodedata

TITLES = {"mr", "mrs", "ms", "miss", "dr", "prof", "rev"}
SUFFIXES = {"jr", "sr", "ii", "iii", "iv", "phd", "md", "esq"}

# Unicode doesn't take these apart into a letter and an accent.
PLAIN_LETTERS = str.maketrans({
    "ß": "ss", "æ": "ae", "Æ": "AE", "œ": "oe", "Œ": "OE", "ø": "o", "Ø": "O", "ł": "l", "Ł": "L",
    "đ": "d", "Đ": "D", "ð": "d", "Ð": "D", "þ": "th", "Þ": "Th", "ı": "i",
})


def fold_accents(text):
    """Returns the text without its accents, so that José matches Jose."""
    letters = unicodedata.normalize("NFD", text)
    return "".join(c for c in letters if not "\u0300" <= c <= "\u036f").translate(PLAIN_LETTERS)


def clean_name(name):
    """Turns "SMITH, JOHN" into "John Smith"."""
    family, _, given = name.partition(",")
    words = f"{given} {family}".replace(",", " ").replace("-", " ").split()
    return " ".join(word.capitalize() for word in words)


def duplicate_key(name):
    """Contacts are duplicates if they have the same key, unless it's empty."""
    words = fold_accents(clean_name(name)).lower().replace(".", "").split()
    words = [word for word in words if word not in TITLES and word not in SUFFIXES]

    # Middle names are often left out, so only the first and last words count.
    return " ".join(words[:1] + words[1:][-1:])
