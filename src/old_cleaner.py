"""The Python side of old_cleaner.stet."""
import name_cleaner
from stet import Cleaned


def clean_all(names: list[str]) -> list[Cleaned]:
    return [Cleaned(name_cleaner.clean_name(name), name_cleaner.duplicate_key(name)) for name in names]


def fold_accents(texts: list[str]) -> list[str]:
    return [name_cleaner.fold_accents(text) for text in texts]
