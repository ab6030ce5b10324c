// The old Python module, legacy/name_cleaner.py. old_cleaner.py answers the port.

// Contacts with the same key are duplicates. An empty key matches nobody.
pub data Cleaned { spelling: Text, key: Text }

pub port OldCleaner {
  // Only the report calls this, to show what would change.
  clean_all(names: [Text]) readonly -> List<Cleaned>
    guarded claim result.size == names.size

  // This is the part of the old module that the new cleaner keeps.
  fold_accents(texts: [Text]) readonly -> List<Text>
    guarded claim result.size == texts.size
}
