# Only the standard library and the old module are needed.
# files: legacy/name_cleaner.py
