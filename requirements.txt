# The old reader and writer need only Python's standard library.
# files: legacy/quiz_format.py
