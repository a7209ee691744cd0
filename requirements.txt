# files: legacy/reading_aid.py
