# files: legacy/rowwire.py
