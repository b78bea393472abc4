# files: python/idmap.py
