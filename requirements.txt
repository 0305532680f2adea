# files: python/outletmap.py
