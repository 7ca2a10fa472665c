#!/usr/bin/env python3
"""The rest of hurried_sketches.py's runs, which together would take over a minute."""
import sys

sys.dont_write_bytecode = True
from hurried_sketches import check
from lib.page import open_page

with open_page() as page:
    check(page, range(4, 8))
