#!/usr/bin/env python3
# The same as test/fullest_list.py, on a sheet whose pieces have been scattered to make placing as slow
# as we know how. It takes about two minutes. After `stet build`, run:
#     PROGRAM=tmp/main PORT=8391 URL=http://127.0.0.1:8391 DATA=$(mktemp -d) slow/scattered_list.py
import os, sys
sys.path.insert(0, os.path.join(os.path.dirname(__file__), "..", "test"))
from helpers.crowded_list import fill_list, go_through_list
from helpers.crowded_sheets import sheet_with, two_diagonals
from helpers.server import serving

with serving():
    sheet_id = sheet_with(two_diagonals(step=6, apart=1350))
    fill_list(sheet_id)
    go_through_list(sheet_id)
