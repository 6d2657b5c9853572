#!/usr/bin/env python3
# Has the built server go through a list of 50 orders of 50 pieces, for a packed sheet that has 450.
import full_sheets
from full_lists import fill_list, go_through_list
from full_sheets import all_different, serving, sheet_with

with serving():
    sheet_id = sheet_with(all_different())
    fill_list(sheet_id)
    go_through_list(sheet_id)
    assert full_sheets.slowest < 10
