#!/usr/bin/env python3
# Has the built server go through a list of 50 orders of 50 pieces, for a packed sheet that has 450.
from helpers import server
from helpers.crowded_list import fill_list, go_through_list
from helpers.crowded_sheets import all_different, sheet_with

with server.serving():
    sheet_id = sheet_with(all_different())
    fill_list(sheet_id)
    go_through_list(sheet_id)
    assert server.slowest < 10
