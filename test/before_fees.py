#!/usr/bin/env python3
# Starts the built server on old data. before_fees.tar.gz is what the last release without fees saved,
# once its admin had opened a 1000 × 500 sheet at $200, and Ann had ordered one 500 × 300.
import os, tarfile, tempfile
from helpers.server import call, serving, sign_in

with tempfile.TemporaryDirectory() as folder:
    with tarfile.open(os.path.join(os.path.dirname(__file__), "before_fees.tar.gz")) as saved:
        saved.extractall(folder)
    os.environ.update(DATA=folder, DATA_THERE="1")
    with serving():
        sign_in("ann")
        [sheet], [order] = call("sheets/current"), call("my_pieces/list")
        assert sheet["terms"]["fee"] == 0 and sheet["claimed"] == 30, sheet
        assert order["cost"] == sheet["orders"][0]["cost"] == 60, order
