#!/usr/bin/env python3
# Fills sheets to their limit through the built server, in the ways that are slowest to place. On the
# way, each has to refuse the largest order in time. Then checks each layout, with arithmetic of its
# own. A steward also removes all 451 orders from one of them at once, after
# raising its fee, which has every order's cost compared.
import itertools, re, urllib.error
from helpers import server
from helpers.crowded_sheets import all_different, drawn_diagonals, place, refusal, sheet_with, two_diagonals
from helpers.server import call, pieces, serving


def fill_sheet(orders):
    sheet_id = sheet_with(orders)

    # These have more area than the sheet, but dozens fit, so every try is made and is long.
    message = refusal(sheet_id, pieces(400, 460, 50, may_turn=True))
    assert re.match(r"There's room for only \d+ of those 50 on this sheet", message), message

    place(sheet_id, pieces(31, 47, 50, may_turn=True))
    return call("sheets/one", id=sheet_id)


def check(sheet):
    places = [place for order in sheet["orders"] for place in order["places"]]
    assert len(places) == 500
    assert all(place["right"] <= 3000 and place["bottom"] <= 3000 for place in places)
    for a, b in itertools.combinations(places + sheet["spaces"], 2):
        across = max(a["left"] - b["right"], b["left"] - a["right"])
        down = max(a["top"] - b["bottom"], b["top"] - a["bottom"])
        assert max(across, down) >= 2, (a, b)


def is_accepted(sheet, **edits):
    try:
        call("steward/set_terms", id=sheet["id"], change={"was": sheet["terms"], "now": {**sheet["terms"], **edits}})
    except urllib.error.HTTPError as error:
        assert error.code == 400, error
        return False
    return True


# Each piece has at least 4 cents' worth of metal, so giving the metal away makes up for that much.
def raise_fee(sheet):
    for fee in [-0.01, 0.005, 100.01, 0.26]:
        assert not is_accepted(sheet, fee=fee)
    assert is_accepted(sheet, price=0, fee=0.29)
    for order in call("sheets/one", id=sheet["id"])["orders"]:
        assert round(order["cost"] * 100) == 29 * len(order["places"]), order


def clear(sheet):
    [owner] = call("owners/on_sheet", id=sheet["id"])
    call("steward/remove_all_orders", sheet_id=sheet["id"], member_id=owner["id"], reason="W" * 200)
    assert call("sheets/one", id=sheet["id"])["orders"] == []
    listed = [order for order in call("my_pieces/list") if order["sheet_id"] == sheet["id"]]
    assert len(listed) == len(sheet["orders"]) and all(order["progress"] == "removed" for order in listed)


with serving():
    sheet = fill_sheet(all_different())
    check(sheet)
    raise_fee(sheet)
    clear(sheet)
    check(fill_sheet(two_diagonals(step=6, apart=1350)))
    check(fill_sheet(two_diagonals(step=3, apart=2300)))
    for seed in range(3):
        check(fill_sheet(drawn_diagonals(seed)))
    print(f"The slowest call took {server.slowest:.2f} s.")
    assert server.slowest < 10
