# The sheets that are slowest to place on, which have all their pieces in one deep row.
import json, random, urllib.error
from .server import call, pieces

OFFER = {"metal": "Steel", "plate": {"width": 3000, "height": 3000, "gap": 2}, "price": 900, "fee": 0.25}


# Each of these has 449 pieces. With the one that makes the row deep, that leaves room for 50.
def all_different():
    sizes = random.Random(1)
    return [pieces(sizes.randint(20, 160), sizes.randint(20, 160), may_turn=True) for _ in range(449)]


# A chosen space can put a piece anywhere, and two facing diagonals leave some 50,000 free spaces.
def two_diagonals(step, apart):
    corners = [(step * i, step * (224 - i)) for i in range(225)]
    corners += [(apart + x, apart + y) for x, y in corners[:224]]
    return [pieces(1, 1, within=(24 + x, y, 25 + x, 1 + y)) for x, y in corners]


# How long placing takes depends on where the pieces are, and on the order that they came in.
def drawn_diagonals(seed):
    draw = random.Random(seed)
    orders = two_diagonals(step=draw.randint(3, 5), apart=draw.randint(3, 1850))
    draw.shuffle(orders)
    return orders


def place(sheet_id, wanted):
    call("orders/place", sheet_id=sheet_id, seen=OFFER, wanted=wanted, label="Part", note="")


# Returns the message that the order is refused with.
def refusal(sheet_id, wanted):
    try:
        place(sheet_id, wanted)
    except urllib.error.HTTPError as error:
        return json.load(error)["message"]
    raise SystemExit(f"this should have been refused: {wanted}")


# Returns the new sheet's id.
def sheet_with(orders):
    sheet_id = call("steward/open_sheet", terms={**OFFER, "target": 10, "note": ""})
    for wanted in [pieces(20, 3000)] + orders:
        place(sheet_id, wanted)
    return sheet_id
