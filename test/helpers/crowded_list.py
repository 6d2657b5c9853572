# A full waiting list for a crowded sheet, and each call that goes through it.
import time
from .crowded_sheets import OFFER, place
from .server import add_member, call, pieces, sign_in

MEMBERS = ["ann", "bo", "cy", "di", "ed"]


def timed(name, **arguments):
    began = time.monotonic()
    reply = call(name, **arguments)
    print(f"{name} took {time.monotonic() - began:.2f} s.")
    return reply


def count_waiting():
    return call("steward/count_waiting", metal="steel")


# Each of these fits the empty sheet, and nearly fits the full one, so every try is made and is long.
def fill_list(sheet_id):
    for i, name in enumerate(MEMBERS):
        add_member(name)
        sign_in(name)
        for turn in range(10):
            wanted = pieces(368 + i + turn / 10, 420, 50, may_turn=True)
            assert call("waiting/join", sheet_id=sheet_id, seen=OFFER, **wanted, limit=912.5, label="W" * 60, note="W" * 500) is None
        sign_in("admin")
    assert len(timed("steward/waiting_lists")["lists"][0]["orders"]) == 50


def set_stage(sheet_id, stage):
    timed("steward/set_stage", id=sheet_id, seen=call("sheets/one", id=sheet_id)["revision"], stage=stage)


# None of these frees enough room, until the sheet is cleared.
def go_through_list(sheet_id):
    sheet = call("sheets/one", id=sheet_id)
    timed("orders/withdraw", id=sheet["orders"][-1]["id"])
    timed("steward/remove_order", sheet_id=sheet_id, order_id=sheet["orders"][-2]["id"], reason="W" * 200)
    terms = {**sheet["terms"], "target": 1}
    timed("steward/set_terms", id=sheet_id, change={"was": sheet["terms"], "now": terms})
    place(sheet_id, pieces(300, 300))
    set_stage(sheet_id, "locked")
    set_stage(sheet_id, "open")
    assert count_waiting() == 50

    timed("steward/remove_all_orders", sheet_id=sheet_id, member_id=sheet["orders"][0]["owner_id"], reason="Gone")
    assert [order["blank"]["width"] for order in call("sheets/one", id=sheet_id)["orders"]] == [368]

    # A sheet that's large and cheap enough takes ten of them, which is its 500 pieces.
    new_id = timed("steward/open_sheet", terms={**terms, "plate": {"width": 10_000, "height": 10_000, "gap": 2}})
    assert len(call("sheets/one", id=new_id)["orders"]) == 10 and count_waiting() == 39
