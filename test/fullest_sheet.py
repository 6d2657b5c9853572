#!/usr/bin/env python3
# Fills sheets to their limit through the built server, in the ways that are slowest to place, which
# have all the pieces in one deep row. Then checks each layout, with arithmetic of its own.
import http.cookiejar, itertools, json, os, random, subprocess, time, urllib.request, uuid

URL = os.environ["URL"]
opener = urllib.request.build_opener(urllib.request.HTTPCookieProcessor(http.cookiejar.CookieJar()))
slowest = 0.0


def call(name, **arguments):
    global slowest
    headers = {"content-type": "application/json", "origin": URL, "idempotency-key": str(uuid.uuid4())}
    request = urllib.request.Request(f"{URL}/_calls/{name}", json.dumps(arguments).encode(), headers)
    began = time.monotonic()
    with opener.open(request, timeout=30) as reply:
        body = reply.read()
    slowest = max(slowest, time.monotonic() - began)
    return json.loads(body or "null")


def wait_for_server():
    for _ in range(300):
        try:
            return urllib.request.urlopen(f"{URL}/healthz", timeout=5)
        except OSError:
            time.sleep(0.1)
    raise SystemExit("the server didn't start")


def pieces(width, height, quantity=1, may_turn=False, within=None):
    wanted = {"blank": {"width": width, "height": height, "may_turn": may_turn}, "quantity": quantity}
    if within:
        wanted["within"] = dict(zip(["left", "top", "right", "bottom"], within))
    return wanted


def all_different():
    sizes = random.Random(1)
    orders = [pieces(sizes.randint(20, 160), sizes.randint(20, 160), may_turn=True) for _ in range(449)]
    return orders + [pieces(31, 47, 50, may_turn=True)]


# A chosen space can put a piece anywhere, and two facing diagonals leave some 60,000 free spaces.
def two_diagonals():
    steps = [(i, 247 - i) for i in range(248)] + [(248 + i, 495 - i) for i in range(247)]
    orders = [pieces(2, 2, within=(24 + 6 * x, 6 * y, 26 + 6 * x, 2 + 6 * y)) for x, y in steps]
    return orders + [pieces(31, 47, 4, may_turn=True, within=(22, 0, 3000, 3000))]


def fill_sheet(orders):
    offer = {"metal": "Steel", "plate": {"width": 3000, "height": 3000, "gap": 2}, "price": 900}
    sheet_id = call("steward/open_sheet", terms={**offer, "target": 10, "note": ""})
    for wanted in [pieces(20, 3000)] + orders:
        call("orders/place", sheet_id=sheet_id, seen=offer, wanted=wanted, label="Part", note="")
    return call("sheets/one", id=sheet_id)


def check(sheet):
    places = [place for order in sheet["orders"] for place in order["places"]]
    assert len(places) == 500
    assert all(place["right"] <= 3000 and place["bottom"] <= 3000 for place in places)
    for a, b in itertools.combinations(places + sheet["spaces"], 2):
        across = max(a["left"] - b["right"], b["left"] - a["right"])
        down = max(a["top"] - b["bottom"], b["top"] - a["bottom"])
        assert max(across, down) >= 2, (a, b)


settings = {"ADMIN_EMAIL": "admin@example.com", "ADMIN_PASSWORD": "a-long-password", "SMTP": "log"}
server = subprocess.Popen([os.environ["PROGRAM"]], env={**os.environ, **settings}, stderr=subprocess.DEVNULL)
try:
    wait_for_server()
    call("account/sign_in", email=settings["ADMIN_EMAIL"], password=settings["ADMIN_PASSWORD"])
    check(fill_sheet(all_different()))
    check(fill_sheet(two_diagonals()))
    print(f"The slowest call took {slowest:.2f} s.")
    assert slowest < 10
finally:
    server.terminate()
    server.wait()
