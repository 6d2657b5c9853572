#!/usr/bin/env python3
# Fills sheets to their limit through the built server, in the ways that are slowest to place, which
# have all the pieces in one deep row. On the way, each has to refuse the largest order in time. Then
# checks each layout, with arithmetic of its own.
import http.cookiejar, itertools, json, os, random, re, subprocess, time, urllib.request, uuid

URL = os.environ["URL"]
opener = urllib.request.build_opener(urllib.request.HTTPCookieProcessor(http.cookiejar.CookieJar()))
slowest = 0.0


def call(name, **arguments):
    global slowest
    headers = {"content-type": "application/json", "origin": URL, "idempotency-key": str(uuid.uuid4())}
    request = urllib.request.Request(f"{URL}/_calls/{name}", json.dumps(arguments).encode(), headers)
    began = time.monotonic()
    try:
        with opener.open(request, timeout=30) as reply:
            return json.loads(reply.read() or "null")
    finally:
        slowest = max(slowest, time.monotonic() - began)


def wait_for_server():
    for _ in range(300):
        try:
            return urllib.request.urlopen(f"{URL}/healthz", timeout=5)
        except OSError:
            time.sleep(0.1)
    raise SystemExit("the server didn't start")


def pieces(width, height, quantity=1, may_turn=False, within=None):
    wanted = {"blank": {"width": width, "height": height, "may_turn": may_turn}, "quantity": quantity}
    if within:
        wanted["within"] = dict(zip(["left", "top", "right", "bottom"], within))
    return wanted


# Each of these has 449 pieces. With the one that makes the row deep, that leaves room for 50.
def all_different():
    sizes = random.Random(1)
    return [pieces(sizes.randint(20, 160), sizes.randint(20, 160), may_turn=True) for _ in range(449)]


# A chosen space can put a piece anywhere, and two facing diagonals leave some 50,000 free spaces.
def two_diagonals(step, apart):
    corners = [(step * i, step * (224 - i)) for i in range(225)]
    corners += [(apart + x, apart + y) for x, y in corners[:224]]
    return [pieces(1, 1, within=(24 + x, y, 25 + x, 1 + y)) for x, y in corners]


# How long placing takes depends on where the pieces are, and on the order that they came in.
def drawn_diagonals(seed):
    draw = random.Random(seed)
    orders = two_diagonals(step=draw.randint(3, 5), apart=draw.randint(3, 1850))
    draw.shuffle(orders)
    return orders


def fill_sheet(orders):
    offer = {"metal": "Steel", "plate": {"width": 3000, "height": 3000, "gap": 2}, "price": 900}
    sheet_id = call("steward/open_sheet", terms={**offer, "target": 10, "note": ""})

    def place(wanted):
        call("orders/place", sheet_id=sheet_id, seen=offer, wanted=wanted, label="Part", note="")

    for wanted in [pieces(20, 3000)] + orders:
        place(wanted)

    # These have more area than the sheet, but dozens fit, so every try is made and is long.
    try:
        place(pieces(400, 460, 50, may_turn=True))
        raise SystemExit("an order larger than the sheet was accepted")
    except urllib.error.HTTPError as refusal:
        message = json.load(refusal)["message"]
        assert re.match(r"There's room for only \d+ of those 50 on this sheet", message), message

    place(pieces(31, 47, 50, may_turn=True))
    return call("sheets/one", id=sheet_id)


def check(sheet):
    places = [place for order in sheet["orders"] for place in order["places"]]
    assert len(places) == 500
    assert all(place["right"] <= 3000 and place["bottom"] <= 3000 for place in places)
    for a, b in itertools.combinations(places + sheet["spaces"], 2):
        across = max(a["left"] - b["right"], b["left"] - a["right"])
        down = max(a["top"] - b["bottom"], b["top"] - a["bottom"])
        assert max(across, down) >= 2, (a, b)


settings = {"ADMIN_EMAIL": "admin@example.com", "ADMIN_PASSWORD": "a-long-password", "SMTP": "log"}
server = subprocess.Popen([os.environ["PROGRAM"]], env={**os.environ, **settings}, stderr=subprocess.DEVNULL)
try:
    wait_for_server()
    call("account/sign_in", email=settings["ADMIN_EMAIL"], password=settings["ADMIN_PASSWORD"])
    check(fill_sheet(all_different()))
    check(fill_sheet(two_diagonals(step=6, apart=1350)))
    check(fill_sheet(two_diagonals(step=3, apart=2300)))
    for seed in range(3):
        check(fill_sheet(drawn_diagonals(seed)))
    print(f"The slowest call took {slowest:.2f} s.")
    assert slowest < 10
finally:
    server.terminate()
    server.wait()
