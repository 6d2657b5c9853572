# What the scripts share: the built server, and the layouts that are slowest to place on, which have
# all their pieces in one deep row.
import contextlib, http.cookiejar, json, os, random, re, subprocess, tempfile, time, urllib.request, uuid

URL = os.environ["URL"]
cookies = http.cookiejar.CookieJar()
opener = urllib.request.build_opener(urllib.request.HTTPCookieProcessor(cookies))
log = tempfile.NamedTemporaryFile("a")
slowest = 0.0


def call(name, /, **arguments):
    global slowest
    headers = {"content-type": "application/json", "origin": URL, "idempotency-key": str(uuid.uuid4())}
    request = urllib.request.Request(f"{URL}/_calls/{name}", json.dumps(arguments).encode(), headers)
    began = time.monotonic()
    try:
        with opener.open(request, timeout=120) as reply:
            return json.loads(reply.read() or "null")
    finally:
        slowest = max(slowest, time.monotonic() - began)


def wait_for_server():
    for _ in range(300):
        try:
            return urllib.request.urlopen(f"{URL}/healthz", timeout=5)
        except OSError:
            time.sleep(0.1)
    raise SystemExit("the server didn't start")


def pieces(width, height, quantity=1, may_turn=False, within=None):
    wanted = {"blank": {"width": width, "height": height, "may_turn": may_turn}, "quantity": quantity}
    if within:
        wanted["within"] = dict(zip(["left", "top", "right", "bottom"], within))
    return wanted


# Each of these has 449 pieces. With the one that makes the row deep, that leaves room for 50.
def all_different():
    sizes = random.Random(1)
    return [pieces(sizes.randint(20, 160), sizes.randint(20, 160), may_turn=True) for _ in range(449)]


# A chosen space can put a piece anywhere, and two facing diagonals leave some 50,000 free spaces.
def two_diagonals(step, apart):
    corners = [(step * i, step * (224 - i)) for i in range(225)]
    corners += [(apart + x, apart + y) for x, y in corners[:224]]
    return [pieces(1, 1, within=(24 + x, y, 25 + x, 1 + y)) for x, y in corners]


# How long placing takes depends on where the pieces are, and on the order that they came in.
def drawn_diagonals(seed):
    draw = random.Random(seed)
    orders = two_diagonals(step=draw.randint(3, 5), apart=draw.randint(3, 1850))
    draw.shuffle(orders)
    return orders


OFFER = {"metal": "Steel", "plate": {"width": 3000, "height": 3000, "gap": 2}, "price": 900, "fee": 0.25}


def place(sheet_id, wanted):
    call("orders/place", sheet_id=sheet_id, seen=OFFER, wanted=wanted, label="Part", note="")


# Returns the message that the order is refused with.
def refusal(sheet_id, wanted):
    try:
        place(sheet_id, wanted)
    except urllib.error.HTTPError as error:
        return json.load(error)["message"]
    raise SystemExit(f"this should have been refused: {wanted}")


# Returns the new sheet's id.
def sheet_with(orders):
    sheet_id = call("steward/open_sheet", terms={**OFFER, "target": 10, "note": ""})
    for wanted in [pieces(20, 3000)] + orders:
        place(sheet_id, wanted)
    return sheet_id


def sign_in(name):
    call("account/sign_in", email=f"{name}@example.com", password="a-long-password")


# The admin invites them, and they take the code from their mail, which the server logs.
def add_member(name):
    began = os.path.getsize(log.name)
    call("people/invite", name=name, email=f"{name}@example.com", role="member")
    for _ in range(300):
        with open(log.name) as lines:
            lines.seek(began)
            if link := re.search(r"/reset\S*#([\w.~-]+)", lines.read()):
                call("reset/set_password", code=link[1], password="a-long-password")
                return sign_in("admin")
        time.sleep(0.1)
    raise SystemExit("no invitation was mailed")


# Runs the server, and signs in as its admin.
@contextlib.contextmanager
def serving():
    settings = {"ADMIN_EMAIL": "admin@example.com", "ADMIN_PASSWORD": "a-long-password", "SMTP": "log"}
    server = subprocess.Popen([os.environ["PROGRAM"]], env={**os.environ, **settings}, stderr=log)
    try:
        wait_for_server()
        sign_in("admin")
        yield
    finally:
        server.terminate()
        server.wait()
