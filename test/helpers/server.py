# Runs the built server, and calls it as the page would.
import contextlib, http.cookiejar, json, os, re, subprocess, tempfile, time, urllib.request, uuid

URL = os.environ["URL"]
cookies = http.cookiejar.CookieJar()
opener = urllib.request.build_opener(urllib.request.HTTPCookieProcessor(cookies))
log = tempfile.NamedTemporaryFile("a")
slowest = 0.0


def call(name, /, **arguments):
    global slowest
    headers = {"content-type": "application/json", "origin": URL, "idempotency-key": str(uuid.uuid4())}
    request = urllib.request.Request(f"{URL}/_calls/{name}", json.dumps(arguments).encode(), headers)
    began = time.monotonic()
    try:
        with opener.open(request, timeout=120) as reply:
            return json.loads(reply.read() or "null")
    finally:
        slowest = max(slowest, time.monotonic() - began)


def wait_for_server():
    for _ in range(300):
        try:
            return urllib.request.urlopen(f"{URL}/healthz", timeout=5)
        except OSError:
            time.sleep(0.1)
    raise SystemExit("the server didn't start")


def pieces(width, height, quantity=1, may_turn=False, within=None):
    wanted = {"blank": {"width": width, "height": height, "may_turn": may_turn}, "quantity": quantity}
    if within:
        wanted["within"] = dict(zip(["left", "top", "right", "bottom"], within))
    return wanted


def sign_in(name):
    call("account/sign_in", email=f"{name}@example.com", password="a-long-password")


# The admin invites them, and they take the code from their mail, which the server logs.
def add_member(name):
    began = os.path.getsize(log.name)
    call("people/invite", name=name, email=f"{name}@example.com", role="member")
    for _ in range(300):
        with open(log.name) as lines:
            lines.seek(began)
            if link := re.search(r"/reset\S*#([\w.~-]+)", lines.read()):
                call("reset/set_password", code=link[1], password="a-long-password")
                return sign_in("admin")
        time.sleep(0.1)
    raise SystemExit("no invitation was mailed")


# Runs the server, and signs in as its admin.
@contextlib.contextmanager
def serving():
    settings = {"ADMIN_EMAIL": "admin@example.com", "ADMIN_PASSWORD": "a-long-password", "SMTP": "log"}
    server = subprocess.Popen([os.environ["PROGRAM"]], env={**os.environ, **settings}, stderr=log)
    try:
        wait_for_server()
        sign_in("admin")
        yield
    finally:
        server.terminate()
        server.wait()
