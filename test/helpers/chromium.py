# Drives one tab of a headless Chromium, through the DevTools protocol on a pair of pipes.
import contextlib, fcntl, json, os, select, shutil, subprocess, tempfile, time

PATH = os.environ.get("CHROME_PATH") or shutil.which("chromium") or shutil.which("chromium-browser")


class Tab:
    def __init__(self, commands, replies):
        self.commands, self.replies, self.unread, self.sent, self.session = commands, replies, b"", 0, {}
        target = self.send("Target.createTarget", url="about:blank")
        self.session = self.send("Target.attachToTarget", flatten=True, **target)

    def send(self, method, **params):
        self.sent += 1
        command = {"id": self.sent, "method": method, "params": params, **self.session}
        os.write(self.commands, json.dumps(command).encode() + b"\0")
        while True:
            message = self.next_message()
            if message.get("id") == self.sent:
                assert "error" not in message, message
                return message["result"]

    def next_message(self):
        while b"\0" not in self.unread:
            is_ready = select.select([self.replies], [], [], 120)[0]
            more = os.read(self.replies, 1 << 16) if is_ready else b""
            assert more, "Chromium stopped answering"
            self.unread += more
        message, self.unread = self.unread.split(b"\0", 1)
        return json.loads(message)

    # Calls a JavaScript function in the page, and waits for its result.
    def run(self, function, *arguments):
        call = f"({function})(...{json.dumps(arguments)})"
        reply = self.send("Runtime.evaluate", expression=call, awaitPromise=True, returnByValue=True)
        assert "exceptionDetails" not in reply, reply
        return reply["result"].get("value")

    def wait_until(self, function, *arguments):
        for _ in range(600):
            if self.run(function, *arguments):
                return
            time.sleep(0.1)
        raise SystemExit(f"this never came true: {function}")


# Returns the flags for a Chromium whose Print saves a PDF in `folder`. With --headless it does nothing.
def set_up_printer(profile, folder):
    printer = {"id": "Save as PDF", "origin": "local", "account": ""}
    choices = {"version": 2, "recentDestinations": [printer], "selectedDestinationId": printer["id"], "isHeaderFooterEnabled": False}
    preferences = {"printing": {"print_preview_sticky_settings": {"appState": json.dumps(choices)}}, "savefile": {"default_directory": folder}}
    os.mkdir(f"{profile}/Default")
    with open(f"{profile}/Default/Preferences", "w") as file:
        json.dump(preferences, file)
    return ["--ozone-platform=headless", "--kiosk-printing", "--no-first-run", "--password-store=basic"]


@contextlib.contextmanager
def open_tab(print_to=None):
    if not PATH:
        with open(os.environ["SKIP_FILE"], "w") as reason:
            reason.write("Chromium isn't installed.")
        raise SystemExit(0)

    (its_input, commands), (replies, its_output) = os.pipe(), os.pipe()

    # It reads descriptor 3, and writes to 4.
    def connect_pipes():
        spare = [fcntl.fcntl(end, fcntl.F_DUPFD, 10) for end in (its_input, its_output)]
        os.dup2(spare[0], 3)
        os.dup2(spare[1], 4)

    with tempfile.TemporaryDirectory(ignore_cleanup_errors=True) as profile:
        flags = ["--remote-debugging-pipe", "--disable-background-networking", f"--user-data-dir={profile}"]
        flags += set_up_printer(profile, print_to) if print_to else ["--headless"]
        if os.environ.get("STET_NO_BROWSER_SANDBOX"):  # as for Stet's own tests
            flags.append("--no-sandbox")
        browser = subprocess.Popen([PATH, *flags], preexec_fn=connect_pipes, close_fds=False, stderr=subprocess.DEVNULL)
        os.close(its_input)
        os.close(its_output)
        try:
            yield Tab(commands, replies)
        finally:
            browser.terminate()
            browser.wait()
