"""Opens the built site in Chromium, for what a page test can't see: colors, and what's under a pixel."""
import contextlib, fcntl, functools, http.server, json, os, shutil, subprocess, tempfile, threading, time


class Site(http.server.SimpleHTTPRequestHandler):
    def log_message(self, *_):
        pass


class Tab:
    def __init__(self, address, requests, replies):
        self.address, self.requests, self.replies = address, requests, replies
        self.unread, self.last_id, self.session = b"", 0, {}
        target = self.call("Target.createTarget", url="about:blank")
        self.session = self.call("Target.attachToTarget", flatten=True, **target)
        self.load()

    def call(self, method, **params):
        self.last_id += 1
        request = {"id": self.last_id, "method": method, "params": params, **self.session}
        self.requests.write(json.dumps(request).encode() + b"\0")
        self.requests.flush()
        while True:
            while b"\0" not in self.unread:
                more = self.replies.read1()
                assert more, "Chromium has gone"
                self.unread += more
            text, self.unread = self.unread.split(b"\0", 1)
            reply = json.loads(text)
            if reply.get("id") == self.last_id:
                assert "error" not in reply, reply
                return reply["result"]

    def run(self, code):
        reply = self.call("Runtime.evaluate", expression=code, returnByValue=True, awaitPromise=True)
        assert "exceptionDetails" not in reply, reply
        return reply["result"].get("value")

    def wait_for(self, selector):
        deadline = time.monotonic() + 60
        while not self.run(f"!!document.querySelector({json.dumps(selector)})"):
            assert time.monotonic() < deadline, f"the page has no {selector}"
            time.sleep(0.02)

    def load(self):
        self.call("Page.navigate", url=self.address)
        self.wait_for(".profit")

    def open(self, moves, seed=1):
        save = json.dumps({"seed": seed, "moves": moves}, separators=(",", ":"))
        self.run(f"localStorage.clear(); localStorage.season = {json.dumps(save)}")
        self.load()

    def click(self, selector):
        self.wait_for(selector)
        self.run(f"document.querySelector({json.dumps(selector)}).click()")


def send(kind, spot, towed=0):
    place = {"column": ord(spot[0]) - ord("A"), "row": int(spot[1]) - 1}
    return {"send": {"kind": kind, "spot": place, "towed": towed}}


@contextlib.contextmanager
def open_tab():
    site = functools.partial(Site, directory=os.environ["SITE"])
    server = http.server.ThreadingHTTPServer(("127.0.0.1", 0), site)
    threading.Thread(target=server.serve_forever, daemon=True).start()
    program = os.environ.get("CHROME_PATH") or shutil.which("chromium") or "google-chrome"
    (its_requests, requests), (replies, its_replies) = os.pipe(), os.pipe()

    # Chromium reads requests from descriptor 3, and replies on 4.
    def connect():
        ends = [fcntl.fcntl(end, fcntl.F_DUPFD, 5) for end in (its_requests, its_replies)]
        os.dup2(ends[0], 3)
        os.dup2(ends[1], 4)

    with tempfile.TemporaryDirectory(ignore_cleanup_errors=True) as profile:
        flags = ["--headless", "--no-sandbox", "--hide-scrollbars", "--remote-debugging-pipe"]
        browser = subprocess.Popen(
            [program, *flags, "--force-prefers-reduced-motion", f"--user-data-dir={profile}"],
            preexec_fn=connect, close_fds=False, stderr=subprocess.DEVNULL,
        )
        os.close(its_replies)
        try:
            yield Tab(f"http://127.0.0.1:{server.server_port}/", open(requests, "wb"), open(replies, "rb"))
        finally:
            browser.terminate()
            browser.wait()
