"""Serves the built site and drives Chromium, for what a page test can't do.

A page test's tabs take turns, and it has no real worker, forced colors or password. The scripts
beside this file do. `stet test --scripts` runs them, with the built site in SITE.
"""
import contextlib
import functools
import http.server
import json
import os
import shutil
import subprocess
import tempfile
import threading
import time

PATIENCE = 60  # In seconds, for anything that has no deadline of its own.


def expect(found, wanted):
    assert found == wanted, f"wanted {wanted!r}, but found {found!r}"


def eventually(look, wanted, within=PATIENCE):
    deadline = time.monotonic() + within
    while (found := look()) != wanted and time.monotonic() < deadline:
        time.sleep(0.02)
    expect(found, wanted)


class Files(http.server.SimpleHTTPRequestHandler):
    def log_message(self, *_):
        pass


@contextlib.contextmanager
def serve(handler=Files):
    """Gives the site's address."""
    in_site = functools.partial(handler, directory=os.environ["SITE"])
    with http.server.ThreadingHTTPServer(("127.0.0.1", 0), in_site) as server:
        server.handle_error = lambda *_: None  # A tab may close in the middle of a reply.
        threading.Thread(target=server.serve_forever, daemon=True).start()
        yield f"http://127.0.0.1:{server.server_port}"
        server.shutdown()


class Chromium:
    def __enter__(self):
        names = [os.environ.get("CHROME_PATH"), "chromium", "chromium-browser", "google-chrome"]
        program = next(name for name in names if name and shutil.which(name))
        self.folder = tempfile.TemporaryDirectory(ignore_cleanup_errors=True)
        flags = ["--headless", "--remote-debugging-pipe", f"--user-data-dir={self.folder.name}"]
        if os.geteuid() == 0:
            flags.append("--no-sandbox")  # Chromium won't start as root otherwise.

        # It takes its orders on descriptor 3, and answers on 4.
        self.process = subprocess.Popen(
            ["sh", "-c", 'exec "$@" 3<&0 4>&1 >/dev/null 2>&1', "sh", program, *flags],
            stdin=subprocess.PIPE,
            stdout=subprocess.PIPE,
        )
        self.watchdog = threading.Timer(10 * PATIENCE, self.process.kill)
        self.watchdog.start()
        self.sent, self.unread = 0, b""
        return self

    def __exit__(self, *_):
        self.watchdog.cancel()
        self.process.stdin.close()
        self.process.wait(PATIENCE)
        self.folder.cleanup()

    def send(self, method, session=None, **params):
        self.sent += 1
        order = {"id": self.sent, "method": method, "params": params}
        if session:
            order["sessionId"] = session
        self.process.stdin.write(json.dumps(order).encode() + b"\0")
        self.process.stdin.flush()

    def call(self, method, session=None, **params):
        self.send(method, session, **params)
        while True:
            while b"\0" not in self.unread:
                more = self.process.stdout.read1()
                assert more, "Chromium has gone"
                self.unread += more
            text, self.unread = self.unread.split(b"\0", 1)
            if (reply := json.loads(text)).get("id") == self.sent:
                if "error" in reply:
                    raise ConnectionError(reply["error"])
                return reply["result"]

    @contextlib.contextmanager
    def fresh(self):
        """Gives a function that opens blank tabs, which share storage that starts empty."""
        profile = self.call("Target.createBrowserContext")
        yield lambda: Tab(self, profile)
        self.call("Target.disposeBrowserContext", **profile)


class Tab:
    def __init__(self, chromium, profile):
        target = chromium.call("Target.createTarget", url="about:blank", newWindow=True, **profile)
        session = chromium.call("Target.attachToTarget", flatten=True, **target)["sessionId"]
        self.send = functools.partial(chromium.send, session=session)
        self.call = functools.partial(chromium.call, session=session)

    def run(self, script):
        reply = self.call("Runtime.evaluate", expression=script, returnByValue=True, awaitPromise=True)
        assert "exceptionDetails" not in reply, reply
        return reply["result"].get("value")

    def start_loading(self, address):
        self.send("Page.navigate", url=address)

    def visit(self, address):
        self.run("document.body.replaceChildren()")  # The old page isn't taken for the new one.
        self.start_loading(address)
        eventually(lambda: len(self.texts(".tonight")), 1)
        return self

    def reload(self):
        self.visit(self.run("location.href"))

    def each(self, selector, script):
        """Runs the script on each match, as `it`. There are none between two pages."""
        try:
            return self.run(f"[...document.querySelectorAll({selector!r})].map(it => {script})")
        except ConnectionError:
            return []

    def texts(self, selector):
        return [" ".join(text.split()) for text in self.each(selector, "it.innerText")]

    def press(self, selector, text=""):
        """Clicks the first match that has this text, once there is one."""
        match = f"[...document.querySelectorAll({selector!r})].find(it => it.innerText.includes({text!r}))"
        eventually(lambda: self.run(f"(it => (it?.click(), !!it))({match})"), True)

    def market(self):
        return "".join(self.texts(".tonight"))

    def street(self):
        stalls = zip(self.texts(".stall .name"), self.texts(".stall .draw"))
        return ", ".join(f"{name} {draw}" for name, draw in stalls)

    def go_to(self, night):
        self.press(".nights")
        self.press("[role=menuitemradio]", night)

    def listed(self, night):
        """What the list of nights says of one."""
        self.press(".nights")
        item = f"[role=menuitemradio][aria-label^={night}]"
        eventually(lambda: len(self.texts(item)), 1)
        [label] = self.each(item, "it.ariaLabel")
        self.press(".nights")
        return label
