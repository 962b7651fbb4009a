"""Plays the built page in Chromium, in real time. Tabs run side by side, as they do for a player."""
import contextlib
import functools
import http.server
import json
import os
import shutil
import subprocess
import sys
import tempfile
import threading
import time

SAVE = "localStorage['cake-progress']"


class QuietHandler(http.server.SimpleHTTPRequestHandler):
    def log_message(self, *_):
        pass


@contextlib.contextmanager
def open_browser():
    program = os.environ.get("CHROME_PATH") or shutil.which("chromium")
    if not program:
        with open(os.environ["SKIP_FILE"], "w") as reason:
            reason.write("it needs Chromium")
        sys.exit(0)

    handler = functools.partial(QuietHandler, directory=os.environ["SITE"])
    server = http.server.ThreadingHTTPServer(("127.0.0.1", 0), handler)
    threading.Thread(target=server.serve_forever, daemon=True).start()
    with tempfile.TemporaryDirectory(ignore_cleanup_errors=True) as profile:
        # Chromium reads commands from file 3 and answers on file 4, and quits when they're closed.
        command = ["sh", "-c", 'exec "$@" 3<&0 4>&1 >/dev/null 2>&1', "sh", program, "--headless",
                   "--no-sandbox", "--remote-debugging-pipe", f"--user-data-dir={profile}"]
        with subprocess.Popen(command, stdin=subprocess.PIPE, stdout=subprocess.PIPE) as process:
            yield Browser(process, f"http://127.0.0.1:{server.server_port}/")


class Browser:
    def __init__(self, process, address):
        self.process, self.address = process, address
        self.last_id, self.unread, self.context = 0, b"", None

    def send(self, method, session=None, **params):
        """Doesn't wait for an answer, so a busy page can't widen the gap between two presses."""
        self.last_id += 1
        message = {"id": self.last_id, "method": method, "params": params}
        if session:
            message["sessionId"] = session
        self.process.stdin.write(json.dumps(message).encode() + b"\0")
        self.process.stdin.flush()

    def call(self, method, session=None, **params):
        self.send(method, session, **params)
        while True:
            while b"\0" not in self.unread:
                more = self.process.stdout.read1()
                assert more, "Chromium has quit"
                self.unread += more
            text, self.unread = self.unread.split(b"\0", 1)
            reply = json.loads(text)
            if reply.get("id") == self.last_id:
                assert "error" not in reply, reply
                return reply["result"]

    def start_afresh(self):
        """Closes every tab, and forgets all that they saved."""
        if self.context:
            self.call("Target.disposeBrowserContext", browserContextId=self.context)
        self.context = self.call("Target.createBrowserContext")["browserContextId"]


class Tab:
    """It opens in front, unless `place` has background=True or newWindow=True."""

    def __init__(self, browser, cake, **place):
        self.browser = browser
        self.target = browser.call("Target.createTarget", url="about:blank",
                                   browserContextId=browser.context, **place)["targetId"]
        self.session = browser.call("Target.attachToTarget", targetId=self.target,
                                    flatten=True)["sessionId"]
        self.resize(1280, 800)
        if cake is not None:
            self.visit(cake)

    def call(self, method, **params):
        return self.browser.call(method, self.session, **params)

    def send(self, method, **params):
        self.browser.send(method, self.session, **params)

    def read(self, expression):
        reply = self.call("Runtime.evaluate", expression=expression, returnByValue=True)
        assert "exceptionDetails" not in reply, reply
        return reply["result"].get("value")

    def wait_until(self, condition):
        deadline = time.monotonic() + 30
        while not self.read(f"!!({condition})"):
            assert time.monotonic() < deadline, f"it never came true: {condition}"
            time.sleep(0.03)

    def begin_visit(self, cake):
        """Returns once the last page has gone, which is before this one has started."""
        self.call("Page.navigate", url=self.browser.address + (cake and f"?cake={cake}"))

    def visit(self, cake):
        self.begin_visit(cake)
        self.wait_until("document.querySelector('.board')")

    def close(self):
        self.browser.call("Target.closeTarget", targetId=self.target)

    def resize(self, width, height):
        self.call("Emulation.setDeviceMetricsOverride", width=width, height=height,
                  deviceScaleFactor=1, mobile=False)

    def slow_down(self, rate):
        self.call("Emulation.setCPUThrottlingRate", rate=rate)

    def place_of(self, party, at):
        """Where a point of a plan is in the window. `at` is in squares from its top left corner."""
        x, y = self.read(f"""(point => [point.x, point.y])(new DOMPoint({at[0] * 100}, {at[1] * 100})
            .matrixTransform(document.getElementById('board-{party}').getScreenCTM()))""")
        return {"x": x, "y": y}

    def point_at(self, place):
        self.call("Input.dispatchMouseEvent", type="mouseMoved", **place)

    def click(self, place, button="left"):
        for kind in ["mousePressed", "mouseReleased"]:
            self.send("Input.dispatchMouseEvent", type=kind, button=button, clickCount=1, **place)

    def press(self, letter):
        for kind in ["keyDown", "keyUp"]:
            self.send("Input.dispatchKeyEvent", type=kind, key=letter, code=f"Key{letter.upper()}")

    def settle(self):
        """Waits for this tab to take its presses, and gives the others time to interfere."""
        self.call("Input.dispatchKeyEvent", type="keyUp", key="Shift")
        time.sleep(0.8)

    def text(self, selector):
        return self.read(f"document.querySelector('{selector}').textContent.trim()")

    def mark_at(self, party, at):
        """The mark that a screen reader says of an edge, such as "cut" or "iced in pencil"."""
        self.point_at(self.place_of(party, at))
        return self.text("#cursor-words").rstrip(".").split(", ")[-1]

    def undo_all(self):
        """Returns how many steps Undo had."""
        steps = 0
        while self.read("(undo => !undo.disabled && !undo.click())(document.querySelector('.tools button'))"):
            steps += 1
        return steps


def expect(found, wanted, when):
    assert found == wanted, f"{when}: found {found}, and not {wanted}"
