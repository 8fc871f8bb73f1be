"""Serves the built site on the loopback address, and drives it in Chromium."""
import contextlib
import functools
import http.server
import json
import os
import shutil
import subprocess
import tempfile
import threading
import time


class QuietHandler(http.server.SimpleHTTPRequestHandler):
    def log_message(self, *_):
        pass


class Tab:
    """Speaks the DevTools protocol, whose messages are JSON that ends with a zero byte."""

    def __init__(self, browser, address):
        self.browser, self.address = browser, address
        self.last_id, self.unread, self.session = 0, bytearray(), {}
        target = self.call("Target.createTarget", url="about:blank")
        self.session = self.call("Target.attachToTarget", **target, flatten=True)
        self.call("Page.enable")

    def call(self, method, **params):
        self.last_id += 1
        request = {"id": self.last_id, "method": method, "params": params, **self.session}
        self.browser.stdin.write(json.dumps(request).encode() + b"\0")
        self.browser.stdin.flush()
        reply = self.receive(lambda message: message.get("id") == self.last_id)
        assert "error" not in reply, reply
        return reply["result"]

    def receive(self, is_wanted):
        while True:
            searched = 0
            while (end := self.unread.find(0, searched)) < 0:
                searched = len(self.unread)
                more = self.browser.stdout.read1()
                assert more, "Chromium has quit"
                self.unread += more
            message = json.loads(self.unread[:end])
            del self.unread[: end + 1]
            if is_wanted(message):
                return message

    def run(self, code):
        reply = self.call("Runtime.evaluate", expression=code, awaitPromise=True, returnByValue=True)
        assert "exceptionDetails" not in reply, reply["exceptionDetails"]
        return reply["result"].get("value")

    def wait_until(self, condition):
        deadline = time.monotonic() + 120
        while not self.run(condition):
            assert time.monotonic() < deadline, f"it never came true that {condition}"
            time.sleep(0.05)

    def load(self, first_script):
        added = self.call("Page.addScriptToEvaluateOnNewDocument", source=first_script)
        self.run("window.isOldPage = true")
        self.call("Page.navigate", url=self.address)
        self.wait_until("!window.isOldPage && document.querySelector('#go-on') != null")
        self.call("Page.removeScriptToEvaluateOnNewDocument", **added)

    def leave_and_come_back(self, seconds=0):
        """Goes to another page, and returns by Back to this one as the browser has kept it."""
        self.run("window.isKept = true")
        self.call("Page.navigate", url=self.address + "mask.svg")
        self.wait_until("location.pathname == '/mask.svg' && document.readyState == 'complete'")
        time.sleep(seconds)
        history = self.call("Page.getNavigationHistory")
        earlier = history["entries"][history["currentIndex"] - 1]
        self.call("Page.navigateToHistoryEntry", entryId=earlier["id"])
        self.wait_until("document.querySelector('#go-on, .encore') != null")
        assert self.run("window.isKept"), "the browser loaded the page again"
        self.settle()

    def freeze_and_thaw(self):
        """Stops the page and starts it again, as a browser may do to a tab in the background."""
        self.call("Emulation.setFocusEmulationEnabled", enabled=False)
        for state in ["frozen", "active"]:
            self.call("Page.setWebLifecycleState", state=state)

        # Freezing hid the tab, and this shows it again.
        self.call("Emulation.setFocusEmulationEnabled", enabled=True)
        self.settle()

    def press(self, key):
        code = 27 if key == "Escape" else 0  # The browser closes a dialog by the key's code.
        for kind in ["keyDown", "keyUp"]:
            self.call("Input.dispatchKeyEvent", type=kind, key=key, windowsVirtualKeyCode=code)
        self.settle()

    def click(self, label):
        buttons = "[...document.querySelectorAll('button')]"
        names = "[it.innerText.trim(), it.ariaLabel]"
        self.run(f"{buttons}.find(it => {names}.includes({json.dumps(label)})).click()")
        self.settle()

    def texts(self, selector):
        found = f"[...document.querySelectorAll({json.dumps(selector)})]"
        return self.run(f"{found}.map(it => it.textContent.trim())")

    def settle(self):
        """Waits until the page has been drawn again."""
        self.run("new Promise(done => requestAnimationFrame(() => requestAnimationFrame(done)))")


@contextlib.contextmanager
def open_tab(site):
    names = [os.environ.get("CHROME_PATH"), "chromium", "chromium-browser", "google-chrome"]
    program = next(filter(None, (shutil.which(name) for name in names if name)), None)
    assert program, "this needs Chromium, on PATH or at CHROME_PATH"

    handler = functools.partial(QuietHandler, directory=site)
    server = http.server.ThreadingHTTPServer(("127.0.0.1", 0), handler)
    threading.Thread(target=server.serve_forever, daemon=True).start()

    with tempfile.TemporaryDirectory(ignore_cleanup_errors=True) as profile:
        flags = ["--headless", "--remote-debugging-pipe", "--disable-background-networking"]
        flags.append(f"--user-data-dir={profile}")
        if os.geteuid() == 0:
            flags.append("--no-sandbox")  # Root can't have Chromium's sandbox.

        # Chromium wants the protocol on descriptors 3 and 4, and quits when they're closed.
        command = ["sh", "-c", 'exec "$@" 3<&0 4>&1 </dev/null >/dev/null 2>&1', "sh", program]
        with subprocess.Popen(command + flags, stdin=subprocess.PIPE, stdout=subprocess.PIPE) as browser:
            try:
                yield Tab(browser, f"http://127.0.0.1:{server.server_port}/")
            finally:
                browser.terminate()
                server.shutdown()
