"""A real browser whose zoom can be set. A page test's window is always a whole number of pixels
high, and a zoomed one seldom is."""
import contextlib
import json
import math
import os
import pathlib
import shutil
import subprocess
import tempfile

from harness import URL

PROGRAM = os.environ.get("CHROME_PATH") or shutil.which("chromium") or "google-chrome"


class Tab:
    """Speaks the DevTools protocol, in which each message ends with a zero byte."""

    def __init__(self, browser):
        self.browser, self.calls, self.session = browser, 0, {}
        target = self.call("Target.createTarget", url="about:blank")
        self.session = self.call("Target.attachToTarget", flatten=True, **target)

    def call(self, method, **params):
        self.calls += 1
        request = {"id": self.calls, "method": method, "params": params} | self.session
        self.browser.stdin.write(json.dumps(request).encode() + b"\0")
        self.browser.stdin.flush()
        while True:
            reply = json.loads(b"".join(iter(self.read_byte, b"\0")))
            if reply.get("id") == self.calls:
                assert "error" not in reply, reply
                return reply["result"]

    def read_byte(self):
        byte = self.browser.stdout.read(1)
        assert byte, "the browser has stopped"
        return byte

    def resize(self, width, height):
        """The size is the window's inside, in the screen's pixels, whatever the zoom."""
        size = {"width": width, "height": height, "deviceScaleFactor": 1, "mobile": False}
        self.call("Emulation.setDeviceMetricsOverride", **size)

    def visit(self, person, address):
        for cookie in person.cookies:
            self.call("Network.setCookie", name=cookie.name, value=cookie.value, url=URL)
        self.call("Page.navigate", url=URL + address)

    def evaluate(self, script):
        reply = self.call("Runtime.evaluate", expression=script, awaitPromise=True, returnByValue=True)
        assert "exceptionDetails" not in reply, reply
        return reply["result"].get("value")


@contextlib.contextmanager
def zoomed_tab(percent):
    profile = pathlib.Path(tempfile.mkdtemp(dir="."))
    (profile / "Default").mkdir()
    preferences = {"partition": {"default_zoom_level": {"x": math.log(percent / 100, 1.2)}}}
    (profile / "Default/Preferences").write_text(json.dumps(preferences))

    # It only visits this app. It reads from descriptor 3, and writes to 4.
    flags = ["--headless", "--no-sandbox", "--disable-background-networking", "--no-proxy-server"]
    flags += ["--remote-debugging-pipe", f"--user-data-dir={profile}"]
    command = ["sh", "-c", 'exec "$@" 3<&0 4>&1 >>browser.log 2>&1', "sh", PROGRAM, *flags]
    with subprocess.Popen(command, stdin=subprocess.PIPE, stdout=subprocess.PIPE) as browser:
        try:
            yield Tab(browser)
        finally:
            browser.terminate()
