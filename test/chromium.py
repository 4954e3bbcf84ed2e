"""Drives the built site in Chromium, for what a page test can't set, such as forced colors."""
import collections
import contextlib
import functools
import http.server
import json
import os
import shutil
import signal
import subprocess
import tempfile
import threading

KEY_CODES = {"Tab": 9, "End": 35, "Home": 36, "ArrowRight": 39}

# The masthead's words. `detail` is what's overhead, or else the day and the hour.
MomentShown = collections.namedtuple("MomentShown", "detail year wait")


class QuietHandler(http.server.SimpleHTTPRequestHandler):
    def log_message(self, *_):
        pass


class Tab:
    """As in a page test, a button is clicked and a key is pressed."""

    def __init__(self, browser, address):
        self.browser, self.address, self.session, self.calls = browser, address, {}, 0
        self.unread = b""
        target = self.call("Target.createTarget", url="about:blank")
        self.session = self.call("Target.attachToTarget", flatten=True, **target)
        self.call("Page.enable")
        self.call("Page.setBypassCSP", enabled=True)

    def call(self, method, **params):
        self.calls += 1
        request = {"id": self.calls, "method": method, "params": params, **self.session}
        self.browser.stdin.write(json.dumps(request).encode() + b"\0")
        self.browser.stdin.flush()
        reply = self.wait_for("id", self.calls)
        assert "result" in reply, reply
        return reply["result"]

    def wait_for(self, field, value):
        while True:
            while b"\0" not in self.unread:
                more = self.browser.stdout.read1()
                assert more, "Chromium has gone"
                self.unread += more
            text, self.unread = self.unread.split(b"\0", 1)
            message = json.loads(text)
            if message.get(field) == value:
                return message

    def run(self, function, *arguments):
        """Calls a JavaScript function in the page, once whatever came before has been drawn."""
        reply = self.call("Runtime.evaluate", awaitPromise=True, returnByValue=True, expression=f"""
            new Promise(drawn => requestAnimationFrame(() => requestAnimationFrame(drawn)))
              .then(() => document.getAnimations().filter(it => it.effect.getTiming().iterations < Infinity))
              .then(animations => Promise.allSettled(animations.map(it => it.finished)))
              .then(() => ({function})(...{json.dumps(arguments)}))""")
        assert "exceptionDetails" not in reply, reply
        return reply["result"].get("value")

    def open_afresh(self):
        self.call("Storage.clearDataForOrigin", origin=self.address, storageTypes="local_storage")
        self.call("Page.navigate", url=self.address)
        self.wait_for("method", "Page.loadEventFired")
        while not self.run("() => !!document.querySelector('.dock')"):
            pass

    def resize(self, width, height, scale):
        self.call("Emulation.setDeviceMetricsOverride", width=width, height=height, deviceScaleFactor=scale, mobile=False)

    def click(self, label):
        self.run("""label => [...document.querySelectorAll("button")]
            .find(it => it.textContent.trim() == label).click()""", label)

    def press(self, key, shift=False):
        for stroke in ["rawKeyDown", "keyUp"]:
            self.call("Input.dispatchKeyEvent", type=stroke, key=key, windowsVirtualKeyCode=KEY_CODES[key],
                      modifiers=8 if shift else 0)

    def focused(self):
        """The name of the control that has the focus, or None."""
        return self.run("""() => {
          const it = document.activeElement
          return it == document.body ? null : it.ariaLabel ?? it.textContent.trim()
        }""")

    def tab_to(self, name):
        while self.focused() != name:
            self.press("Tab")

    def moment(self):
        detail, year, lead, figure = self.run(
            "() => [...document.querySelectorAll('header :is(dt, dd)')].map(it => it.textContent)")
        return MomentShown(detail, year, f"{lead} {figure}")

    def saved(self):
        return self.run("() => ({ ...localStorage })")

    def go_to_year(self, number):
        self.run("() => document.querySelector('.dock form input').focus()")
        self.call("Input.insertText", text=str(number))
        self.click("Go")


@contextlib.contextmanager
def open_tab():
    signal.signal(signal.SIGALRM, signal.default_int_handler)
    signal.alarm(300)
    handler = functools.partial(QuietHandler, directory=os.environ["SITE"])
    server = http.server.ThreadingHTTPServer(("127.0.0.1", 0), handler)
    threading.Thread(target=server.serve_forever, daemon=True).start()

    program = os.environ.get("CHROME_PATH") or os.environ.get("CHROME") or shutil.which("chromium")
    with tempfile.TemporaryDirectory(ignore_cleanup_errors=True) as profile:
        flags = ["--headless", "--remote-debugging-pipe", f"--user-data-dir={profile}"]

        # Chromium can't use its sandbox as root. It takes its orders on descriptors 3 and 4.
        flags += ["--no-sandbox"] if os.geteuid() == 0 else []
        command = ["sh", "-c", 'exec "$@" 3<&0 4>&1 >/dev/null 2>&1', "sh", program, *flags]
        with subprocess.Popen(command, stdin=subprocess.PIPE, stdout=subprocess.PIPE) as browser:
            try:
                yield Tab(browser, f"http://127.0.0.1:{server.server_port}")
            finally:
                browser.terminate()
