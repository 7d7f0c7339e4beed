"""Opens the built site in Chromium, and drives it by the DevTools protocol over a pipe."""
import contextlib
import functools
import http.server
import json
import os
import shutil
import signal
import subprocess
import tempfile
import threading
import time


class QuietHandler(http.server.SimpleHTTPRequestHandler):
    def log_message(self, *_):
        pass


class Tab:
    def __init__(self, browser, origin):
        self.browser, self.origin = browser, origin
        self.last_id, self.unread, self.session = 0, b"", {}
        target = self.call("Target.createTarget", url="about:blank")
        self.session = self.call("Target.attachToTarget", flatten=True, **target)

    def call(self, method, **params):
        self.last_id += 1
        request = {"id": self.last_id, "method": method, "params": params, **self.session}
        self.browser.stdin.write(json.dumps(request).encode() + b"\0")
        self.browser.stdin.flush()
        while (reply := self.receive()).get("id") != self.last_id:
            pass
        assert "result" in reply, reply
        return reply["result"]

    def receive(self):
        while b"\0" not in self.unread:
            more = self.browser.stdout.read1()
            assert more, "Chromium has quit"
            self.unread += more
        message, self.unread = self.unread.split(b"\0", 1)
        return json.loads(message)

    def run(self, function, *arguments):
        """Calls a JavaScript function in the page, and gives its result."""
        expression = f"({function})(...{json.dumps(arguments)})"
        reply = self.call(
            "Runtime.evaluate", expression=expression, awaitPromise=True, returnByValue=True
        )
        assert "exceptionDetails" not in reply, reply
        return reply["result"].get("value")

    def visit(self, address):
        self.call("Page.navigate", url=self.origin + address)

    def wait_for(self, selector):
        deadline = time.monotonic() + 60
        while not self.run("selector => !!document.querySelector(selector)", selector):
            assert time.monotonic() < deadline, f"{selector} never appeared"
            time.sleep(0.05)

    def click(self, selector):
        self.wait_for(selector)
        self.run("selector => document.querySelector(selector).click()", selector)


def start_chromium(profile):
    names = [os.environ.get("CHROME_PATH", ""), "chromium", "chromium-browser", "google-chrome"]
    program = next(filter(shutil.which, names), None)
    assert program, "this test needs Chromium"
    flags = ["--headless", "--remote-debugging-pipe", "--disable-background-networking"]
    flags += ["--disable-dev-shm-usage", "--window-size=1366,1000", f"--user-data-dir={profile}"]
    if os.geteuid() == 0:
        flags.append("--no-sandbox")  # Root can't have Chromium's sandbox.

    # Chromium reads commands from descriptor 3, and replies on 4.
    command = ["sh", "-c", 'exec "$@" 3<&0 4>&1 >/dev/null 2>&1', "sh", program, *flags]
    pipes = {"stdin": subprocess.PIPE, "stdout": subprocess.PIPE}
    return subprocess.Popen(command, start_new_session=True, **pipes)


class Device:
    """A browser profile, which keeps what the site saves from one launch to the next."""

    def __init__(self, profile, origin):
        self.profile, self.origin = profile, origin

    @contextlib.contextmanager
    def launch(self, crashes=False):
        with start_chromium(self.profile) as browser:
            try:
                yield Tab(browser, self.origin)
            finally:
                if crashes:
                    os.killpg(browser.pid, signal.SIGKILL)
                else:
                    browser.stdin.close()  # Chromium then saves everything, and quits.


@contextlib.contextmanager
def new_device(folder):
    handler = functools.partial(QuietHandler, directory=folder)
    server = http.server.ThreadingHTTPServer(("127.0.0.1", 0), handler)
    threading.Thread(target=server.serve_forever, daemon=True).start()
    with tempfile.TemporaryDirectory(ignore_cleanup_errors=True) as profile:
        yield Device(profile, f"http://127.0.0.1:{server.server_port}")


@contextlib.contextmanager
def open_site(folder):
    with new_device(folder) as device, device.launch() as tab:
        yield tab
