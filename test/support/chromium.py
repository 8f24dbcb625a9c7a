"""Opens the built site in Chromium, and drives it. Nothing here knows the game."""

import contextlib
import functools
import http.server
import json
import os
import shutil
import subprocess
import tempfile
import threading


class QuietFiles(http.server.SimpleHTTPRequestHandler):
    def log_message(self, *_):
        pass


@contextlib.contextmanager
def open_tab():
    files = functools.partial(QuietFiles, directory=os.environ["SITE"])
    server = http.server.ThreadingHTTPServer(("127.0.0.1", 0), files)
    threading.Thread(target=server.serve_forever, daemon=True).start()

    # Chromium takes its orders on file 3, and answers on file 4.
    chromium = os.environ.get("CHROME_PATH") or os.environ.get("CHROME") or shutil.which("chromium")
    command = ["sh", "-c", 'exec "$@" 3<&0 4>&1 >/dev/null 2>&1', "sh", chromium or "google-chrome"]
    profile = tempfile.mkdtemp()
    command += ["--headless", "--no-sandbox", "--remote-debugging-pipe", f"--user-data-dir={profile}"]
    with subprocess.Popen(command, stdin=subprocess.PIPE, stdout=subprocess.PIPE) as browser:
        try:
            yield Tab(browser, f"http://127.0.0.1:{server.server_port}")
        finally:
            browser.terminate()
    shutil.rmtree(profile, ignore_errors=True)


class Tab:
    def __init__(self, browser, site):
        self.browser, self.site, self.unread, self.calls, self.session = browser, site, b"", 0, {}
        target = self.send("Target.createTarget", url="about:blank")
        self.session = self.send("Target.attachToTarget", flatten=True, **target)
        self.send("Page.enable")

    def receive(self, is_wanted):
        while True:
            while b"\0" not in self.unread:
                more = self.browser.stdout.read1(1 << 20)
                assert more, "Chromium has stopped"
                self.unread += more
            text, self.unread = self.unread.split(b"\0", 1)
            if is_wanted(message := json.loads(text)):
                return message

    def send(self, method, **params):
        self.calls += 1
        call = {"id": self.calls, "method": method, "params": params, **self.session}
        self.browser.stdin.write(json.dumps(call).encode() + b"\0")
        self.browser.stdin.flush()
        reply = self.receive(lambda message: message.get("id") == self.calls)
        assert "error" not in reply, (method, reply)
        return reply["result"]

    def run(self, function, *arguments):
        """Calls a JavaScript function in the page, and waits for its result."""
        call = f"({function})(...{json.dumps(arguments)})"
        reply = self.send("Runtime.evaluate", expression=call, awaitPromise=True, returnByValue=True)
        assert "exceptionDetails" not in reply, reply
        return reply["result"].get("value")

    def visit(self, address):
        self.send("Page.navigate", url=self.site + address)
        self.receive(lambda message: message.get("method") == "Page.loadEventFired")

    def resize(self, width, height):
        size = {"width": width, "height": height, "deviceScaleFactor": 1, "mobile": False}
        self.send("Emulation.setDeviceMetricsOverride", **size)

    def wait_for(self, selector):
        function = """async selector => {
          for (let tries = 0; tries < 600 && !document.querySelector(selector); tries++) {
            await new Promise(done => setTimeout(done, 50))
          }
          for (const _ of [1, 2]) await new Promise(requestAnimationFrame)
          return document.querySelector(selector) != null
        }"""
        assert self.run(function, selector), f"nothing matches {selector}"

    def click(self, selector):
        self.wait_for(selector)
        click = "new MouseEvent('click', { bubbles: true })"
        self.run(f"selector => {{ document.querySelector(selector).dispatchEvent({click}) }}", selector)

    def boxes(self, selector):
        measure = "selector => [...document.querySelectorAll(selector)].map(it => it.getBoundingClientRect().toJSON())"
        return self.run(measure, selector)

    def texts(self, selector):
        return self.run("selector => [...document.querySelectorAll(selector)].map(it => it.textContent)", selector)
