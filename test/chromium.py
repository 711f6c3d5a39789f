# Opens the built page in Chromium, for the scripts beside this file.
import contextlib, functools, http.server, json, os, signal, subprocess, tempfile, threading, time


class QuietFiles(http.server.SimpleHTTPRequestHandler):
    def log_message(self, *_):
        pass


class Tab:
    """Chromium's only tab, driven by its debugging protocol over a pipe."""

    def __init__(self, profile, more_flags):
        chromium = os.environ.get("CHROME") or os.environ.get("CHROME_PATH") or "chromium"
        flags = ["--headless", "--remote-debugging-pipe", f"--user-data-dir={profile}", *more_flags]
        if os.geteuid() == 0:
            flags.append("--no-sandbox")  # Chromium's sandbox doesn't work for root.

        # Chromium reads from file 3 and writes to file 4, and it quits when they're closed.
        self.process = subprocess.Popen(
            ["sh", "-c", 'exec "$@" 3<&0 4>&1 >/dev/null 2>&1', "sh", chromium, *flags],
            stdin=subprocess.PIPE,
            stdout=subprocess.PIPE,
        )
        self.session = {}
        target = self.call("Target.createTarget", url="about:blank")
        self.session = self.call("Target.attachToTarget", flatten=True, **target)

    def call(self, method, **params):
        request = {"id": 1, "method": method, "params": params, **self.session}
        self.process.stdin.write(json.dumps(request).encode() + b"\0")
        self.process.stdin.flush()
        while True:
            reply = b""
            while (byte := self.process.stdout.read(1)) != b"\0":
                assert byte, "Chromium has gone"
                reply += byte
            if "id" in json.loads(reply):
                return json.loads(reply)["result"]

    def press(self, position, typed, held=0):
        for kind in ["keyDown", "keyUp"]:
            self.call("Input.dispatchKeyEvent", type=kind, code=position, key=typed, modifiers=held)

    # Chromium's protocol can't press a key that types two letters, so the page is sent its event.
    def send(self, position, typed):
        key = {"code": position, "key": typed, "bubbles": True}
        event = f"new KeyboardEvent('keydown', {json.dumps(key)})"
        self.call("Runtime.evaluate", expression=f"document.activeElement.dispatchEvent({event})")

    def evaluate(self, expression):
        found = self.call("Runtime.evaluate", expression=expression, returnByValue=True)
        assert "exceptionDetails" not in found, found
        return found["result"].get("value")

    # The first frame may have begun before the latest change, so this waits for a few.
    def wait_for_frames(self):
        frames = "(async () => { for (const _ of [1, 2, 3]) await new Promise(requestAnimationFrame) })()"
        self.call("Runtime.evaluate", expression=frames, awaitPromise=True)

    def resize(self, width, height):
        size = {"width": width, "height": height}
        self.call("Emulation.setDeviceMetricsOverride", deviceScaleFactor=1, mobile=False, **size)

    def expect(self, text):
        for _ in range(100):
            if text in self.evaluate("document.body?.innerText ?? ''"):
                return
            time.sleep(0.1)
        raise AssertionError(f"the page doesn't say {text!r}")

    def close(self):
        self.process.stdin.close()
        self.process.wait()


@contextlib.contextmanager
def built_page(*flags):
    signal.alarm(120)
    files = functools.partial(QuietFiles, directory=os.environ["SITE"])
    server = http.server.ThreadingHTTPServer(("127.0.0.1", 0), files)
    threading.Thread(target=server.serve_forever, daemon=True).start()
    with tempfile.TemporaryDirectory(ignore_cleanup_errors=True) as profile:
        tab = Tab(profile, flags)
        try:
            tab.call("Page.navigate", url=f"http://127.0.0.1:{server.server_port}/")
            yield tab
        finally:
            tab.close()
