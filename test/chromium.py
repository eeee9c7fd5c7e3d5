"""Drives the built page in Chromium, for what a page test can't play, such as a graphics reset."""
import contextlib
import functools
import http.server
import json
import os
import select
import shutil
import signal
import subprocess
import tempfile
import threading
import time

# Only a canvas that's on a GPU can be lost. These give Chromium one in software, and keep it from
# giving up on it after a few crashes.
GPU = [
    "--enable-gpu", "--use-gl=angle", "--use-angle=swiftshader", "--enable-unsafe-swiftshader",
    "--ignore-gpu-blocklist", "--enable-gpu-rasterization", "--disable-gpu-process-crash-limit",
]


class QuietHandler(http.server.SimpleHTTPRequestHandler):
    def log_message(self, *_):
        pass


@contextlib.contextmanager
def launch(flags=()):
    """Serves the site, and gives the one tab of a new browser."""
    handler = functools.partial(QuietHandler, directory=os.environ["SITE"])
    server = http.server.ThreadingHTTPServer(("127.0.0.1", 0), handler)
    threading.Thread(target=server.serve_forever, daemon=True).start()
    program = os.environ.get("CHROME_PATH") or os.environ.get("CHROME") or shutil.which("chromium")
    with tempfile.TemporaryDirectory(ignore_cleanup_errors=True) as profile:
        # Chromium reads its commands from descriptor 3, and answers on 4.
        browser = subprocess.Popen(
            ["sh", "-c", 'exec "$@" 3<&0 4>&1 </dev/null >/dev/null 2>&1', "sh", program,
             "--headless", "--no-sandbox", "--mute-audio", "--disable-background-networking",
             "--remote-debugging-pipe", f"--user-data-dir={profile}", *flags, "about:blank"],
            stdin=subprocess.PIPE, stdout=subprocess.PIPE, bufsize=0, start_new_session=True)
        try:
            yield Tab(browser, f"http://127.0.0.1:{server.server_port}")
        finally:
            os.killpg(browser.pid, signal.SIGKILL)
            browser.wait()
            server.shutdown()


def expect(seen, wanted):
    assert seen == wanted, f"wanted {wanted!r}, but saw {seen!r}"


class Tab:
    def __init__(self, browser, origin):
        self.browser, self.origin = browser, origin
        self.unread, self.last_id = b"", 0
        target = self.ask_browser("Target.createTarget", url="about:blank")
        self.session = self.ask_browser("Target.attachToTarget", flatten=True, **target)
        self.ask("Page.enable")

    def exchange(self, message):
        self.last_id += 1
        self.browser.stdin.write(json.dumps({"id": self.last_id, **message}).encode() + b"\0")
        while True:
            while b"\0" not in self.unread:
                assert select.select([self.browser.stdout], [], [], 120)[0], "Chromium hung"
                more = self.browser.stdout.read(1 << 20)
                assert more, "Chromium has gone"
                self.unread += more
            text, self.unread = self.unread.split(b"\0", 1)
            reply = json.loads(text)
            if reply.get("id") == self.last_id:
                assert "error" not in reply, reply
                return reply["result"]

    def ask_browser(self, method, **params):
        return self.exchange({"method": method, "params": params})

    def ask(self, method, **params):
        return self.exchange({"method": method, "params": params, **self.session})

    def run(self, script):
        reply = self.ask("Runtime.evaluate", expression=script, returnByValue=True, awaitPromise=True)
        assert "exceptionDetails" not in reply, reply
        return reply["result"].get("value")

    def frames(self, count):
        self.run(f"(async () => {{ for (let i = 0; i < {count}; i++) "
                 "await new Promise(requestAnimationFrame) })()")

    def wait_until(self, condition):
        deadline = time.monotonic() + 60
        while not self.run(f"Boolean({condition})"):
            assert time.monotonic() < deadline, f"never true: {condition}"
            time.sleep(0.05)

    def resize(self, width, height, pixel_ratio=1):
        self.ask("Emulation.setDeviceMetricsOverride",
                 width=width, height=height, deviceScaleFactor=pixel_ratio, mobile=False)

    def set_font(self, pixels):
        self.ask("Page.setFontSizes", fontSizes={"standard": pixels})

    def open(self, slug, width, height, is_flipped=False, has_touch=False, font=16):
        """Opens a gutter with nothing saved, and with less motion, so that the picture is still."""
        self.ask("Page.navigate", url="about:blank")
        self.ask("Storage.clearDataForOrigin", origin=self.origin, storageTypes="local_storage")
        self.resize(width, height)
        self.set_font(font)
        self.ask("Emulation.setTouchEmulationEnabled", enabled=has_touch)
        self.ask("Emulation.setEmulatedMedia",
                 features=[{"name": "prefers-reduced-motion", "value": "reduce"}])
        self.ask("Page.navigate", url=f"{self.origin}/?gutter={slug}")
        self.wait_until("document.querySelector('canvas[width]')")
        if is_flipped:
            self.press("f")
        self.frames(2)

    def text(self, selector):
        return self.run(f"document.querySelector('{selector}').textContent")

    def moves(self):
        return int(self.text(".score dd"))

    def outlook(self):
        return self.text(".outlook")

    def stars(self):
        self.wait_until("document.querySelector('.ending .stars')")
        return self.run("document.querySelector('.ending .stars').ariaLabel")

    def drawn_at(self, column, lane):
        """Where a place in the street is in the window, going by the pen that paints it."""
        return self.run(f"""{{
            const board = document.querySelector('canvas'), box = board.getBoundingClientRect()
            const at = board.getContext('2d').getTransform()
                .transformPoint({{ x: {100 * column}, y: {74 * lane} }});
            [box.x + at.x / devicePixelRatio, box.y + at.y / devicePixelRatio]
        }}""")

    def gap(self, column, lane, side):
        return self.drawn_at(column + 0.5, lane + {"left": -0.5, "right": 0.5}[side])

    def button(self, label):
        return self.run(f"""{{
            const box = [...document.querySelectorAll('button')]
                .find(button => button.textContent == '{label}').getBoundingClientRect();
            [box.x + box.width / 2, box.y + box.height / 2]
        }}""")

    def press(self, key):
        for step in ["keyDown", "keyUp"]:
            self.ask("Input.dispatchKeyEvent", type=step, key=key)

    def hover(self, at, pointer="mouse"):
        self.ask("Input.dispatchMouseEvent", type="mouseMoved", x=at[0], y=at[1], pointerType=pointer)

    def click(self, at, pointer="mouse", count=1):
        """`pointer` is "mouse", "pen" or "touch", and `count` is 2 for a quick second click."""
        if pointer == "touch":
            self.ask("Input.dispatchTouchEvent", type="touchStart", touchPoints=[dict(zip("xy", at))])
            self.ask("Input.dispatchTouchEvent", type="touchEnd", touchPoints=[])
            return
        for step in ["mousePressed", "mouseReleased"]:
            self.ask("Input.dispatchMouseEvent", type=step, x=at[0], y=at[1], button="left",
                     clickCount=count, pointerType=pointer)

    def drop_by_finger(self, column, lane, side):
        for _ in range(2):
            self.click(self.gap(column, lane, side), "touch")
