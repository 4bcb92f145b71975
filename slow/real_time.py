#!/usr/bin/env python3
"""Taps the built page in real time, with the processor slowed four times.

On the tests' clock, no frame can come between a finger's lift and the click that the browser makes
of it. Here one can. Run it from the project's top: stet build && slow/real_time.py
"""
import functools
import http.server
import json
import os
import subprocess
import sys
import tempfile
import threading
import time

SITE = os.environ.get("SITE", "site/tmp/site")
TRIES = 20

# A software GPU is too slow to draw the beach at a phone's frame rate.
SKIP_DRAWING = "GPURenderPassEncoder.prototype.draw = GPURenderPassEncoder.prototype.drawIndexed = () => {}"


class Files(http.server.SimpleHTTPRequestHandler):
    def log_message(self, *_):
        pass


class Phone:
    """A tab in Chromium, driven through the DevTools pipe."""

    def __init__(self, profile, address):
        flags = (
            "--headless --no-sandbox --remote-debugging-pipe --enable-unsafe-webgpu --enable-features=Vulkan"
            " --use-angle=swiftshader --use-vulkan=swiftshader --use-webgpu-adapter=swiftshader"
        )
        chromium = os.environ.get("CHROME_PATH", "chromium")
        self.process = subprocess.Popen(
            ["sh", "-c", f'exec "$0" {flags} --user-data-dir="$1" 3<&0 4>&1 >/dev/null 2>&1', chromium, profile],
            stdin=subprocess.PIPE, stdout=subprocess.PIPE,
        )
        self.address, self.session, self.unread, self.calls = address, {}, b"", 0
        tab = self.call("Target.createTarget", url="about:blank")
        self.session = self.call("Target.attachToTarget", flatten=True, **tab)
        self.call("Page.enable")
        self.call("Page.addScriptToEvaluateOnNewDocument", source=SKIP_DRAWING)
        self.call("Emulation.setTouchEmulationEnabled", enabled=True, maxTouchPoints=5)
        self.call("Emulation.setCPUThrottlingRate", rate=4)

    def call(self, method, **params):
        self.calls += 1
        message = {"id": self.calls, "method": method, "params": params, **self.session}
        self.process.stdin.write(json.dumps(message).encode() + b"\0")
        self.process.stdin.flush()
        while True:
            while b"\0" not in self.unread:
                self.unread += self.process.stdout.read1() or sys.exit("Chromium has stopped.")
            text, self.unread = self.unread.split(b"\0", 1)
            reply = json.loads(text)
            if reply.get("id") == self.calls:
                return reply["result"]

    def evaluate(self, script):
        reply = self.call("Runtime.evaluate", expression=script, returnByValue=True, awaitPromise=True)
        return reply["result"].get("value")

    def texts(self, selector):
        return self.evaluate(f"[...document.querySelectorAll('{selector}')].map(e => e.textContent)")

    def resize(self, width, height):
        self.call("Emulation.setDeviceMetricsOverride", width=width, height=height, deviceScaleFactor=1, mobile=True)

    def open_paused(self, width, height):
        self.resize(width, height)
        self.call("Page.navigate", url=self.address)
        self.wait_for("[aria-label=Pause]")
        self.press("[aria-label=Pause]")
        self.wait_for(".ledger li")
        self.wait_frames(10)

    def wait_for(self, selector):
        deadline = time.time() + 60
        while not self.texts(selector):
            assert time.time() < deadline, f"{selector} never appeared"

    def wait_frames(self, count):
        for _ in range(count):
            self.evaluate("new Promise(requestAnimationFrame)")

    def press(self, selector):
        self.evaluate(f"document.querySelector('{selector}').click()")

    def tap(self, x, y):
        now = time.time()
        self.call("Input.dispatchTouchEvent", type="touchStart", touchPoints=[{"x": x, "y": y}], timestamp=now)
        time.sleep(0.06)
        self.call("Input.dispatchTouchEvent", type="touchEnd", touchPoints=[], timestamp=now + 0.06)
        self.wait_frames(10)

    def gifts_and_moves(self):
        return self.texts(".ledger dd")[1:3]


def adopting_gives_nothing(phone):
    phone.open_paused(375, 740)
    phone.press("[aria-label=Tiny]")
    phone.press(".adopt")
    phone.tap(60, 548)
    caption = "Pebble, 18 mm crab in a shell of 14 mm: cramped, and house hunting"
    return phone.texts(".pet-card p, .pet-card li") + phone.gifts_and_moves(), [caption, "1", "0"]


def dropping_picks_no_gift(phone):
    phone.open_paused(740, 360)
    phone.tap(600, 125)
    return phone.texts(".ledger [aria-pressed=true]") + phone.gifts_and_moves(), ["2", "0"]


def main():
    server = http.server.ThreadingHTTPServer(("127.0.0.1", 0), functools.partial(Files, directory=SITE))
    threading.Thread(target=server.serve_forever, daemon=True).start()
    failures = 0
    with tempfile.TemporaryDirectory(ignore_cleanup_errors=True) as profile:
        phone = Phone(profile, f"http://127.0.0.1:{server.server_port}/")
        try:
            for case in [adopting_gives_nothing, dropping_picks_no_gift]:
                results = [case(phone) for _ in range(TRIES)]
                wrong = [got for got, expected in results if got != expected]
                print(f"{case.__name__}: {len(wrong)} of {TRIES} wrong", *wrong[:1], flush=True)
                failures += len(wrong)
        finally:
            phone.process.terminate()
            phone.process.wait()
    return 1 if failures else 0


if __name__ == "__main__":
    sys.exit(main())
