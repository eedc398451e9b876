#!/usr/bin/env python3
"""Checks the panels with other default font sizes, which a test's tab has no way to set.

This opens the built site in Chromium, and speaks its DevTools protocol over a pipe.
"""
import contextlib
import functools
import http.server
import itertools
import json
import os
import shutil
import subprocess
import sys
import tempfile
import threading
import time

CHROMIUM = os.environ.get("CHROME_PATH") or os.environ.get("CHROME") or shutil.which("chromium")
TOOL_KEYS = {"Stir": "1", "Seed": "2", "Watch": "3"}

# A browser that's still open after this many seconds has hung.
TIME_LIMIT = 300

# Drawing in software is slow, and the panels don't depend on it.
SKIP_DRAWING = "GPUQueue.prototype.submit = () => {}"

MEASURE = """[".ledger", ".bird", ".hint", ".buttons", ".zoomable-buttons"].flatMap(name => {
  const panel = document.querySelector(name)
  const { left, top, right, bottom } = panel.getBoundingClientRect()
  const spills = panel.scrollWidth > panel.clientWidth || panel.scrollHeight > panel.clientHeight
  return left == right ? [] : [{ name, left, top, right, bottom, spills }]
})"""

# The card and the ledger have their longest lines with a very old bird, late in a long visit.
LENGTHEN = """{
  const lines = {
    ".bird h2": "Phalarope 100,000",
    ".bird > p strong": "Picking at the edge of a whirlpool",
    ".bird > p + p": "The swirls nearby are spoiling its own.",
    ".lately p": "Caught 20 in 4 seconds. A spin costs 8.",
    ".fat strong": "Fat 1,000, ready to leave",
    ".fat + p": "Spinning caught 10,000 and cost 10,000. Picking caught 10,000.",
    ".census": "1,000 spinning · 1,000 picking · 400 flying",
    ".passage": "1,000 flew south · dawn in 1:30",
  }
  for (const name in lines) document.querySelector(name).textContent = lines[name]
}"""

SMALLEST_TEXT = """Math.min(
  ...[...document.querySelectorAll("dt, dd, p:not(.sr-only), .buttons button")]
    .map(text => parseFloat(getComputedStyle(text).fontSize))
)"""


class Files(http.server.SimpleHTTPRequestHandler):
    def log_message(self, *_):
        pass


class Tab:
    def __init__(self, browser):
        self.browser, self.session, self.ids, self.unread = browser, {}, itertools.count(1), b""
        target = self.call("Target.createTarget", url="about:blank")
        self.session = self.call("Target.attachToTarget", **target, flatten=True)

    def call(self, method, **params):
        request = {"id": next(self.ids), "method": method, "params": params, **self.session}
        self.browser.stdin.write(json.dumps(request).encode() + b"\0")
        while True:
            while b"\0" not in self.unread:
                more = self.browser.stdout.read(65536)
                assert more, "Chromium has stopped"
                self.unread += more
            message, self.unread = self.unread.split(b"\0", 1)
            reply = json.loads(message)
            if reply.get("id") == request["id"]:
                assert "error" not in reply, reply
                return reply["result"]

    def evaluate(self, script):
        reply = self.call("Runtime.evaluate", expression=script, returnByValue=True)
        assert "exceptionDetails" not in reply, reply
        return reply["result"].get("value")

    def wait_until(self, script):
        while not self.evaluate(script):
            time.sleep(0.05)

    def resize(self, width, height):
        metrics = {"width": width, "height": height, "deviceScaleFactor": 1, "mobile": False}
        self.call("Emulation.setDeviceMetricsOverride", **metrics)

    def press(self, key):
        for kind in ["keyDown", "keyUp"]:
            self.call("Input.dispatchKeyEvent", type=kind, key=key)

    def choose(self, tool):
        self.press(TOOL_KEYS[tool])
        self.wait_until(f"document.querySelector('[aria-pressed=true]').textContent == '{tool}'")


@contextlib.contextmanager
def watching_a_bird(port, font_size, has_touch_screen=False):
    """Opens lake 7, paused, and presses 3 and T."""
    flags = [
        "--headless",
        "--remote-debugging-pipe",
        "--enable-unsafe-webgpu",
        "--enable-features=Vulkan",
        "--use-webgpu-adapter=swiftshader",
        "--use-vulkan=swiftshader",
        "--use-angle=swiftshader",
        "--force-prefers-reduced-motion",
        f"--blink-settings=defaultFontSize={font_size}",
    ]
    if os.geteuid() == 0:
        flags.append("--no-sandbox")  # Chromium won't start as root otherwise.

    # Chromium reads from file 3, and writes to file 4.
    piped = ["sh", "-c", 'exec "$@" 3<&0 4>&1 </dev/null >/dev/null 2>&1', "sh", CHROMIUM]
    with tempfile.TemporaryDirectory(ignore_cleanup_errors=True) as profile:
        command = [*piped, *flags, f"--user-data-dir={profile}"]
        browser = subprocess.Popen(command, 0, stdin=subprocess.PIPE, stdout=subprocess.PIPE)
        watchdog = threading.Timer(TIME_LIMIT, browser.kill)
        watchdog.start()
        try:
            tab = Tab(browser)
            tab.call("Page.enable")
            tab.call("Page.addScriptToEvaluateOnNewDocument", source=SKIP_DRAWING)
            tab.call("Emulation.setTouchEmulationEnabled", enabled=has_touch_screen)
            tab.resize(768, 900)
            tab.call("Page.navigate", url=f"http://127.0.0.1:{port}/?lake=7")
            tab.wait_until("document.querySelector('.ledger') != null")
            tab.choose("Watch")
            tab.press("t")
            tab.wait_until("document.querySelector('.bird') != null")
            assert tab.evaluate("matchMedia('(pointer: coarse)').matches") == has_touch_screen
            yield tab
        finally:
            watchdog.cancel()
            browser.terminate()
            browser.wait()


def overlap(a, b):
    across = a["left"] < b["right"] and b["left"] < a["right"]
    return across and a["top"] < b["bottom"] and b["top"] < a["bottom"]


def square(x, y, radius):
    return {"left": x - radius, "top": y - radius, "right": x + radius, "bottom": y + radius}


def misfits(panels, width, height):
    for a, b in itertools.combinations(panels, 2):
        if overlap(a, b):
            yield f"{a['name']} and {b['name']} overlap"
    for panel in panels:
        if min(panel["left"], panel["top"], width - panel["right"], height - panel["bottom"]) < 0:
            yield f"{panel['name']} runs off the screen"
        if panel["spills"]:
            yield f"{panel['name']} is too small for what's in it"


def faults_with_a_large_font(port):
    """With a font size of 24, the ledger and the card can be read, and the bird seen."""
    with watching_a_bird(port, 24) as tab:
        for tool, width in itertools.product(["Watch", "Seed"], [768, 700, 800]):
            tab.choose(tool)
            tab.resize(width, 900)
            panels = tab.evaluate(MEASURE)
            faults = list(misfits(panels, width, 900))
            if any(overlap(panel, square(width / 2, 450, 60)) for panel in panels):
                faults.append("the bird is covered")
            yield from (f"{width} by 900, with {tool}: {fault}" for fault in faults)

            counts = tab.evaluate("[...document.querySelectorAll('dd')].map(dd => dd.innerText)")
            assert counts == ["292,456", "15,527", "292,017", "600,000"], counts


def has_room_for_a_bird(panels, width, height):
    """Whether there's anywhere to put a bird, when the view is as close as it goes."""
    radius = (width * height) ** 0.5 / 66 * 4  # One of the map's units, as in camera.stet.
    xs = [0] + [panel["right"] for panel in panels]
    ys = [0] + [panel["bottom"] for panel in panels]
    places = [square(x + radius + 1, y + radius + 1, radius) for x in xs for y in ys]
    places = [place for place in places if place["right"] < width and place["bottom"] < height]
    return any(not any(overlap(place, panel) for panel in panels) for place in places)


def windows_for(font_size):
    """The styles change at widths that go with the font, so this tries each whole em and one more."""
    ems = [em * font_size + more for em in range(29, 45) for more in [0, 1]]
    widths = [700, 701, 1280, 2400] + [width for width in ems if width > 700]
    windows = [(width, height) for width in widths for height in [700, 1200]]
    if font_size == 16:
        widths = [320, 360, 568, 640, 641, 700, 701, 844]
        heights = [320, 480, 481, 540, 541, 568, 700]
        windows += [window for window in itertools.product(widths, heights) if max(window) >= 568]
    return windows


def faults_with_any_font(port):
    """Even with their longest words, the panels fit, and their text grows with the font."""
    for font_size, has_touch_screen in itertools.product([9, 16, 18, 20, 24], [False, True]):
        pointer = "a touch screen" if has_touch_screen else "a mouse"
        with watching_a_bird(port, font_size, has_touch_screen) as tab:
            tab.evaluate(LENGTHEN)

            # Seed has the longest hint, and Watch has none.
            for tool, (width, height) in itertools.product(["Seed", "Watch"], windows_for(font_size)):
                tab.choose(tool)
                tab.resize(width, height)
                panels = tab.evaluate(MEASURE)
                faults = list(misfits(panels, width, height))
                names = {panel["name"] for panel in panels}
                if min(width, height) >= 700 and not {".ledger", ".bird", ".zoomable-buttons"} < names:
                    faults.append("a panel is missing")
                if not has_room_for_a_bird(panels, width, height):
                    faults.append("there's no room for the bird")
                if tab.evaluate(SMALLEST_TEXT) < font_size * 0.7:
                    faults.append("some text hasn't grown with the font")
                covered = sum((p["right"] - p["left"]) * (p["bottom"] - p["top"]) for p in panels)
                if (width, height) == (360, 700) and covered >= 0.4 * width * height:
                    faults.append("the panels cover 40% of the screen")

                case = f"{width} by {height}, with a font of {font_size}, {pointer} and {tool}"
                yield from (f"{case}: {fault}" for fault in faults)


def main():
    files = functools.partial(Files, directory=os.environ["SITE"])
    server = http.server.ThreadingHTTPServer(("127.0.0.1", 0), files)
    threading.Thread(target=server.serve_forever, daemon=True).start()
    port = server.server_port
    faults = [*faults_with_a_large_font(port), *faults_with_any_font(port)]
    print(*faults[:20], f"{len(faults)} faults", sep="\n")
    sys.exit(1 if faults else 0)


main()
