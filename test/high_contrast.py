#!/usr/bin/env python3
"""Checks from pictures that the page can be read with forced colors, in a dark and a light theme.

A page test can't turn forced colors on, so this drives Chromium itself.
"""
import contextlib
import functools
import http.server
import json
import os
import shutil
import subprocess
import sys
import tempfile
import threading
import time

LEAST_CONTRAST = 4.5

# A picture's background is its commonest color, and its ink is the one that's furthest from that.
CONTRAST = """async png => {
  const image = await createImageBitmap(new Blob([Uint8Array.from(atob(png), c => c.charCodeAt())]))
  const canvas = new OffscreenCanvas(image.width, image.height).getContext("2d")
  canvas.drawImage(image, 0, 0)
  const pixels = canvas.getImageData(0, 0, image.width, image.height).data, counts = new Map()
  const linear = c => c <= 10 ? c / 255 / 12.92 : ((c / 255 + 0.055) / 1.055) ** 2.4
  for (let at = 0; at < pixels.length; at += 4) {
    const [red, green, blue] = [...pixels.slice(at, at + 3)].map(linear)
    const light = 0.2126 * red + 0.7152 * green + 0.0722 * blue + 0.05
    counts.set(light, (counts.get(light) ?? 0) + 1)
  }
  const [behind] = [...counts].reduce((most, next) => next[1] > most[1] ? next : most)
  return Math.max(...[...counts.keys()].map(light => Math.max(light / behind, behind / light)))
}"""

# Where an element is on the page, and where each line of its words is.
PLACES = """selector => {
  const element = document.querySelector(selector), lines = []
  const place = box => ({ x: box.x + scrollX, y: box.y + scrollY, width: box.width, height: box.height })
  element.scrollIntoView({ block: "center" })
  for (const texts = document.createTreeWalker(element, NodeFilter.SHOW_TEXT); texts.nextNode();) {
    const range = new Range()
    range.selectNode(texts.currentNode)
    if (texts.currentNode.data.trim()) lines.push(...[...range.getClientRects()].map(place))
  }
  return { whole: place(element.getBoundingClientRect()), lines }
}"""

NUMBER_SWITCHES = """() => {
  const switches = document.querySelectorAll("[aria-pressed=false]")
  switches.forEach((button, number) => button.dataset.switch = number)
  return switches.length
}"""


class Tab:
    """A tab of Chromium, which takes commands through a pipe."""

    def __init__(self, chromium):
        self.chromium, self.session, self.sent, self.unread = chromium, None, 0, b""
        target = self.send("Target.createTarget", url="about:blank")["targetId"]
        self.session = self.send("Target.attachToTarget", targetId=target, flatten=True)["sessionId"]
        self.send("Emulation.setDeviceMetricsOverride",
                  width=1280, height=800, deviceScaleFactor=2, mobile=False)

    def send(self, method, **params):
        self.sent += 1
        command = {"id": self.sent, "method": method, "params": params}
        if self.session:
            command["sessionId"] = self.session
        self.chromium.stdin.write(json.dumps(command).encode() + b"\0")
        self.chromium.stdin.flush()
        while True:
            while b"\0" not in self.unread:
                self.unread += self.chromium.stdout.read1() or sys.exit("Chromium has stopped.")
            text, self.unread = self.unread.split(b"\0", 1)
            reply = json.loads(text)
            if reply.get("id") == self.sent:
                return reply["result"] if "result" in reply else sys.exit(f"{method}: {reply}")

    def call(self, function, argument=None):
        reply = self.send("Runtime.evaluate", expression=f"({function})({json.dumps(argument)})",
                          awaitPromise=True, returnByValue=True)
        if "exceptionDetails" in reply:
            sys.exit(f"The page threw {reply['result'].get('description')}")
        return reply["result"].get("value")

    def open(self, address, theme):
        features = {"forced-colors": "active", "prefers-color-scheme": theme,
                    "prefers-reduced-motion": "reduce"}
        self.send("Emulation.setEmulatedMedia",
                  features=[{"name": name, "value": value} for name, value in features.items()])
        self.send("Page.navigate", url=address)
        self.wait_for(".remark")

    def wait_for(self, selector):
        deadline = time.monotonic() + 60
        while not self.call("selector => !!document.querySelector(selector)", selector):
            if time.monotonic() > deadline:
                sys.exit(f"Nothing matches {selector}.")
            time.sleep(0.05)

    def press(self, selector):
        self.call("selector => document.querySelector(selector).click()", selector)

    def point_at(self, selector):
        box = self.call(PLACES, selector)["whole"]
        y = box["y"] + box["height"] / 2 - self.call("() => scrollY")
        self.send("Input.dispatchMouseEvent", type="mouseMoved", x=box["x"] + box["width"] / 2, y=y)

    def picture(self, place):
        return self.send("Page.captureScreenshot", clip={**place, "scale": 1})["data"]

    def look(self, selector):
        return self.picture(self.call(PLACES, selector)["whole"])

    def contrast(self, selector):
        """That of the element's faintest line of words."""
        lines = self.call(PLACES, selector)["lines"]
        return min(self.call(CONTRAST, self.picture(line)) for line in lines)


class Site(http.server.SimpleHTTPRequestHandler):
    def log_message(self, *_):
        pass


@contextlib.contextmanager
def fresh_page(program, theme):
    site = functools.partial(Site, directory=os.environ["SITE"])
    server = http.server.ThreadingHTTPServer(("127.0.0.1", 0), site)
    threading.Thread(target=server.serve_forever, daemon=True).start()
    with server, tempfile.TemporaryDirectory(ignore_cleanup_errors=True) as profile:
        # Chromium has its pipe on descriptors 3 and 4.
        command = ["sh", "-c", 'exec "$@" 3<&0 4>&1 >/dev/null 2>&1', "sh", program, "--headless",
                   "--no-sandbox", "--remote-debugging-pipe", f"--user-data-dir={profile}"]
        with subprocess.Popen(command, stdin=subprocess.PIPE, stdout=subprocess.PIPE) as chromium:
            try:
                tab = Tab(chromium)
                tab.open(f"http://127.0.0.1:{server.server_port}/", theme)
                yield tab
            finally:
                chromium.terminate()
                server.shutdown()


def faults_of_pressing(tab, button):
    """Presses a button, which has to show that, and stay readable under the pointer or not."""
    tab.point_at("h1")
    before = tab.look(button)
    tab.press(button)
    tab.wait_for(f"{button}[aria-pressed=true]")
    if tab.look(button) == before:
        yield f"{button} doesn't look pressed"
    for pointed in ["h1", button]:
        tab.point_at(pointed)
        if (contrast := tab.contrast(button)) < LEAST_CONTRAST:
            yield f"{button} has a contrast of {contrast:.2f}, with the pointer on {pointed}"


def enter(tab, box, count):
    tab.press(f"[aria-label='{box}']")
    tab.press(f".digit:nth-child({count + 1})")


def faults_of(tab):
    yield from faults_of_pressing(tab, ".remark[data-standing=open]")
    enter(tab, "Yellow warblers in the rigging on Monday", 3)
    enter(tab, "Redstarts in the rigging on Tuesday", 0)
    for count, standing in [(1, "broken"), (2, "met")]:
        enter(tab, "Yellow warblers in the rigging on Tuesday", count)
        yield from faults_of_pressing(tab, f".remark[data-standing={standing}]")

    # These are found on the page, so that a new one is covered too. The routes come last.
    for number in reversed(range(tab.call(NUMBER_SWITCHES))):
        yield from faults_of_pressing(tab, f"[data-switch='{number}']")


def main():
    names = [os.environ.get("CHROME"), os.environ.get("CHROME_PATH"), "chromium", "google-chrome"]
    program = next((name for name in names if name and shutil.which(name)), None)
    if program is None:
        sys.exit("Chromium wasn't found. Put it on PATH, or set CHROME_PATH.")

    faults = []
    for theme in ["dark", "light"]:
        with fresh_page(program, theme) as tab:
            faults += [f"In a {theme} theme, {fault}." for fault in faults_of(tab)]
    sys.exit("\n".join(faults) or 0)


main()
