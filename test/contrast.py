#!/usr/bin/env python3
"""Reads the built site's colors in high-contrast themes, which a page test can't turn on."""
import functools
import http.server
import json
import os
import shutil
import subprocess
import sys
import tempfile
import threading
import time

# The contrast between an element's color and what's behind it, from 1 to 21, as WCAG gives it.
CONTRAST = """element => {
  const pen = new OffscreenCanvas(1, 1).getContext("2d", { willReadFrequently: true })
  const paint = color => {
    pen.fillStyle = color
    pen.fillRect(0, 0, 1, 1)
    const [red, green, blue] = [...pen.getImageData(0, 0, 1, 1).data]
      .map(byte => byte / 255)
      .map(part => part <= 0.04045 ? part / 12.92 : ((part + 0.055) / 1.055) ** 2.4)
    return 0.2126 * red + 0.7152 * green + 0.0722 * blue + 0.05
  }
  const paintBehind = box => {
    if (box.parentElement) paintBehind(box.parentElement)
    return paint(getComputedStyle(box).backgroundColor)
  }
  const back = paintBehind(element), front = paint(getComputedStyle(element).color)
  return Math.max(back, front) / Math.min(back, front)
}"""


# All the words, stars and icons, but for those of a control that's disabled.
READABLE = """:is(button, h1, h2, p, dt, dd, li, strong, small, span:not(:empty)):not(
  :has(:not(svg, svg *)), :disabled, :disabled *, [aria-disabled=true] *)"""


class Tab:
    """Talks to Chromium by its DevTools protocol, over a pipe."""

    def __init__(self, chromium):
        self.chromium, self.session, self.last_id, self.unread = chromium, {}, 0, b""
        target = self.call("Target.createTarget", url="about:blank")
        self.session = self.call("Target.attachToTarget", flatten=True, **target)

    def call(self, method, **params):
        self.last_id += 1
        request = {"id": self.last_id, "method": method, "params": params, **self.session}
        self.chromium.stdin.write(json.dumps(request).encode() + b"\0")
        self.chromium.stdin.flush()
        while True:
            while b"\0" not in self.unread:
                self.unread += self.chromium.stdout.read1() or sys.exit("Chromium has stopped.")
            message, self.unread = self.unread.split(b"\0", 1)
            reply = json.loads(message)
            if reply.get("id") == self.last_id:
                return reply.get("result") if "error" not in reply else sys.exit(str(reply))

    def evaluate(self, code):
        reply = self.call("Runtime.evaluate", expression=code, returnByValue=True)
        if "exceptionDetails" in reply:
            sys.exit(str(reply["exceptionDetails"]))
        return reply["result"].get("value")

    def wait_for(self, selector):
        """Waits until the selector has a match, and no color is still fading."""
        for _ in range(600):
            found = f"document.querySelector({json.dumps(selector)})"
            if self.evaluate(f"!!{found} && document.getAnimations().length == 0"):
                return
            time.sleep(0.1)
        sys.exit(f"Nothing came to match {selector}.")

    def click(self, selector, then):
        self.evaluate(f"document.querySelector({json.dumps(selector)}).click()")
        self.wait_for(then)

    def faint(self, selector):
        """What each match says, if it's too faint to read easily."""
        matches = self.evaluate(f"""[...document.querySelectorAll({json.dumps(selector)})].map(
          element => [element.ariaLabel || element.textContent, ({CONTRAST})(element)])""")
        assert matches, selector
        return [f"{words} ({ratio:.1f} to 1)" for words, ratio in matches if ratio < 4.5]


def faint_in_theme(tab, address, scheme):
    features = {"forced-colors": "active", "prefers-color-scheme": scheme}
    tab.call(
        "Emulation.setEmulatedMedia",
        features=[{"name": name, "value": value} for name, value in features.items()],
    )
    tab.call("Page.navigate", url=address)
    tab.wait_for(".note")

    # Stet's look exempts a current or pressed control from the theme, so each of those is tried.
    tab.click("[aria-label=Markets]", then=".tile")
    faint = tab.faint(READABLE)
    tab.click("li:nth-child(9) .tile", then=".cart")
    for key, result in [("h", ".hurry"), ("m", "[aria-label=Mute]"), (" ", ""), ("2", ".plain")]:
        tab.call("Input.dispatchKeyEvent", type="keyDown", key=key)
        tab.wait_for(f"{result}[aria-pressed=true]")

    return faint + tab.faint(READABLE)


class QuietFiles(http.server.SimpleHTTPRequestHandler):
    def log_message(self, *_):
        pass


def main():
    names = [os.environ.get("CHROME_PATH"), os.environ.get("CHROME"), "chromium", "google-chrome"]
    program = next((name for name in names if name and shutil.which(name)), None)
    if program is None:
        with open(os.environ["SKIP_FILE"], "w") as reason:
            reason.write("There's no Chromium.")
        return

    files = functools.partial(QuietFiles, directory=os.environ["SITE"])
    server = http.server.ThreadingHTTPServer(("127.0.0.1", 0), files)
    threading.Thread(target=server.serve_forever, daemon=True).start()
    address = f"http://127.0.0.1:{server.server_port}"

    faint = []
    for scheme in ["light", "dark"]:
        with tempfile.TemporaryDirectory(ignore_cleanup_errors=True) as profile:
            flags = ["--headless", "--remote-debugging-pipe", f"--user-data-dir={profile}"]
            if os.geteuid() == 0:
                flags.append("--no-sandbox")  # Chromium won't start as root with its sandbox.

            # Chromium reads from descriptor 3, and writes to 4.
            chromium = subprocess.Popen(
                ["sh", "-c", 'exec "$@" 3<&0 4>&1 >/dev/null 2>&1', "sh", program, *flags],
                stdin=subprocess.PIPE,
                stdout=subprocess.PIPE,
            )
            try:
                found = faint_in_theme(Tab(chromium), address, scheme)
            finally:
                chromium.terminate()
                chromium.wait()

        faint += [f"Too faint in a {scheme} high-contrast theme: {words}" for words in found]

    if faint:
        sys.exit("\n".join(faint))


main()
