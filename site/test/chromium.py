"""Opens the built site in Chromium, for the scripts that need more than a page test can see."""
import contextlib
import functools
import http.server
import json
import os
import shutil
import subprocess
import sys
import tempfile
import threading
import time
from pathlib import Path

# These are put into the page, for the scripts to call.
HELPERS = """
window.shown = selector => [...document.querySelectorAll(selector)].filter(e => e.checkVisibility())
window.frame = () => new Promise(requestAnimationFrame)

window.control = async name => {
  for (let frames = 0; frames < 1200; frames++) {
    const found = shown("button, input").find(e => (e.ariaLabel ?? e.innerText).trim() == name)
    if (found) return found
    await frame()
  }
  throw Error(`Nothing is named ${name}.`)
}

window.settled = async () => {
  await frame()
  await frame()
  await Promise.allSettled(document.getAnimations().map(animation => animation.finished))
}

window.pixels = async png => {
  const picture = await createImageBitmap(new Blob([Uint8Array.from(atob(png), c => c.charCodeAt(0))]))
  const pen = new OffscreenCanvas(picture.width, picture.height).getContext("2d")
  pen.drawImage(picture, 0, 0)
  const { data, width, height } = pen.getImageData(0, 0, picture.width, picture.height)
  const gray = at => Math.round((data[4 * at] + data[4 * at + 1] + data[4 * at + 2]) / 3)
  return Array.from({ length: height }, (_, y) => Array.from({ length: width }, (_, x) => gray(y * width + x)))
}
"""


class Tab:
    def __init__(self, browser):
        self.browser, self.unread, self.calls, self.session = browser, b"", 0, {}
        target = self.call("Target.createTarget", url="about:blank")
        self.session = self.call("Target.attachToTarget", flatten=True, **target)

    def call(self, method, **params):
        self.calls += 1
        request = {"id": self.calls, "method": method, "params": params, **self.session}
        self.browser.stdin.write(json.dumps(request).encode() + b"\0")
        self.browser.stdin.flush()
        while (reply := self.receive()).get("id") != self.calls:
            pass
        assert "error" not in reply, reply
        return reply["result"]

    def receive(self):
        while b"\0" not in self.unread:
            more = self.browser.stdout.read1()
            assert more, "Chromium has stopped."
            self.unread += more
        text, self.unread = self.unread.split(b"\0", 1)
        return json.loads(text)

    def run(self, code):
        reply = self.call("Runtime.evaluate", expression=code, awaitPromise=True, returnByValue=True)
        assert "exceptionDetails" not in reply, reply
        return reply["result"].get("value")

    def click(self, *names):
        for name in names:
            self.run(f"control({json.dumps(name)}).then(e => e.click()).then(settled)")

    def type(self, name, text):
        self.run(f"control({json.dumps(name)}).then(e => {{ e.focus(); e.select() }})")
        self.call("Input.insertText", text=text)
        self.run("settled()")

    def pictures(self, selector):
        """Each match, as rows of grays from 0 to 255."""
        boxes = self.run(f"""shown({json.dumps(selector)}).map(e => e.getBoundingClientRect())
            .map(box => [box.left, box.top, box.right, box.bottom].map(Math.round))""")
        png = self.call("Page.captureScreenshot")["data"]
        return self.run(f"""pixels("{png}").then(rows => {boxes}.map(([left, top, right, bottom]) =>
            rows.slice(top, bottom).map(row => row.slice(left, right))))""")


class QuietHandler(http.server.SimpleHTTPRequestHandler):
    def log_message(self, *_):
        pass


@contextlib.contextmanager
def open_tab(width, height=2000):
    """A first visit. The window is tall enough for the whole page, unless a height is given."""
    program = os.environ.get("CHROME_PATH") or shutil.which("chromium") or shutil.which("google-chrome")
    if not program:
        Path(os.environ["SKIP_FILE"]).write_text("Chromium wasn't found.")
        sys.exit(0)

    handler = functools.partial(QuietHandler, directory=os.environ["SITE"])
    server = http.server.ThreadingHTTPServer(("127.0.0.1", 0), handler)
    threading.Thread(target=server.serve_forever, daemon=True).start()
    with tempfile.TemporaryDirectory(ignore_cleanup_errors=True) as profile:
        # Chromium talks on files 3 and 4, and stops when they're closed. Its sandbox won't start
        # in a container, and it loads nothing but this site.
        command = ["sh", "-c", 'exec "$@" 3<&0 4>&1 >/dev/null 2>&1', "sh", program, "--headless"]
        command += ["--no-sandbox", "--remote-debugging-pipe", f"--user-data-dir={profile}"]
        with subprocess.Popen(command, stdin=subprocess.PIPE, stdout=subprocess.PIPE) as browser:
            tab = Tab(browser)
            tab.call("Emulation.setDeviceMetricsOverride", width=width, height=height, deviceScaleFactor=1, mobile=False)
            tab.call("Emulation.setFocusEmulationEnabled", enabled=True)
            tab.call("Page.navigate", url=f"http://127.0.0.1:{server.server_port}/")
            while not tab.run('location.protocol == "http:" && document.readyState == "complete"'):
                time.sleep(0.05)
            tab.run(HELPERS)
            yield tab
