"""Drives the built page in Chromium, for what Stet's test tabs can't do."""
import base64
import contextlib
import functools
import http.server
import json
import os
import pathlib
import re
import shutil
import signal
import subprocess
import tempfile
import threading
import zlib


class Tab:
    """One tab, which is spoken to by the DevTools protocol. Targets are CSS selectors."""

    def __init__(self, browser, address):
        self.browser, self.address = browser, address
        self.last_id, self.unread, self.session = 0, b"", {}
        target = self.send("Target.createTarget", url="about:blank")
        self.session = self.send("Target.attachToTarget", flatten=True, **target)
        self.send("Page.enable")

    def receive(self, is_wanted):
        while True:
            while b"\0" not in self.unread:
                more = self.browser.stdout.read1()
                assert more, "Chromium has stopped"
                self.unread += more
            text, self.unread = self.unread.split(b"\0", 1)
            message = json.loads(text)
            if is_wanted(message):
                return message

    def send(self, method, **params):
        self.last_id += 1
        message = {"id": self.last_id, "method": method, "params": params, **self.session}
        self.browser.stdin.write(json.dumps(message).encode() + b"\0")
        self.browser.stdin.flush()
        reply = self.receive(lambda it: it.get("id") == self.last_id)
        assert "error" not in reply, reply
        return reply["result"]

    def evaluate(self, code):
        reply = self.send("Runtime.evaluate", expression=code, awaitPromise=True, returnByValue=True)
        assert "exceptionDetails" not in reply, reply
        return reply["result"].get("value")

    def run(self, code):
        """Runs the code, and waits until what it changed has been drawn and is still."""
        self.evaluate(f"""(async () => {{
          {code};
          for (let i = 0; i < 3; i++) await new Promise(requestAnimationFrame);
          for (const it of document.getAnimations()) if (it.timeline === document.timeline) it.finish();
        }})()""")

    def load(self, address):
        self.send("Page.navigate", url=address)
        self.receive(lambda it: it.get("method") == "Page.loadEventFired")

    def first_visit(self, width=1280, height=800, is_phone=False):
        self.send(
            "Emulation.setDeviceMetricsOverride",
            width=width, height=height, deviceScaleFactor=1, mobile=is_phone,
        )
        self.send("Emulation.setTouchEmulationEnabled", enabled=is_phone)
        self.send("Storage.clearDataForOrigin", origin=self.address, storageTypes="all")
        self.load(self.address)
        self.run("while (!document.querySelector('.sheet')) await new Promise(requestAnimationFrame)")

    def set_theme(self, shade, is_forced):
        self.send("Emulation.setEmulatedMedia", features=[
            {"name": "prefers-color-scheme", "value": shade},
            {"name": "forced-colors", "value": "active" if is_forced else "none"},
        ])
        self.run("")

    def click(self, label):
        self.run(f"""[...document.querySelectorAll('button')]
          .find(it => (it.ariaLabel ?? it.textContent.trim()) === {json.dumps(label)}).click()""")

    def set_field(self, target, value):
        self.run(f"""const field = document.querySelector({json.dumps(target)});
          field.value = {json.dumps(value)};
          for (const name of ['input', 'change']) field.dispatchEvent(new Event(name, {{bubbles: true}}))""")

    def boxes(self, target):
        """Each match's left, top, right and bottom, in the window."""
        return self.evaluate(f"""[...document.querySelectorAll({json.dumps(target)})]
          .map(it => it.getBoundingClientRect()).map(it => [it.left, it.top, it.right, it.bottom])""")

    def colors_at(self, points):
        """What the window shows at each point, as #rrggbb."""
        png = self.send("Page.captureScreenshot")["data"]
        pixels = self.evaluate(f"""(async () => {{
          const bytes = Uint8Array.from(atob('{png}'), it => it.charCodeAt(0));
          const picture = await createImageBitmap(new Blob([bytes]));
          const pen = new OffscreenCanvas(picture.width, picture.height).getContext('2d');
          pen.drawImage(picture, 0, 0);
          return {json.dumps(points)}.map(([x, y]) => [...pen.getImageData(x, y, 1, 1).data]);
        }})()""")
        return ["#" + bytes(pixel[:3]).hex() for pixel in pixels]

    def save_svg(self, folder):
        """Saves the SVG in an empty folder, and gives its path."""
        self.send("Browser.setDownloadBehavior", behavior="allow", downloadPath=folder)
        self.click("Save SVG")
        while not (files := list(pathlib.Path(folder).glob("*.svg"))):
            self.run("")
        return files[0]

    def printed_colors(self, has_backgrounds):
        """Prints to a PDF, and gives the colors that it fills with, from the lowest up."""
        pdf = base64.b64decode(self.send("Page.printToPDF", printBackground=has_backgrounds)["data"])
        streams = re.findall(rb"/FlateDecode[^>]*>> stream\n(.*?)\nendstream", pdf, re.S)
        colors = re.findall(rb"([\d.]+) ([\d.]+) ([\d.]+) rg\n", b"".join(map(zlib.decompress, streams)))
        return ["#" + bytes(round(float(part) * 255) for part in color).hex() for color in colors]


class Files(http.server.SimpleHTTPRequestHandler):
    def log_message(self, *_):
        pass


@contextlib.contextmanager
def open_tab():
    signal.alarm(600)  # A wait that never ends stops the script.
    program = os.environ.get("CHROME") or os.environ.get("CHROME_PATH") or shutil.which("chromium")
    assert program, "Chromium isn't on PATH, so set CHROME_PATH"
    handler = functools.partial(Files, directory=os.environ["SITE"])
    with (
        http.server.ThreadingHTTPServer(("127.0.0.1", 0), handler) as server,
        tempfile.TemporaryDirectory(ignore_cleanup_errors=True) as profile,
    ):
        threading.Thread(target=server.serve_forever, daemon=True).start()

        # Chromium listens on file 3, answers on file 4, and ends when they're closed.
        command = ["sh", "-c", 'exec "$@" 3<&0 4>&1 </dev/null >/dev/null 2>&1', "sh", program]
        flags = ["--headless", "--no-sandbox", "--remote-debugging-pipe", f"--user-data-dir={profile}"]
        with subprocess.Popen(command + flags, stdin=subprocess.PIPE, stdout=subprocess.PIPE) as browser:
            yield Tab(browser, f"http://127.0.0.1:{server.server_port}")
