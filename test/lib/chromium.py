"""Drives the built page in Chromium, for what a page test can't set or see."""
import contextlib
import fcntl
import functools
import http.server
import json
import os
import shutil
import subprocess
import tempfile
import threading
import time


class Files(http.server.SimpleHTTPRequestHandler):
    def log_message(self, *_):
        pass


class Browser:
    def __init__(self, commands, replies, address):
        self.commands, self.replies, self.address = commands, replies, address
        self.last_id, self.session, self.unread = 0, {}, b""

    def send(self, method, **params):
        self.last_id += 1
        command = {"id": self.last_id, "method": method, "params": params, **self.session}
        os.write(self.commands, json.dumps(command).encode() + b"\0")
        while True:
            while b"\0" not in self.unread:
                more = os.read(self.replies, 1 << 20)
                assert more, "Chromium has stopped"
                self.unread += more
            text, self.unread = self.unread.split(b"\0", 1)
            reply = json.loads(text)
            if reply.get("id") == self.last_id:
                assert "error" not in reply, reply
                return reply["result"]

    def evaluate(self, code):
        options = {"awaitPromise": True, "returnByValue": True}
        reply = self.send("Runtime.evaluate", expression=code, **options)
        assert "exceptionDetails" not in reply, reply
        return reply["result"].get("value")

    def wait_for_frames(self):
        for _ in range(2):
            self.evaluate("new Promise(requestAnimationFrame)")

    def visit_afresh(self, width, height, is_phone=False):
        """Opens the page in a new tab that has nothing saved, and turns to that tab."""
        self.session = {}
        context = self.send("Target.createBrowserContext")
        target = self.send("Target.createTarget", url="about:blank", **context)
        self.session = self.send("Target.attachToTarget", flatten=True, **target)
        screen = {"width": width, "height": height, "deviceScaleFactor": 1, "mobile": is_phone}
        self.send("Emulation.setDeviceMetricsOverride", **screen)
        self.send("Emulation.setTouchEmulationEnabled", enabled=is_phone, maxTouchPoints=5)
        self.send("Page.navigate", url=self.address)
        while not self.evaluate("document.querySelector('.needle') !== null"):
            time.sleep(0.05)
        self.wait_for_frames()

    def set_slider(self, name, number):
        self.evaluate(f"""{{
          const slider = document.querySelector('input[aria-label="{name}"]')
          slider.value = {number}
          slider.dispatchEvent(new Event('input', {{ bubbles: true }}))
        }}""")
        self.wait_for_frames()

    def boxes(self, selector):
        return self.evaluate(
            f"[...document.querySelectorAll('{selector}')]"
            ".map(it => it.getBoundingClientRect().toJSON())"
        )

    def lightness(self, x, y, width, height):
        """How light each pixel of a part of the window is, from 0 to 255, in rows."""
        x, y, width, height = (round(number) for number in (x, y, width, height))
        clip = {"x": x, "y": y, "width": width, "height": height, "scale": 1}
        png = self.send("Page.captureScreenshot", clip=clip)["data"]
        pixels = self.evaluate(f"""(async () => {{
          const png = Uint8Array.from(atob('{png}'), it => it.charCodeAt(0))
          const pen = new OffscreenCanvas({width}, {height}).getContext('2d')
          pen.filter = 'grayscale()'
          pen.drawImage(await createImageBitmap(new Blob([png])), 0, 0)
          return [...pen.getImageData(0, 0, {width}, {height}).data.filter((_, at) => at % 4 == 0)]
        }})()""")
        return [pixels[row * width : (row + 1) * width] for row in range(height)]


@contextlib.contextmanager
def start():
    files = functools.partial(Files, directory=os.environ["SITE"])
    server = http.server.ThreadingHTTPServer(("127.0.0.1", 0), files)
    threading.Thread(target=server.serve_forever, daemon=True).start()
    (its_commands, commands), (replies, its_replies) = os.pipe(), os.pipe()

    # Chromium reads its commands from descriptor 3, and replies on 4.
    def connect():
        ends = [fcntl.fcntl(end, fcntl.F_DUPFD, 5) for end in (its_commands, its_replies)]
        os.dup2(ends[0], 3)
        os.dup2(ends[1], 4)

    with tempfile.TemporaryDirectory(ignore_cleanup_errors=True) as profile:
        program = os.environ.get("CHROME_PATH") or shutil.which("chromium")
        flags = ["--headless", "--remote-debugging-pipe", f"--user-data-dir={profile}"]
        if os.geteuid() == 0:
            flags.append("--no-sandbox")  # It won't start as root otherwise.
        process = subprocess.Popen(
            [program, *flags], preexec_fn=connect, close_fds=False, stderr=subprocess.DEVNULL
        )
        os.close(its_commands)
        os.close(its_replies)
        try:
            yield Browser(commands, replies, f"http://127.0.0.1:{server.server_port}")
        finally:
            process.terminate()
            process.wait()
