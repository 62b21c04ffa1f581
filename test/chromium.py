"""What the scripts share: a server for the built site, and a browser to look at it with."""
import base64
import functools
import http.server
import json
import math
import os
import pathlib
import shutil
import signal
import subprocess
import sys
import threading
import time

PIXELS_PER_MM = 4


class Browser:
    """One tab of Chromium, driven through the DevTools protocol."""

    def __init__(self, folder):
        names = [os.environ.get("CHROME"), os.environ.get("CHROME_PATH"), "chromium"]
        names += ["chromium-browser", "google-chrome", "chrome-headless-shell"]
        program = next((name for name in names if name and shutil.which(name)), None)
        assert program, "Chromium wasn't found. Put it on PATH, or set CHROME_PATH."
        flags = ["--headless", "--remote-debugging-pipe", f"--user-data-dir={folder}/profile"]
        flags += ["--hide-scrollbars", "--disable-background-networking"]
        if os.environ.get("STET_NO_BROWSER_SANDBOX") == "1":  # As for the page tests.
            flags.append("--no-sandbox")

        # Chromium listens on descriptor 3, and answers on 4.
        self.process = subprocess.Popen(
            ["sh", "-c", 'exec "$@" 3<&0 4>&1 >/dev/null 2>&1', "sh", program, *flags],
            stdin=subprocess.PIPE,
            stdout=subprocess.PIPE,
            start_new_session=True,
        )
        self.folder, self.session, self.last_id, self.unread = pathlib.Path(folder), {}, 0, b""

    def open_tab(self):
        self.call("Browser.setDownloadBehavior", behavior="allow", downloadPath=str(self.folder))
        tab = self.call("Target.createTarget", url="about:blank")
        self.session = self.call("Target.attachToTarget", flatten=True, **tab)

    def close(self):
        self.process.stdin.close()
        try:
            self.process.wait(10)
        except subprocess.TimeoutExpired:
            self.process.kill()

    def kill(self):
        """Stops all of this browser's processes at once, with no chance to save anything."""
        os.killpg(self.process.pid, signal.SIGKILL)
        self.process.wait()

    def call(self, method, **params):
        self.last_id += 1
        request = {"id": self.last_id, "method": method, "params": params, **self.session}
        self.process.stdin.write(json.dumps(request).encode() + b"\0")
        self.process.stdin.flush()
        while True:
            while b"\0" not in self.unread:
                more = self.process.stdout.read1()
                assert more, "Chromium has stopped."
                self.unread += more
            message, self.unread = self.unread.split(b"\0", 1)
            reply = json.loads(message)
            if reply.get("id") == self.last_id:
                assert "result" in reply, reply
                return reply["result"]

    def run(self, script):
        reply = self.call(
            "Runtime.evaluate", expression=script, awaitPromise=True, returnByValue=True
        )
        assert "exceptionDetails" not in reply, reply
        return reply["result"].get("value")

    def visit(self, address):
        self.call("Page.navigate", url=address)
        is_loaded = f"location.href == {address!r} && document.readyState == 'complete'"
        wait_until(lambda: self.run(is_loaded), address)

    def find(self, element):
        wait_until(lambda: self.run(f"!!{element}"), element)
        return element

    def click(self, label):
        is_named = f"button => (button.ariaLabel ?? button.textContent) == {label!r}"
        button = self.find(f"[...document.querySelectorAll('button')].find({is_named})")
        self.run(f"{button}.click()")

    def press_mouse(self, x, y, button="left", count=1):
        """Presses a button and lets it go. `count` is 2 for the second half of a double click."""
        for half in ["mousePressed", "mouseReleased"]:
            self.call(
                "Input.dispatchMouseEvent", type=half, x=x, y=y, button=button, clickCount=count
            )

    def store(self, inks, title="Trial", carved=()):
        """Leaves a study for the next visit to open, as long as nothing has been changed yet."""
        choices = {"distance": 3, "order": "lightest_first"}
        study = json.dumps({"title": title, "inks": inks, "carved": carved} | choices)
        self.run(f"localStorage.setItem('woodblock-study', {json.dumps(study)})")

    def download(self, button, name):
        self.click(button)
        pattern = f"* - {self.plan_code()} - {name}"
        wait_until(lambda: any(file.stat().st_size for file in self.folder.glob(pattern)), name)
        [file] = self.folder.glob(pattern)
        return file.rename(self.folder / f"{self.last_id} {name}").as_uri()

    def plan_code(self):
        shown = self.find("document.querySelector('aside .plan b')")
        return self.run(f"{shown}.textContent").removeprefix("Plan ")

    def box(self, selector):
        element = self.find(f"document.querySelector({selector!r})")
        return self.run(f"""(async () => {{
            await new Promise(requestAnimationFrame);
            await Promise.allSettled(document.getAnimations().map(playing => playing.finished));
            const {{x, y, width, height}} = {element}.getBoundingClientRect();
            return {{x: x + scrollX, y: y + scrollY, width, height}};
        }})()""")

    def colors(self, selector, frame, points):
        """The color at each point of a drawing, which shows the part of the board in `frame`."""
        left, top, width, height = frame
        box = self.box(selector)
        assert math.isclose(box["width"] / box["height"], width / height, rel_tol=0.01), box

        # A screenshot is cut at whole pixels, so take a little more than the drawing.
        scale = math.ceil(width * PIXELS_PER_MM / box["width"])
        clip = {side: int(box[side]) for side in ["x", "y"]}
        clip |= {side: int(box[side]) + 2 for side in ["width", "height"]}
        shot = self.call("Page.captureScreenshot", clip=clip | {"scale": scale})["data"]
        pixels = [
            [
                int((box["x"] % 1 + (x - left) / width * box["width"]) * scale),
                int((box["y"] % 1 + (y - top) / height * box["height"]) * scale),
            ]
            for x, y in points
        ]
        found = self.run(f"""(async () => {{
            const bytes = Uint8Array.from(atob({shot!r}), letter => letter.charCodeAt(0));
            const image = await createImageBitmap(new Blob([bytes]));
            const canvas = new OffscreenCanvas(image.width, image.height)
                .getContext("2d", {{willReadFrequently: true}});
            canvas.drawImage(image, 0, 0);
            return {pixels}.map(([x, y]) => [...canvas.getImageData(x, y, 1, 1).data].slice(0, 3));
        }})()""")
        return dict(zip(points, found))


def wait_until(is_ready, what):
    deadline = time.monotonic() + 30
    while not is_ready():
        assert time.monotonic() < deadline, f"gave up waiting for {what}"
        time.sleep(0.05)


class QuietFiles(http.server.SimpleHTTPRequestHandler):
    def log_message(self, *_):
        pass


def serve_site():
    """Returns the address of the site, and gives the whole script five minutes."""
    signal.signal(signal.SIGALRM, lambda *_: sys.exit("gave up after five minutes"))
    signal.alarm(300)
    files = functools.partial(QuietFiles, directory=os.environ["SITE"])
    server = http.server.ThreadingHTTPServer(("127.0.0.1", 0), files)
    threading.Thread(target=server.serve_forever, daemon=True).start()
    return f"http://127.0.0.1:{server.server_port}/"
