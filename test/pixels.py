#!/usr/bin/env python3
"""Looks at the built page and its downloads in Chromium, pixel by pixel.

The page tests read paths, and so miss a style that hides, recolors or turns one, or a file that a
browser won't open. Positions here are in millimeters from the board's top left corner.
"""
import base64
import contextlib
import functools
import http.server
import json
import math
import os
import pathlib
import shutil
import signal
import subprocess
import sys
import tempfile
import threading
import time

BOARD, SHEET = (0, 0, 448, 320), (16, 16, 416, 288)
PIXELS_PER_MM = 4
CELLS = [(column, row) for row in range(32) for column in range(48)]
PAPER, WOOD, WHITE = (250, 244, 228), (226, 196, 157), (255, 255, 255)

# Each ink is a pigment, its columns and its rows. Yellow overlaps both of the others.
YELLOW = ((255, 255, 0), range(0, 20), range(0, 6))
CYAN = ((0, 255, 255), range(2, 8), range(3, 32))
MAGENTA = ((255, 0, 255), range(15, 48), range(4, 9))
BLOCKS = [[YELLOW], [CYAN, MAGENTA]]
INKS = [ink for block in BLOCKS for ink in block]


def is_painted(ink, column, row):
    return column in ink[1] and row in ink[2]


def study():
    inks = [
        {
            "name": "Ink",
            "pigment": "#" + bytes(ink[0]).hex(),
            "strength": 100,
            "rows": ["".join(".#"[is_painted(ink, x, y)] for x in range(48)) for y in range(32)],
        }
        for ink in INKS
    ]
    inks[-1]["name"] = "<b>Soot &\vglue"
    return json.dumps({"title": "Trial", "distance": 3, "order": "lightest_first", "inks": inks})


class Browser:
    """One tab of Chromium, driven through the DevTools protocol."""

    def __init__(self, folder):
        names = [os.environ.get("CHROME"), os.environ.get("CHROME_PATH"), "chromium"]
        names += ["chromium-browser", "google-chrome", "chrome-headless-shell"]
        program = next((name for name in names if name and shutil.which(name)), None)
        assert program, "Chromium wasn't found. Put it on PATH, or set CHROME_PATH."
        flags = ["--headless", "--remote-debugging-pipe", f"--user-data-dir={folder}/profile"]
        flags += ["--hide-scrollbars", "--disable-background-networking"]
        if os.environ.get("STET_NO_BROWSER_SANDBOX") == "1":  # As for the page tests.
            flags.append("--no-sandbox")

        # Chromium listens on descriptor 3, and answers on 4.
        self.process = subprocess.Popen(
            ["sh", "-c", 'exec "$@" 3<&0 4>&1 >/dev/null 2>&1', "sh", program, *flags],
            stdin=subprocess.PIPE,
            stdout=subprocess.PIPE,
        )
        self.folder, self.session, self.last_id, self.unread = pathlib.Path(folder), {}, 0, b""

    def open_tab(self):
        self.call("Browser.setDownloadBehavior", behavior="allow", downloadPath=str(self.folder))
        tab = self.call("Target.createTarget", url="about:blank")
        self.session = self.call("Target.attachToTarget", flatten=True, **tab)

    def close(self):
        self.process.stdin.close()
        try:
            self.process.wait(10)
        except subprocess.TimeoutExpired:
            self.process.kill()

    def call(self, method, **params):
        self.last_id += 1
        request = {"id": self.last_id, "method": method, "params": params, **self.session}
        self.process.stdin.write(json.dumps(request).encode() + b"\0")
        self.process.stdin.flush()
        while True:
            while b"\0" not in self.unread:
                more = self.process.stdout.read1()
                assert more, "Chromium has stopped."
                self.unread += more
            message, self.unread = self.unread.split(b"\0", 1)
            reply = json.loads(message)
            if reply.get("id") == self.last_id:
                assert "result" in reply, reply
                return reply["result"]

    def run(self, script):
        reply = self.call(
            "Runtime.evaluate", expression=script, awaitPromise=True, returnByValue=True
        )
        assert "exceptionDetails" not in reply, reply
        return reply["result"].get("value")

    def visit(self, address):
        self.call("Page.navigate", url=address)
        is_loaded = f"location.href == {address!r} && document.readyState == 'complete'"
        wait_until(lambda: self.run(is_loaded), address)

    def find(self, element):
        wait_until(lambda: self.run(f"!!{element}"), element)
        return element

    def click(self, label):
        is_named = f"button => (button.ariaLabel ?? button.textContent) == {label!r}"
        button = self.find(f"[...document.querySelectorAll('button')].find({is_named})")
        self.run(f"{button}.click()")

    def download(self, button, name):
        self.click(button)
        file = self.folder / f"Trial - {name}"
        wait_until(lambda: file.exists() and file.stat().st_size > 0, name)
        return file.as_uri()

    def box(self, selector):
        element = self.find(f"document.querySelector({selector!r})")
        return self.run(f"""(async () => {{
            await new Promise(requestAnimationFrame);
            await Promise.allSettled(document.getAnimations().map(playing => playing.finished));
            const {{x, y, width, height}} = {element}.getBoundingClientRect();
            return {{x: x + scrollX, y: y + scrollY, width, height}};
        }})()""")

    def colors(self, selector, frame, points):
        """The color at each point of a drawing, which shows the part of the board in `frame`."""
        left, top, width, height = frame
        box = self.box(selector)
        assert math.isclose(box["width"] / box["height"], width / height, rel_tol=0.01), box

        # A screenshot is cut at whole pixels, so take a little more than the drawing.
        scale = math.ceil(width * PIXELS_PER_MM / box["width"])
        clip = {side: int(box[side]) for side in ["x", "y"]}
        clip |= {side: int(box[side]) + 2 for side in ["width", "height"]}
        shot = self.call("Page.captureScreenshot", clip=clip | {"scale": scale})["data"]
        pixels = [
            [
                int((box["x"] % 1 + (x - left) / width * box["width"]) * scale),
                int((box["y"] % 1 + (y - top) / height * box["height"]) * scale),
            ]
            for x, y in points
        ]
        found = self.run(f"""(async () => {{
            const bytes = Uint8Array.from(atob({shot!r}), letter => letter.charCodeAt(0));
            const image = await createImageBitmap(new Blob([bytes]));
            const canvas = new OffscreenCanvas(image.width, image.height)
                .getContext("2d", {{willReadFrequently: true}});
            canvas.drawImage(image, 0, 0);
            return {pixels}.map(([x, y]) => [...canvas.getImageData(x, y, 1, 1).data].slice(0, 3));
        }})()""")
        return dict(zip(points, found))


def wait_until(is_ready, what):
    deadline = time.monotonic() + 30
    while not is_ready():
        assert time.monotonic() < deadline, f"gave up waiting for {what}"
        time.sleep(0.05)


def color_of(inks, column, row, bare):
    pigments = [ink[0] for ink in inks if is_painted(ink, column, row)]
    # These pigments let through all of a channel's light, or none of it.
    return tuple(map(min, PAPER, *pigments)) if pigments else bare


def expect_colors(seen, wanted):
    # The wood has a grain and the paper has fibers, so a pixel counts as the color it's nearest to.
    palette = set(wanted.values())
    for point, color in wanted.items():
        nearest = min(palette, key=lambda other: math.dist(other, seen[point]))
        assert nearest == color, f"{point} is {seen[point]}, and should be {color}"


def expect_picture(browser, selector, frame, inks):
    wanted = {(36 + 8 * x, 36 + 8 * y): color_of(inks, x, y, PAPER) for x, y in CELLS}
    expect_colors(browser.colors(selector, frame, list(wanted)), wanted)


def expect_guide(browser, selector, inks, bare):
    wanted = {(412 - 8 * x, 36 + 8 * y): color_of(inks, x, y, bare) for x, y in CELLS}
    for x, y in [(436, 296), (420, 308), (136, 308)]:
        wanted[x, y], wanted[448 - x, y] = (0, 0, 0), bare

    # Short lines across each face's lower edge, which have to meet its outline.
    crossings = [
        [(412 - 8 * columns.start, 32 + 8 * rows.stop + step / 8) for step in range(-16, 17)]
        for _, columns, rows in inks
    ]
    seen = browser.colors(selector, BOARD, list(wanted) + sum(crossings, []))
    expect_colors(seen, wanted)
    for line in crossings:
        assert any(max(seen[point]) < 110 for point in line), f"no outline at {line[16]}"


def check_screen(browser, address, width, scheme):
    media = [{"name": "prefers-color-scheme", "value": scheme}]
    window = {"width": width, "height": 2000, "deviceScaleFactor": 1, "mobile": False}
    browser.call("Emulation.setEmulatedMedia", features=media)
    browser.call("Emulation.setDeviceMetricsOverride", **window)
    browser.visit(address)
    expect_picture(browser, ".easel", SHEET, INKS)
    browser.click("Carve")
    browser.click("Block 2")
    expect_guide(browser, "#guide", BLOCKS[1], WOOD)
    expect_guide(browser, ".blocks li:nth-child(2) svg", BLOCKS[1], WOOD)
    expect_picture(browser, ".proof svg", SHEET, BLOCKS[1])
    browser.click("Print")
    browser.click("After impression 2")
    expect_picture(browser, ".work > .washi svg", SHEET, INKS)
    expect_picture(browser, ".strip svg", SHEET, BLOCKS[0])


def check_downloads(browser):
    browser.click("Print")
    picture = browser.download("Download this picture", "impression 2.svg")
    schedule = browser.download("Download the schedule", "schedule.html")
    browser.click("Carve")
    browser.click("Block 2")
    guide = browser.download("Download this guide", "block 2.svg")

    open_at_full_size(browser, guide)
    expect_guide(browser, "svg", BLOCKS[1], WHITE)
    open_at_full_size(browser, picture)
    expect_picture(browser, "svg", BOARD, INKS)

    browser.visit(schedule)
    for count, block in enumerate(BLOCKS, 1):
        step = f"section:nth-of-type({count})"
        expect_guide(browser, f"{step} figure:first-of-type svg", block, WHITE)
        expect_picture(browser, f"{step} figure:last-of-type svg", BOARD, sum(BLOCKS[:count], []))


def open_at_full_size(browser, file):
    browser.visit(file)
    assert not browser.run("!!document.querySelector('parsererror')"), f"{file} isn't valid XML"
    box = browser.box("svg")
    mm = [round(box[side] * 25.4 / 96, 1) for side in ["width", "height"]]
    assert mm == [448, 320], f"{file} measures {mm} mm"


class QuietFiles(http.server.SimpleHTTPRequestHandler):
    def log_message(self, *_):
        pass


def main():
    signal.signal(signal.SIGALRM, lambda *_: sys.exit("gave up after five minutes"))
    signal.alarm(300)
    files = functools.partial(QuietFiles, directory=os.environ["SITE"])
    server = http.server.ThreadingHTTPServer(("127.0.0.1", 0), files)
    threading.Thread(target=server.serve_forever, daemon=True).start()
    address = f"http://127.0.0.1:{server.server_port}/"

    with tempfile.TemporaryDirectory(ignore_cleanup_errors=True) as folder:
        with contextlib.closing(Browser(folder)) as browser:
            browser.open_tab()
            browser.visit(address)
            browser.run(f"localStorage.setItem('woodblock-study', {json.dumps(study())})")
            check_screen(browser, address, 390, "dark")
            check_screen(browser, address, 1800, "light")
            check_downloads(browser)


main()
