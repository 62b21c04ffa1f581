#!/usr/bin/env python3
"""Looks at the built page and its downloads in Chromium, pixel by pixel.

The page tests read paths, and so miss a style that hides, recolors or turns one, or a file that a
browser won't open. Positions here are in millimeters from the board's top left corner.
"""
import base64
import contextlib
import itertools
import math
import re
import tempfile
import zlib

from chromium import Browser, serve_site
from sketches import box, saved_ink, saved_wood

BOARD, SHEET = (0, 0, 448, 320), (16, 16, 416, 288)
CELLS = [(column, row) for row in range(32) for column in range(48)]
PAPER, WOOD, WHITE = (250, 244, 228), (226, 196, 157), (255, 255, 255)

# Each ink is a pigment, its columns and its rows. Yellow overlaps both of the others.
YELLOW = ((255, 255, 0), range(0, 20), range(0, 6))
CYAN = ((0, 255, 255), range(2, 8), range(3, 32))
MAGENTA = ((255, 0, 255), range(15, 48), range(4, 9))
BLOCKS = [[YELLOW], [CYAN, MAGENTA]]
INKS = [ink for block in BLOCKS for ink in block]


def is_painted(ink, column, row):
    return column in ink[1] and row in ink[2]


def saved_inks():
    names = ["Ink", "Ink", "<b>Soot &\vglue"]
    return [
        saved_ink(name, set(itertools.product(columns, rows)), "#" + bytes(pigment).hex())
        for name, (pigment, columns, rows) in zip(names, INKS, strict=True)
    ]


def color_of(inks, column, row, bare):
    pigments = [ink[0] for ink in inks if is_painted(ink, column, row)]
    # These pigments let through all of a channel's light, or none of it.
    return tuple(map(min, PAPER, *pigments)) if pigments else bare


def expect_colors(seen, wanted):
    # The wood has a grain and the paper has fibers, so a pixel counts as the color it's nearest to.
    palette = set(wanted.values())
    for point, color in wanted.items():
        nearest = min(palette, key=lambda other: math.dist(other, seen[point]))
        assert nearest == color, f"{point} is {seen[point]}, and should be {color}"


def expect_picture(browser, selector, frame, inks):
    wanted = {(36 + 8 * x, 36 + 8 * y): color_of(inks, x, y, PAPER) for x, y in CELLS}
    expect_colors(browser.colors(selector, frame, list(wanted)), wanted)


def expect_guide(browser, selector, inks, bare):
    wanted = {(412 - 8 * x, 36 + 8 * y): color_of(inks, x, y, bare) for x, y in CELLS}
    for x, y in [(436, 296), (420, 308), (136, 308)]:
        wanted[x, y], wanted[448 - x, y] = (0, 0, 0), bare

    # Short lines across each face's lower edge, which have to meet its outline.
    crossings = [
        [(412 - 8 * columns.start, 32 + 8 * rows.stop + step / 8) for step in range(-16, 17)]
        for _, columns, rows in inks
    ]
    seen = browser.colors(selector, BOARD, list(wanted) + sum(crossings, []))
    expect_colors(seen, wanted)
    for line in crossings:
        assert any(max(seen[point]) < 110 for point in line), f"no outline at {line[16]}"


def expect_misprint(browser, slipped, right, down):
    for label, mm in [("Across", right), ("Up or down", down)]:
        slider = browser.find(f"""document.querySelector('[aria-label="{label}"]')""")
        browser.run(f"{slider}.value = {mm}")
        browser.run(f"{slider}.dispatchEvent(new Event('input', {{bubbles: true}}))")

    def color_at(x, y):
        color = PAPER
        for ink in INKS:
            source = (x - right, y - down) if ink in slipped else (x, y)
            if is_painted(ink, *((mm - 32) // 8 for mm in source)):
                color = tuple(map(min, color, ink[0]))
        return color

    # Each point is in a part of its cell that gets the slipped ink of a cell diagonally next to it.
    wanted = {(x, y): color_at(x, y) for x in range(27, 424, 8) for y in range(29, 296, 8)}
    expect_colors(browser.colors(".misprint", SHEET, list(wanted)), wanted)


def check_screen(browser, address, width, scheme):
    media = [{"name": "prefers-color-scheme", "value": scheme}]
    window = {"width": width, "height": 2000, "deviceScaleFactor": 1, "mobile": False}
    browser.call("Emulation.setEmulatedMedia", features=media)
    browser.call("Emulation.setDeviceMetricsOverride", **window)
    browser.visit(address)
    expect_picture(browser, ".easel", SHEET, INKS)
    browser.click("Carve")
    browser.click("Block 2")
    expect_guide(browser, "#guide", BLOCKS[1], WOOD)
    expect_guide(browser, ".blocks li:nth-child(2) svg", BLOCKS[1], WOOD)
    expect_picture(browser, ".proof svg", SHEET, BLOCKS[1])
    browser.click("Print")
    browser.click("After impression 2")
    expect_picture(browser, ".work > .washi svg", SHEET, INKS)
    expect_picture(browser, ".strip svg", SHEET, BLOCKS[0])
    browser.click("Slip")
    browser.click("Block 2")
    expect_misprint(browser, BLOCKS[1], right=6, down=-5)


def check_downloads(browser):
    browser.click("Print")
    picture = browser.download("Download this picture", "impression 2.svg")
    schedule = browser.download("Download the schedule", "schedule.html")
    browser.click("Carve")
    browser.click("Block 2")
    guide = browser.download("Download this guide", "block 2.svg")

    open_at_full_size(browser, guide)
    expect_guide(browser, "svg", BLOCKS[1], WHITE)
    open_at_full_size(browser, picture)
    expect_picture(browser, "svg", BOARD, INKS)

    browser.visit(schedule)
    assert set(page_sizes(save_as_pdf(browser))) == {(420, 297)}, "the schedule fits any paper"
    for count, block in enumerate(BLOCKS, 1):
        step = f"section:nth-of-type({count})"
        expect_guide(browser, f"{step} figure:first-of-type svg", block, WHITE)
        expect_picture(browser, f"{step} figure:last-of-type svg", BOARD, sum(BLOCKS[:count], []))


def open_at_full_size(browser, file):
    browser.visit(file)
    assert not browser.run("!!document.querySelector('parsererror')"), f"{file} isn't valid XML"
    size = browser.box("svg")
    mm = [round(size[side] * 25.4 / 96, 1) for side in ["width", "height"]]
    assert mm == [448, 320], f"{file} measures {mm} mm"
    expect_full_size_pdf(browser)


def save_as_pdf(browser):
    """Does what "Save as PDF" does at 100%, when A3 is the paper that was last chosen."""
    settings = {"scale": 1, "paperWidth": 16.54, "paperHeight": 11.69, "preferCSSPageSize": True}
    return base64.b64decode(browser.call("Page.printToPDF", **settings)["data"])


def page_sizes(pdf):
    pages = re.findall(rb"/MediaBox \[0 0 (\S+) (\S+)\]", pdf)
    return [tuple(round(float(side) * 25.4 / 72) for side in page) for page in pages]


def expect_full_size_pdf(browser):
    pdf = save_as_pdf(browser)

    # A page's first two transforms take the drawing's units to points.
    drawing = zlib.decompress(re.search(rb"stream\n(.*?)\nendstream", pdf, re.S)[1])
    points = math.prod(map(float, re.findall(rb"^(\S+) 0 0 .* cm$", drawing, re.M)[:2]))
    scale = points * 25.4 / 72
    assert math.isclose(scale, 1, rel_tol=0.001), f"it prints at {scale:.0%} of full size"
    assert page_sizes(pdf) == [(448, 320)], f"its pages measure {page_sizes(pdf)} mm"


def check_caption(browser, address, names, title, is_carved=False):
    """Downloads the guide of a block that all these inks share, and looks for their names."""
    inks = [saved_ink(name, box(4 * i, 0, 1, 1)) for i, name in enumerate(names)]
    wood = [saved_wood("L", i, box(4 * i, 0, 1, 2)) for i in range(len(names))]
    browser.visit(address)
    browser.store(inks, title, wood if is_carved else [])
    browser.visit(address)
    browser.click("Carve")
    heading = f"Block 1 of 1{' · Carved L' * is_carved} · Plan {browser.plan_code()}"
    browser.visit(browser.download("Download this guide", "block 1.svg"))

    lines = browser.run("""[...document.querySelectorAll("text")].map(line => {
        const {x, y, width, height} = line.getBBox();
        return [line.textContent, x, y, x + width, y + height];
    })""")
    for name in [*names, heading, title.strip()[:59]]:
        assert any(name in line[0] for line in lines), f"{name} isn't named"
    for text, left, top, right, bottom in lines:
        assert 0 <= left and right <= 448, f"{text!r} is cut off, at {right:.0f} mm"
        is_in_margin = 0 <= top and bottom <= 32 or 288 <= top and bottom <= 304 and right <= 432
        assert is_in_margin, f"{text!r} lies on the picture or the marks"
    for first, later in itertools.combinations(lines, 2):
        is_before = first[4] <= later[2] or first[3] <= later[1]
        assert is_before, f"{first[0]!r} overlaps {later[0]!r}"


def expect_hatch(browser, selector):
    """Goes by brightness alone, across a cell to keep, a spare one and one that's been cleared."""
    lines = [[(left + step / 4, 83) for step in range(6, 27)] for left in (392, 360, 328)]
    seen = browser.colors(selector, BOARD, sum(lines, []))
    grays = [[sum(seen[point]) / 3 for point in line] for line in lines]
    kept, spare, cleared = (max(line) - min(line) for line in grays)
    assert kept < 20 and cleared < 20 and spare > 50, f"contrasts: {kept}, {spare}, {cleared}"


def check_spare_wood(browser, address):
    browser.visit(address)
    ink, wood = saved_ink("Gray", box(0, 0, 4, 12)), saved_wood("A", 0, box(0, 0, 8, 12))
    browser.store([ink], carved=[wood])
    browser.visit(address)
    browser.click("Carve")
    expect_hatch(browser, "#guide")
    guide = browser.download("Download this guide", "block 1.svg")
    browser.click("Print")
    for file in [guide, browser.download("Download the schedule", "schedule.html")]:
        browser.visit(file)
        expect_hatch(browser, "svg")


def main():
    address = serve_site()
    with tempfile.TemporaryDirectory(ignore_cleanup_errors=True) as folder:
        with contextlib.closing(Browser(folder)) as browser:
            browser.open_tab()
            browser.visit(address)
            browser.store(saved_inks())
            check_screen(browser, address, 390, "dark")
            check_screen(browser, address, 1800, "light")
            check_downloads(browser)
            # The last is longer than its field allows, as a name in a file may be.
            for name in ["W" * 22, "藍" * 22, "Dayflower blue, wash ", "Sumi", "M" * 80]:
                check_caption(browser, address, [f"{name}{i}" for i in range(10, 22)], name * 5)
            check_caption(browser, address, ["W" * 24] * 12, "W" * 60)
            check_caption(browser, address, ["W" * 24] * 12, "W" * 60, is_carved=True)
            check_spare_wood(browser, address)


main()
