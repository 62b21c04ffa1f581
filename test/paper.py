#!/usr/bin/env python3
"""Prints the file for A4 in Chromium, then measures its pages and joins them at their crosses.

The page tests read the file's markup, and so miss a page that's shrunk, split or cropped.
"""
import base64
import contextlib
import itertools
import math
import tempfile

from chromium import Browser, serve_site
from pdf import box_of, overlap, read_pages
from sketches import saved_ink, saved_wood

PAPERS = {"A4": (210, 297), "US Letter": (215.9, 279.4)}
QUARTERS = ["Upper left", "Upper right", "Lower left", "Lower right"]
WINDOWS = [(0, 0, 232, 168), (216, 0, 448, 168), (0, 152, 232, 320), (216, 152, 448, 320)]
MARKS = [(432, 280, 440, 312), (408, 304, 432, 312), (120, 304, 152, 312)]
BLACK, CROSS = (0, 0, 0), (0, 80, 200)


def is_near(one, other):
    return math.dist(one, other) < 0.05


def open_study(browser, address, title, areas, carved=()):
    browser.visit(address)
    browser.store([saved_ink("W" * 24, area) for area in areas], title, carved)
    browser.visit(address)


def print_guides(browser, title, block_count, letter="", notes=()):
    """Checks every page on both papers, and returns the blocks of each printing."""
    browser.click("Carve")
    code = browser.plan_code()
    browser.visit(browser.download("Download all guides for A4", "guides for A4.html"))
    assert not browser.run("performance.getEntriesByType('resource').length"), "it loads a file"

    printings = []
    for name, (width, height) in PAPERS.items():
        # The dialog is left as it opens: upright, and with the browser's own headers and footers.
        paper = {"paperWidth": width / 25.4, "paperHeight": height / 25.4}
        settings = paper | {"preferCSSPageSize": True, "displayHeaderFooter": True}
        pages = read_pages(base64.b64decode(browser.call("Page.printToPDF", **settings)["data"]))
        assert len(pages) == 4 * block_count, f"there are {len(pages)} pages on {name}"
        for i, page in enumerate(pages):
            assert math.dist(page.size, (height, width)) < 0.5, f"{page.size} isn't {name}"
            heading = f"Block {i // 4 + 1} of {block_count}{letter} · Plan {code}"
            check_page(page, title, [heading, QUARTERS[i % 4], "Already reversed.", "100 mm", *notes])
        printings.append([join(pages[i : i + 4]) for i in range(0, len(pages), 4)])
    return printings


def check_page(page, title, labels):
    texts = [caption.text for caption in page.captions]
    assert texts[0] == title or texts[1] == "…" and title.startswith(texts[0]), texts
    for label in labels:
        assert any(label in text for text in texts), f"{label!r} isn't in {texts}"

    drawing, line = page.shapes[0].clip, box_of(page.shapes[-1].points)
    assert all(shape.clip == drawing for shape in page.shapes[:-1])
    assert is_near((drawing[2] - drawing[0], drawing[3] - drawing[1]), (232, 168)), drawing
    assert is_near([line[2] - line[0]], [100]), f"the line is {line[2] - line[0]} mm long"

    boxes = [drawing, line] + [caption.box for caption in page.captions]
    for left, top, right, bottom in boxes:
        gaps = [left, top, page.size[0] - right, page.size[1] - bottom]
        assert min(gaps) >= 10, f"something is {min(gaps):.1f} mm from the paper's edge"
    for box in boxes[1:]:
        assert not overlap(box, drawing), "a caption lies on the drawing"
    for one, other in itertools.combinations(page.captions, 2):
        # A caption's box may be a letter too long, and pieces of one sentence do meet.
        left, top, right, bottom = one.box
        assert not overlap((left, top, right - 3.6, bottom), other.box), f"{one} overlaps {other}"


def crosses_on(page):
    strokes = [box_of(shape.points) for shape in page.shapes if shape.color == CROSS]
    seen = [box for box in strokes[::2] if overlap(box, page.shapes[0].clip)]
    return [((left + right) / 2, (top + bottom) / 2) for left, top, right, bottom in seen]


def join(pages):
    """Lays four pages together by their crosses, and returns the fills and cuts that each shows."""

    def seam(page, axis, side):
        line = side(cross[axis] for cross in crosses_on(page))
        return sorted(cross for cross in crosses_on(page) if is_near([cross[axis]], [line]))

    # Where each page's corner lies, from the top left corner of the first page's drawing.
    corners = {0: [-mm for mm in pages[0].shapes[0].clip[:2]]}
    for laid, added, axis in [(0, 1, 0), (0, 2, 1), (2, 3, 0), (1, 3, 1)]:
        pairs = list(zip(seam(pages[laid], axis, max), seam(pages[added], axis, min), strict=True))
        assert len(pairs) >= 2
        for under, over in pairs:
            corner = [corners[laid][i] + under[i] - over[i] for i in range(2)]
            assert is_near(corners.setdefault(added, corner), corner), "the crosses don't all meet"

    def on_guide(box, i):
        moved = [mm + corners[i][side % 2] for side, mm in enumerate(box)]
        assert is_near(moved, list(map(round, moved))), f"{moved} is off the guide's grid"
        return tuple(map(round, moved))

    shown = []
    for i, page in enumerate(pages):
        assert on_guide(page.shapes[0].clip, i) == WINDOWS[i]
        shapes = [shape for shape in page.shapes[:-1] if shape.is_filled or shape.color == BLACK]
        boxes = [(shape.is_filled, on_guide(box_of(shape.points), i)) for shape in shapes]
        fills = [box for is_filled, box in boxes if is_filled]
        cuts = {box for is_filled, box in boxes if not is_filled and overlap(box, WINDOWS[i])}
        shown.append((squares_in(fills, WINDOWS[i]), cuts))
    return shown


def squares_in(boxes, window):
    parts = filter(None, (overlap(box, window) for box in boxes))
    return {(x, y) for l, t, r, b in parts for x in range(l, r, 8) for y in range(t, b, 8)}


def guide_of(cells, spare=()):
    """What each of the four pages should show, for a block that prints these cells."""
    boxes = [(408 - 8 * x, 32 + 8 * y, 416 - 8 * x, 40 + 8 * y) for x, y in cells]
    cuts = set()
    for l, t, r, b in boxes:
        cuts ^= {(l, t, r, t), (l, b, r, b), (l, t, l, b), (r, t, r, b)}
    for l, t in [(408 - 8 * x, 32 + 8 * y) for x, y in spare]:
        cuts |= {(l, t, l + 4, t + 4), (l, t, l + 8, t + 8), (l + 4, t + 4, l + 8, t + 8)}
    return [
        (squares_in(boxes + MARKS, window), {cut for cut in cuts if overlap(cut, window)})
        for window in WINDOWS
    ]


def check_spare_wood(browser, address):
    """The spare cells are in a corner, and in the overlap of all four pages."""
    title, kept, spare = "W" * 60, {(0, 0)}, {(1, 0), (23, 15)}
    open_study(browser, address, title, [kept], [saved_wood("A", 0, kept | spare)])
    for printed in print_guides(browser, title, 1, " · Carved A", ["Cut away all that's hatched."]):
        assert printed == [guide_of(kept, spare)], "the spare wood doesn't join up"


def main():
    checkerboard = {(x, y) for x in range(48) for y in range(32) if (x + y) % 2}
    dots = [{(4 * i, 16)} for i in range(12)]
    # Each is a title, its inks' areas, and the cells that each of its blocks prints.
    studies = [
        ("Corner", [{(0, 0)}], [{(0, 0)}]),
        ("Overlap", [{(23, 15)}], [{(23, 15)}]),
        ("Twelve on one", [{(5, 5)}] * 12, [{(5, 5)}] * 12),
        ("Most cuts", [checkerboard] * 12, [checkerboard] * 12),
        ("W" * 60, dots, [set().union(*dots)]),
    ]
    address = serve_site()
    with tempfile.TemporaryDirectory(ignore_cleanup_errors=True) as folder:
        with contextlib.closing(Browser(folder)) as browser:
            browser.open_tab()
            browser.visit(address)
            on_a4, on_letter = print_guides(browser, "Fuji at dawn", 5)
            assert on_a4 == on_letter
            for title, areas, blocks in studies:
                open_study(browser, address, title, areas)
                for printed in print_guides(browser, title, len(blocks)):
                    assert printed == list(map(guide_of, blocks)), f"{title} doesn't join up"
            check_spare_wood(browser, address)


main()
