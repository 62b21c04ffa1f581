"""Reads what Chromium prints, in millimeters from each page's top left corner.

It knows only what the file for A4 needs, and refuses the rest, which could move or hide a shape.
"""
import collections
import re
import zlib

Page = collections.namedtuple("Page", "size shapes captions")
# A shape is one rectangle or line of a path. A box is a left, a top, a right and a bottom.
Shape = collections.namedtuple("Shape", "is_filled color points clip")
Caption = collections.namedtuple("Caption", "text box")

MM_PER_POINT = 25.4 / 72


def box_of(points):
    xs, ys = zip(*points)
    return min(xs), min(ys), max(xs), max(ys)


def overlap(one, other):
    """The box that two have in common, or None."""
    left, top = map(max, one[:2], other[:2])
    right, bottom = map(min, one[2:], other[2:])
    return (left, top, right, bottom) if left <= right and top <= bottom else None


def read_pages(pdf):
    objects = dict(re.findall(rb"\n(\d+) 0 obj\n(.*?)\nendobj", pdf, re.S))

    def stream(name, owner):
        found = objects[re.search(rb"/%s (\d+)" % name, owner)[1]]
        return zlib.decompress(found.split(b"stream\n", 1)[1]).decode()

    pages = []
    for page in objects.values():
        if page.startswith(b"<</Type /Page\n"):
            points = re.search(rb"/MediaBox \[0 0 (\S+) (\S+)\]", page).groups()
            fonts = {
                f"/F{number.decode()}": letters_of(stream(b"ToUnicode", objects[number]))
                for number in re.findall(rb"/F\d+ (\d+) 0 R", page)
            }
            size = [float(side) * MM_PER_POINT for side in points]
            pages.append(read_page(size, stream(b"Contents", page), fonts))
    return pages


def letters_of(font):
    letters = {}
    for line in re.findall(r"^<.*>$", font.split("endcodespacerange")[1], re.M):
        *glyphs, letter = [int(number, 16) for number in re.findall(r"\w+", line)]
        for glyph in range(glyphs[0], glyphs[-1] + 1):
            letters[glyph] = chr(letter + glyph - glyphs[0])
    return letters


def read_page(size, contents, fonts):
    page, saved, path = Page(size, [], []), [], []
    # Nothing is rotated, so a transform is a scale and a shift along each axis.
    state = {"x": (MM_PER_POINT, 0), "y": (-MM_PER_POINT, size[1]), "clip": (0, 0, *size)}

    def place(x, y):
        return state["x"][0] * x + state["x"][1], state["y"][0] * y + state["y"][1]

    for words, operator in re.findall(r"(.*?) ?(?<![\w/<.])([a-zA-Z]+\*?)(?: |$)", contents, re.M):
        numbers = [float(word) for word in words.split() if word[-1].isdigit() and word[0] != "/"]
        match operator, numbers:
            case "q", _:
                saved.append(dict(state))
            case "Q", _:
                state = saved.pop()
            case "cm", [across, 0, 0, down, x, y]:
                x, y = place(x, y)
                state |= {"x": (state["x"][0] * across, x), "y": (state["y"][0] * down, y)}
            case "rg" | "RG", color:
                state[operator] = tuple(round(light * 255) for light in color)
            case "m", [x, y]:
                path.append([place(x, y)])
            case "l", [x, y]:
                path[-1].append(place(x, y))
            case "re", [x, y, width, height]:
                path.append([place(x, y), place(x + width, y + height)])
            case "W" | "W*", _:
                state["clip"] = overlap(state["clip"], box_of(path.pop()))
            case "f" | "S", _:
                color = state["rg" if operator == "f" else "RG"]
                for points in path:
                    page.shapes.append(Shape(operator == "f", color, points, state["clip"]))
                path = []
            case "BT", _:
                text, corners = "", []
            case "Tf", [em]:
                letters = fonts[words.split()[0]]
            case "Tm", [1, 0, 0, -1, x, y]:
                pen = x, y
            case "Td", [step, 0]:
                pen = pen[0] + step, pen[1]
            case "Tj", _:
                glyphs = re.findall(r"\w{4}", words)
                text += "".join(letters[int(glyph, 16)] for glyph in glyphs)
                # No letter here is wider than its size.
                corners.append(place(pen[0], pen[1] - em))
                corners.append(place(pen[0] + em * len(glyphs), pen[1] + em / 4))
            case "ET", _:
                page.captions.append(Caption(text, box_of(corners)))
            case _:
                assert operator in ["h", "n", "gs", "BDC", "EMC"], f"can't read {words} {operator}"
    return page
