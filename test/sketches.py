"""Short ways for the scripts to write down a study, as the page saves it.

An area is a set of cells, each a column and a row, counted from 0.
"""
import itertools


def box(left, top, width, height):
    return set(itertools.product(range(left, left + width), range(top, top + height)))


def saved_ink(name, area, pigment="#808080", strength=100):
    return {"name": name, "pigment": pigment, "strength": strength, "rows": rows_of(area)}


def saved_wood(letter, ink, area):
    return {"block": letter, "ink": ink, "rows": rows_of(area)}


def rows_of(area):
    return ["".join(".#"[(x, y) in area] for x in range(48)) for y in range(32)]
