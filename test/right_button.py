#!/usr/bin/env python3
"""On Try it, a drag with the right button dots cells, or rubs dots out. A page test can't make one."""
import os
import sys

sys.dont_write_bytecode = True
from chromium import Browser, Tab, serving

# With love is this many cells wide, and a cell is this many of the board's units.
COLUMNS = 10
CELL_SIZE = 20


def drag_along_top_row(tab, button, first, last):
    grid = tab.run("document.querySelector('.surface .bare').getBoundingClientRect().toJSON()")
    side = grid["width"] / COLUMNS
    for kind, column in [("mousePressed", first), ("mouseMoved", last), ("mouseReleased", last)]:
        x, y = grid["x"] + (column + 0.5) * side, grid["y"] + side / 2
        tab.call("Input.dispatchMouseEvent", type=kind, button=button, clickCount=1, x=x, y=y)


def cells_in(tab, selector):
    path = tab.run(f"document.querySelector('.surface {selector}').getAttribute('d')")
    return [tuple(int(it) // CELL_SIZE for it in shape.split()[:2]) for shape in path.split("M")[1:]]


def expect_marks(tab, filled, dotted):
    marks = (cells_in(tab, ".ink"), cells_in(tab, ".dots"))
    assert marks == ([(x, 0) for x in filled], [(x, 0) for x in dotted]), marks


with serving(os.environ["SITE"]) as address, Browser() as browser:
    tab = Tab(browser, address)
    for label in ["Pictures", "Start from With love", "Try it"]:
        tab.click(label)
    tab.wait_until("document.querySelector('.attempt-progress')")

    drag_along_top_row(tab, "right", 0, 3)
    expect_marks(tab, filled=[], dotted=[0, 1, 2, 3])
    drag_along_top_row(tab, "right", 1, 2)
    expect_marks(tab, filled=[], dotted=[0, 3])
    drag_along_top_row(tab, "left", 0, 0)
    expect_marks(tab, filled=[0], dotted=[3])
