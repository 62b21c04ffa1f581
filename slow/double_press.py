#!/usr/bin/env python3
"""Presses every control of the built page twice, by mouse and by finger.

Wherever the first press takes its control from under the pointer, the second must change nothing.
It takes a few minutes, so it's run by hand: `stet build && SITE=site/tmp/site slow/double_press.py`.
"""
import contextlib
import itertools
import multiprocessing
import pathlib
import signal
import sys
import tempfile
import time

sys.path.insert(0, str(pathlib.Path(__file__).parent.parent / "test"))
from chromium import Browser, serve_site
from sketches import box, saved_ink, saved_wood

DEVICES = [(1280, 800, False), (500, 700, False), (360, 640, True), (820, 1180, True)]

# The buttons that lead to each screen, and the part of it whose controls are pressed.
SCREENS = [
    ([], "body"),
    (["Paint with Ink 6"], ".fields"),
    (["Paint with Ink 5"], "[aria-label=Inks]"),
    (["Add ink"], "[role=menu]"),
    (["Merge into…"], "[role=menu]"),
    (["Paint with Ink 6", "Remove this ink"], "[popover]"),
    (["Carve"], "main"),
    (["Carve", "Block 2 · Carved A"], "main"),
    (["Print"], "main"),
    (["Slip"], "main"),
    (["Studies"], "dialog"),
]

# Of a long list of buttons, the first and the last will do. A field that opens a window of the
# browser's own is left out.
CONTROLS = """[...document.querySelectorAll(%r)].flatMap(part => [...part.querySelectorAll(
    "button:enabled, input:not([type=color], [type=file]), svg.easel")])
    .filter(control => control.checkVisibility() && !control.textContent.includes("Open a file"))
    .filter(control => !control.matches(
        ":is(.bars, .inks, .strip, [role=menu]) > :not(:first-child, :last-child)"))"""

WORDS = "(control.ariaLabel ?? (control.textContent || control.id || control.type))"

STATE = """[
    Object.entries(localStorage).filter(([key]) => key.includes("woodblock")).sort(),
    [...document.querySelectorAll("button, input, dialog, [role=menu]")].map(control => [
        control.textContent, control.value, control.checked, control.ariaPressed,
        control.ariaSelected, control.matches("input:focus"),
    ]),
]"""


def open_study(browser, address):
    """Seven inks. The sixth has a carved block to itself, with spare wood."""
    browser.visit(address + "seal.svg")
    browser.call("Storage.clearDataForOrigin", origin=address[:-1], storageTypes="all")
    inks = [saved_ink(f"Ink {i + 1}", box(i * 6, 4, 5, 9), "#e08060", 20 + i * 10) for i in range(7)]
    browser.store(inks, carved=[saved_wood("A", 5, box(30, 4, 5, 12))])
    browser.visit(address)


def press(browser, x, y, by_finger, count):
    if by_finger:
        browser.call("Input.dispatchTouchEvent", type="touchStart", touchPoints=[{"x": x, "y": y}])
        browser.call("Input.dispatchTouchEvent", type="touchEnd", touchPoints=[])
    else:
        browser.press_mouse(x, y, count=count)


def press_twice(browser, control, edge, by_finger):
    """Returns the control's name if the second press changed anything."""
    # Low on a control at the window's foot, or high on one that's scrolled as far up as it goes.
    x, y, name = browser.run(f"""(async () => {{
        const control = window.pressed = {control};
        await new Promise(requestAnimationFrame);
        for (const playing of document.getAnimations()) playing.finish();
        control.scrollIntoView({{block: {edge!r}}});
        await new Promise(requestAnimationFrame);
        const {{x, y, width, height}} = control.getBoundingClientRect();
        return [x + width * 0.7, y + height * {0.85 if edge == "end" else 0.15}, {WORDS}];
    }})()""")
    press(browser, x, y, by_finger, 1)
    lifted = time.monotonic()
    time.sleep(0.2)
    is_there, before = browser.run(f"""(control => [
        control.contains(document.elementFromPoint({x}, {y})) && {WORDS} == {name!r}, {STATE},
    ])(pressed)""")
    if is_there:
        return None
    press(browser, x, y, by_finger, 2)
    if time.monotonic() - lifted > 0.45:
        raise TimeoutError
    time.sleep(0.1)
    return name if browser.run(STATE) != before else None


def check(device):
    width, height, by_finger = device
    address, faults = serve_site(), []
    signal.alarm(1200)
    with tempfile.TemporaryDirectory(ignore_cleanup_errors=True) as folder:
        with contextlib.closing(Browser(folder)) as browser:
            browser.open_tab()
            size = {"width": width, "height": height, "deviceScaleFactor": 1}
            browser.call("Emulation.setDeviceMetricsOverride", mobile=by_finger, **size)
            browser.call("Emulation.setTouchEmulationEnabled", enabled=by_finger)
            for path, part in SCREENS:

                def go_there():
                    open_study(browser, address)
                    for label in path:
                        browser.click(label)
                    browser.find(f"{CONTROLS % part}[0]")

                go_there()
                count = browser.run(f"{CONTROLS % part}.length")
                for i, edge in itertools.product(range(count), ["end", "start"]):
                    while True:
                        # On a busy machine, the two presses may be too far apart to count.
                        with contextlib.suppress(TimeoutError):
                            go_there()
                            name = press_twice(browser, f"{CONTROLS % part}[{i}]", edge, by_finger)
                            break
                    if name:
                        faults.append(f"{width} × {height}, after {path}: {name!r} at the {edge}")
    return faults


if __name__ == "__main__":
    with multiprocessing.Pool(len(DEVICES)) as pool:
        faults = sum(pool.map(check, DEVICES), [])
    sys.exit("\n".join(["A second press changed something:", *faults]) if faults else 0)
