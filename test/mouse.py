#!/usr/bin/env python3
"""Does with the mouse what a page test can't: a middle click, and a slow double click."""
import contextlib
import tempfile
import time

from chromium import Browser, serve_site, wait_until


def point_in(browser, selector, across, down):
    box = browser.box(selector)
    return box["x"] + box["width"] * across, box["y"] + box["height"] * down


def count(browser, selector):
    return browser.run(f"""(async () => {{
        await new Promise(requestAnimationFrame);
        return document.querySelectorAll({selector!r}).length;
    }})()""")


def check_slow_double_click(browser):
    """The second half comes after the spot is uncovered, as a system's settings may allow."""
    for click_count, inks_left in [(1, 9), (2, 9), (1, 8)]:
        spot = point_in(browser, "[aria-label='Remove this ink']", 0.5, 0.5)
        browser.press_mouse(*spot, count=click_count)
        time.sleep(0.6)
        wait_until(lambda: not count(browser, ".shield"), "the spot to be uncovered")
        assert count(browser, ".inks button") == inks_left, f"there should be {inks_left} inks"


def check_buttons(browser):
    """Each is pressed on column 10 of row 10, which is 92 mm from the sheet's top and left."""
    browser.click("Studies")
    browser.click("Blank sheet")
    spot = point_in(browser, ".easel", 92 / 416, 92 / 288)
    browser.call("Input.dispatchMouseEvent", type="mouseMoved", x=spot[0], y=spot[1])
    for button, patches in [("middle", 0), ("right", 0), ("left", 1)]:
        browser.press_mouse(*spot, button=button)
        assert count(browser, ".easel .patch") == patches, f"after the {button} button"
    assert "Column 10, row 10: Vermilion" in browser.run("document.body.innerText")


def main():
    address = serve_site()
    with tempfile.TemporaryDirectory(ignore_cleanup_errors=True) as folder:
        with contextlib.closing(Browser(folder)) as browser:
            browser.open_tab()
            window = {"width": 1280, "height": 1200, "deviceScaleFactor": 1, "mobile": False}
            browser.call("Emulation.setDeviceMetricsOverride", **window)
            browser.visit(address)
            check_slow_double_click(browser)
            check_buttons(browser)


main()
