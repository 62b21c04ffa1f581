#!/usr/bin/env python3
"""Kills Chromium soon after some work, and looks for that work when it's started again.

A page test can only close a tab, which gives the browser time to write everything to disk.
"""
import contextlib
import tempfile
import time

from chromium import Browser, serve_site, wait_until


@contextlib.contextmanager
def open_page(folder, address):
    with contextlib.closing(Browser(folder)) as browser:
        browser.open_tab()
        browser.visit(address)
        yield browser


def expect_text(browser, text):
    wait_until(lambda: text in browser.run("document.body.innerText"), repr(text))


def main():
    address = serve_site()
    with tempfile.TemporaryDirectory(ignore_cleanup_errors=True) as folder:
        with open_page(folder, address) as browser:
            browser.click("Remove this ink")
            browser.click("Studies")
            browser.click("Carp and lotus")
            browser.click("Remove this ink")
            expect_text(browser, "What Shadow indigo can share")

            # Chromium holds what's put in localStorage for 5 to 60 seconds before it writes it.
            time.sleep(3)
            browser.kill()

        with open_page(folder, address) as browser:
            expect_text(browser, "What Shadow indigo can share")
            browser.click("Studies")
            expect_text(browser, "Replaced earlier")


main()
