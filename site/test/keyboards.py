#!/usr/bin/env python3
"""Presses keys on the built page as other keyboards do. A page test can't say where a key is."""
import os
import signal
import sys

sys.dont_write_bytecode = True
import chromium

SETTLE = "new Promise(done => requestAnimationFrame(() => setTimeout(done)))"


class Page:
    def __init__(self, browser, site):
        self.tab = chromium.Tab(browser, site, "")
        while not self.texts(".keys"):
            pass

    def texts(self, selector):
        found = f"[...document.querySelectorAll('{selector}')]"
        return self.tab.run(f"{SETTLE}.then(() => {found}.map(it => it.textContent))")

    def press(self, typed, place, **more):
        """`place` is the letter that a US keyboard has there."""
        for kind in ["keyDown", "keyUp"]:
            self.tab.call(
                "Input.dispatchKeyEvent", type=kind, key=typed, text=typed, code=f"Key{place}", **more
            )


def russian_keys_sing(page):
    for typed, place, singer in [("а", "F", "Ada"), ("ы", "S", "Cleo"), ("к", "R", "Bo")]:
        page.press(typed, place)
        singing = page.texts(".child:has(.singing) .name")
        assert singing == [singer], f"{typed} should have {singer} sing, and has {singing}"


def main():
    signal.signal(signal.SIGALRM, lambda *_: sys.exit("The page didn't finish in five minutes."))
    signal.alarm(300)
    failures = 0
    with chromium.serve(os.environ["SITE"]) as site, chromium.launch() as browser:
        for scene in [russian_keys_sing]:
            page = Page(browser, site)
            try:
                scene(page)
            except AssertionError as problem:
                failures += 1
                print(f"FAILED: {scene.__name__.replace('_', ' ')}: {problem}")
            page.tab.close()
    return 1 if failures else 0


if __name__ == "__main__":
    sys.exit(main())
