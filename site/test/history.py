#!/usr/bin/env python3
"""Comes back to a page that Chromium has kept alive. A page test's Back loads it afresh."""
import json
import os
import pathlib
import signal
import sys
import urllib.parse

sys.dont_write_bytecode = True
import chromium

SETTLE = "new Promise(done => requestAnimationFrame(() => setTimeout(done)))"
RING = {"rhyme": "theirs", "children": [{"name": "", "note": 60, "look": i} for i in range(2)]}


def count(tab, selector):
    return tab.run(f"{SETTLE}.then(() => document.querySelectorAll('{selector}').length)")


def go(tab, script):
    tab.browser.events.clear()
    tab.run(script)
    while not any(event.get("method") == "Page.frameNavigated" for event in tab.browser.events):
        tab.browser.events.append(tab.browser.receive())
    while not count(tab, ".keys"):
        pass


def main():
    signal.signal(signal.SIGALRM, lambda *_: sys.exit("The page didn't finish in five minutes."))
    signal.alarm(300)
    with chromium.serve(os.environ["SITE"]) as site, chromium.launch() as browser:
        tab = chromium.Tab(browser, site, "")
        while not count(tab, ".keys"):
            pass
        tab.run("window.isKept = true; document.querySelector('.progress + button').click()")
        assert count(tab, "dialog") == 1, "the rhyme's dialog didn't open"
        link = f"{site}?ring={urllib.parse.quote(json.dumps(RING))}"
        go(tab, f"void setTimeout(() => location.assign('{link}'))")
        go(tab, "void setTimeout(() => history.back())")
        assert count(tab, "dialog") == 0, "the dialog outlasted a visit to another ring"
        if not tab.run("window.isKept"):
            pathlib.Path(os.environ["SKIP_FILE"]).write_text("This Chromium keeps no page for Back.")


if __name__ == "__main__":
    main()
