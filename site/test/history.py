#!/usr/bin/env python3
"""Comes back to a page that Chromium has kept alive. A page test's Back loads it afresh."""
import os
import pathlib
import sys

sys.dont_write_bytecode = True
import harness

RING = {"rhyme": "theirs", "children": [{"name": "", "note": 60, "look": i} for i in range(2)]}


def go(tab, script):
    tab.browser.events.clear()
    tab.run(script)
    while not any(event.get("method") == "Page.frameNavigated" for event in tab.browser.events):
        tab.browser.events.append(tab.browser.receive())
    tab.wait_for(".keys")


def the_dialog_closes_while_another_ring_is_visited(site):
    tab = site.open()
    tab.run("window.isKept = true; document.querySelector('.progress + button').click()")
    assert len(tab.texts("dialog")) == 1, "the rhyme's dialog didn't open"
    go(tab, f"void setTimeout(() => location.assign('{site.link_to(RING)}'))")
    go(tab, "void setTimeout(() => history.back())")
    assert not tab.texts("dialog"), "the dialog outlasted a visit to another ring"
    if not tab.run("window.isKept"):
        pathlib.Path(os.environ["SKIP_FILE"]).write_text("This Chromium keeps no page for Back.")


if __name__ == "__main__":
    harness.run(the_dialog_closes_while_another_ring_is_visited)
