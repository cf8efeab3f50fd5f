#!/usr/bin/env python3
"""Sees that the largest ring and the longest rhyme keep up with the fastest tempo."""
import json
import os
import signal
import sys
import urllib.parse

sys.dont_write_bytecode = True
import chromium

BEAT_MS = 60_000 / 480
SETTLE = "new Promise(done => requestAnimationFrame(() => setTimeout(done)))"
RING = {
    "rhyme": "la " * 120,
    "children": [{"name": "", "note": 60 + seat, "look": seat} for seat in range(12)],
    "favorite": 0,
}


def busy_ms(tab):
    """This is the page's own time on the processor, so a busy machine doesn't add to it."""
    metrics = tab.call("Performance.getMetrics")["metrics"]
    return 1000 * next(it["value"] for it in metrics if it["name"] == "TaskDuration")


def click_cost(tab, selector):
    before = busy_ms(tab)
    tab.run(f"document.querySelector('{selector}').click(); {SETTLE}")
    return busy_ms(tab) - before


def main():
    signal.signal(signal.SIGALRM, lambda *_: sys.exit("The page didn't finish in five minutes."))
    signal.alarm(300)
    with chromium.serve(os.environ["SITE"]) as site, chromium.launch() as browser:
        tab = chromium.Tab(browser, f"{site}?ring={urllib.parse.quote(json.dumps(RING))}", "")
        while not tab.run(f"{SETTLE}.then(() => !!document.querySelector('.tricks'))"):
            pass
        tab.call("Performance.enable", timeDomain="threadTicks")
        click_cost(tab, "[role=switch]")
        keys = ["forward", "skip", "forward", "reverse"] * 40
        costs = sorted(click_cost(tab, f".key.{key}") for key in keys)
        progress = tab.run("document.querySelector('.progress').textContent")
        assert progress == "Verse 2 of 11 · 40 of 120 sung", progress
        for key in keys[:79]:
            click_cost(tab, f".key.{key}")
        slowest_back = max(click_cost(tab, ".take-back") for _ in range(119))
        progress = tab.run("document.querySelector('.progress').textContent")
        assert progress == "Verse 2 of 11 · 0 of 120 sung", progress

    # The first tap also starts the synth.
    usual, slowest = costs[len(costs) // 2], costs[-2]
    print(f"A tap takes {usual:.1f} ms, and at most {slowest:.1f}. A beat is {BEAT_MS:.0f}.")
    print(f"Taking one back takes at most {slowest_back:.1f} ms.")
    return 0 if usual < BEAT_MS / 2 and max(slowest, slowest_back) < BEAT_MS else 1


if __name__ == "__main__":
    sys.exit(main())
