#!/usr/bin/env python3
"""Sees that the largest ring and the longest rhyme keep up with the fastest tempo."""
import sys

sys.dont_write_bytecode = True
import chromium
import harness

BEAT_MS = 60_000 / 480
RING = {
    "rhyme": "la " * 120,
    "children": [{"name": "", "note": 60 + seat, "look": seat} for seat in range(12)],
    "favorite": 0,
}


def busy_ms(tab):
    """This is the page's own time on the processor, so a busy machine doesn't add to it."""
    metrics = tab.call("Performance.getMetrics")["metrics"]
    return 1000 * next(it["value"] for it in metrics if it["name"] == "TaskDuration")


def click_cost(tab, selector):
    before = busy_ms(tab)
    tab.run(f"document.querySelector('{selector}').click(); {chromium.SETTLE}")
    return busy_ms(tab) - before


def taps_and_taking_them_back_fit_in_a_beat(site):
    tab = site.open(RING)
    tab.wait_for(".tricks")
    tab.call("Performance.enable", timeDomain="threadTicks")
    click_cost(tab, "[role=switch]")
    keys = ["forward", "skip", "forward", "reverse"] * 40
    costs = sorted(click_cost(tab, f".key.{key}") for key in keys)
    assert tab.texts(".progress") == ["Verse 2 of 11 · 40 of 120 sung"], tab.texts(".progress")
    for key in keys[:79]:
        click_cost(tab, f".key.{key}")
    slowest_back = max(click_cost(tab, ".take-back") for _ in range(119))
    assert tab.texts(".progress") == ["Verse 2 of 11 · 0 of 120 sung"], tab.texts(".progress")

    # The first tap also starts the synth.
    usual, slowest = costs[len(costs) // 2], costs[-2]
    print(f"A tap takes {usual:.1f} ms, and at most {slowest:.1f}. A beat is {BEAT_MS:.0f}.")
    print(f"Taking one back takes at most {slowest_back:.1f} ms.")
    assert usual < BEAT_MS / 2 and max(slowest, slowest_back) < BEAT_MS, "they're too slow"


if __name__ == "__main__":
    harness.run(taps_and_taking_them_back_fit_in_a_beat)
