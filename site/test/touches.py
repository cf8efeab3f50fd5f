#!/usr/bin/env python3
"""Touches the built page in real time. In a page test no touch is long, and no page glides."""
import sys
import time

sys.dont_write_bytecode = True
import harness


class Phone:
    def __init__(self, site):
        self.tab = site.open()
        screen = {"width": 390, "height": 780, "deviceScaleFactor": 1, "mobile": True}
        self.tab.call("Emulation.setDeviceMetricsOverride", **screen)
        self.tab.call("Emulation.setTouchEmulationEnabled", enabled=True, maxTouchPoints=5)
        while not self.tab.read("innerWidth == 390"):
            pass

    def middle_of(self, key):
        button = f"document.querySelector('.key.{key}')"
        box = self.tab.read(f"{button}.getBoundingClientRect().toJSON()")
        return box["x"] + box["width"] / 2, box["y"] + box["height"] / 2

    def touch(self, kind, *spots, **more):
        points = [{"id": finger, "x": x, "y": y} for finger, (x, y) in enumerate(spots)]
        self.tab.call("Input.dispatchTouchEvent", type=f"touch{kind}", touchPoints=points, **more)

    def expect_sung(self, syllables):
        time.sleep(0.5)  # A click may come well after its touch.
        [progress] = self.tab.texts(".progress")
        assert progress == f"Verse 1 of 6 · {syllables} of 14 sung", progress


def a_long_touch_is_one_tap(site):
    phone = Phone(site)
    phone.touch("Start", phone.middle_of("forward"))
    time.sleep(1.2)
    phone.touch("End")
    phone.expect_sung(1)


def a_swipe_from_the_keys_scrolls_and_taps_nothing(site):
    phone = Phone(site)
    for keys, rest in [(["forward"], 0), (["forward"], 1.2), (["forward", "skip"], 0)]:
        spots, scrolled = [phone.middle_of(key) for key in keys], phone.tab.read("scrollY")
        phone.touch("Start", *spots)
        time.sleep(rest)
        for step in range(1, 7):
            phone.touch("Move", *[(x, y - 10 * step) for x, y in spots])
        time.sleep(0.3)
        phone.touch("End")
        phone.expect_sung(0)
        assert phone.tab.read("scrollY") > scrolled, "the page didn't scroll"


def a_finger_that_stops_a_gliding_page_taps_nothing(site):
    phone = Phone(site)
    # The page has far to glide, and keeps the keys under the finger for all of it.
    phone.tab.run("""
        document.querySelector('main').style.paddingBottom = '50000px';
        document.querySelector('.keys').style = 'position: fixed; inset: 100px 0 auto; z-index: 9';
    """)
    key, began = phone.middle_of("forward"), time.time()
    phone.touch("Start", (200, 700), timestamp=began)
    for step in range(1, 7):
        phone.touch("Move", (200, 700 - 80 * step), timestamp=began + step / 60)
    phone.touch("End", timestamp=began + 0.1)
    phone.tab.run("new Promise(done => addEventListener('scroll', () => scrollY > 600 && done()))")
    phone.touch("Start", key)
    phone.touch("End")
    phone.expect_sung(0)
    phone.touch("Start", key)
    phone.touch("End")
    phone.expect_sung(1)


if __name__ == "__main__":
    harness.run(
        a_long_touch_is_one_tap,
        a_swipe_from_the_keys_scrolls_and_taps_nothing,
        a_finger_that_stops_a_gliding_page_taps_nothing,
    )
