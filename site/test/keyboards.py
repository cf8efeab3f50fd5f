#!/usr/bin/env python3
"""Presses keys on the built page as other keyboards do. A page test can't say where a key is."""
import os
import signal
import sys

sys.dont_write_bytecode = True
import chromium

SETTLE = "new Promise(done => requestAnimationFrame(() => setTimeout(done)))"
ALT, CTRL, META, SHIFT = 1, 2, 4, 8

# Each keyboard has what it types in these places.
PLACES = "QWERTYUIOPASDFGHJKLZXCVBNM"
OTHER_SCRIPTS = {
    "Russian": "йцукенгшщзфывапролдячсмить",
    "Greek": ";ςερτυθιοπασδφγηξκλζχψωβνμ",
    "Hebrew": "/'קראטוןםפשדגכעיחלךזסבהנמצ",
    "Persian": "ضصثقفغعهخحشسیبلاتنمظطزرذدپ",
    "Hindi": "ौैाीूबहगदजोे्िुपरकतॆंमनवलस",
    "Thai": "ๆไำพะัีรนยฟหกดเ้่าสผปแอิืท",
}
LATIN = {
    "US": "qwertyuiopasdfghjklzxcvbnm",
    "Dvorak": "',.pyfgcrlaoeuidhtn;qjkxbm",
    "Turkish F": "fgğıodrnhpuieaütkmljövcçzs",
    "Bépo": "bépoè^vdljauie,ctsràyx.k'q",
    "Dvorak for the right hand": "56q.orsuyb78zaehtdc90x,inw",
}


class Page:
    def __init__(self, browser, site):
        self.tab = chromium.Tab(browser, site, "")
        while not self.texts(".keys"):
            pass

    def texts(self, selector):
        found = f"[...document.querySelectorAll('{selector}')]"
        return self.tab.run(f"{SETTLE}.then(() => {found}.map(it => it.textContent))")

    def press(self, typed, place, **more):
        """`place` is the letter that a US keyboard has there."""
        code = f"Key{place}"
        for kind in ["keyDown", "keyUp"]:
            self.tab.call(
                "Input.dispatchKeyEvent", type=kind, key=typed, text=typed, code=code, **more
            )

    def tap_of(self, typed, place, **more):
        """Returns the letter of the key that this press taps, going by who sings first."""
        self.tab.run("document.querySelector('.transport > :last-child').click()")  # Start over.
        self.press(typed, place, **more)
        singer = "".join(self.texts(".child:has(.singing) .name"))
        return {"Ada": "f", "Bo": "s", "Gia": "r", "": None}[singer]


def russian_keys_sing(page):
    for typed, place, singer in [("а", "F", "Ada"), ("ы", "S", "Cleo"), ("к", "R", "Bo")]:
        page.press(typed, place)
        singing = page.texts(".child:has(.singing) .name")
        assert singing == [singer], f"{typed} should have {singer} sing, and has {singing}"


def a_latin_letter_decides_and_otherwise_its_place(page):
    for name, keys in (OTHER_SCRIPTS | LATIN).items():
        for typed, place in zip(keys, PLACES, strict=True):
            letter = typed if name in LATIN else place.lower()
            expected, tapped = letter if letter in "fsr" else None, page.tap_of(typed, place)
            assert tapped == expected, f"{typed} on {name} taps {tapped}, and not {expected}"


def capitals_modifiers_and_repeats_do_as_on_a_us_keyboard(page):
    presses = [{"modifiers": held} for held in [0, ALT, CTRL, META, SHIFT]] + [{"autoRepeat": True}]
    for more in presses:
        for greek, latin in ["φf", "ΦF"]:
            assert page.tap_of(greek, "F", **more) == page.tap_of(latin, "F", **more), (greek, more)


def typing_in_a_field_taps_nothing(page):
    page.tab.run("document.querySelector('[aria-label=Name]').select()")
    for typed, place in zip("аыкφσρ", "FSRFSR"):
        page.press(typed, place)
    assert page.texts(".child .name")[0] == "аыкφσρ", "the letters didn't reach the field"
    assert not page.texts(".singing"), "somebody sang"


def main():
    signal.signal(signal.SIGALRM, lambda *_: sys.exit("The page didn't finish in five minutes."))
    signal.alarm(300)
    failures = 0
    with chromium.serve(os.environ["SITE"]) as site, chromium.launch() as browser:
        for scene in [
            russian_keys_sing,
            a_latin_letter_decides_and_otherwise_its_place,
            capitals_modifiers_and_repeats_do_as_on_a_us_keyboard,
            typing_in_a_field_taps_nothing,  # This renames Ada, so it comes last.
        ]:
            page = Page(browser, site)
            try:
                scene(page)
            except AssertionError as problem:
                failures += 1
                print(f"FAILED: {scene.__name__.replace('_', ' ')}: {problem}")
            page.tab.close()
    return 1 if failures else 0


if __name__ == "__main__":
    sys.exit(main())
