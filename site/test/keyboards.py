#!/usr/bin/env python3
"""Presses keys on the built page as other keyboards do. A page test can't say where a key is."""
import sys

sys.dont_write_bytecode = True
import harness

ALT, CTRL, META, SHIFT = 1, 2, 4, 8

# Each keyboard has what it types in these places.
PLACES = "QWERTYUIOPASDFGHJKLZXCVBNM"
OTHER_SCRIPTS = {
    "Russian": "йцукенгшщзфывапролдячсмить",
    "Greek": ";ςερτυθιοπασδφγηξκλζχψωβνμ",
    "Hebrew": "/'קראטוןםפשדגכעיחלךזסבהנמצ",
    "Persian": "ضصثقفغعهخحشسیبلاتنمظطزرذدپ",
    "Hindi": "ौैाीूबहगदजोे्िुपरकतॆंमनवलस",
    "Thai": "ๆไำพะัีรนยฟหกดเ้่าสผปแอิืท",
}
LATIN = {
    "US": "qwertyuiopasdfghjklzxcvbnm",
    "Dvorak": "',.pyfgcrlaoeuidhtn;qjkxbm",
    "Turkish F": "fgğıodrnhpuieaütkmljövcçzs",
    "Bépo": "bépoè^vdljauie,ctsràyx.k'q",
    "Dvorak for the right hand": "56q.orsuyb78zaehtdc90x,inw",
}


class Page:
    def __init__(self, site):
        self.tab = site.open()
        self.texts = self.tab.texts

    def press(self, typed, place, **more):
        """`place` is the letter that a US keyboard has there."""
        code = f"Key{place}"
        for kind in ["keyDown", "keyUp"]:
            self.tab.call(
                "Input.dispatchKeyEvent", type=kind, key=typed, text=typed, code=code, **more
            )

    def tap_of(self, typed, place, **more):
        """Returns the letter of the key that this press works, going by who sings after Ada."""
        self.tab.run("document.querySelector('.transport > :last-child').click()")  # Start over.
        self.press("f", "F")
        self.press(typed, place, **more)
        singer = "".join(self.texts(".child:has(.singing) .name"))
        return {"Bo": "f", "Cleo": "s", "Gia": "r", "": "b", "Ada": None}[singer]


def russian_keys_sing(site):
    page = Page(site)
    for typed, place, singer in [("а", "F", "Ada"), ("ы", "S", "Cleo"), ("к", "R", "Bo")]:
        page.press(typed, place)
        singing = page.texts(".child:has(.singing) .name")
        assert singing == [singer], f"{typed} should have {singer} sing, and has {singing}"


def a_russian_key_takes_back_one_tap(site):
    page = Page(site)
    for _ in range(4):
        page.press("а", "F")
    page.press("и", "B")
    assert page.texts(".progress") == ["Verse 1 of 6 · 3 of 14 sung"], page.texts(".progress")


def the_keys_work_once_take_back_is_disabled_under_the_focus(site):
    page = Page(site)
    page.press("f", "F")
    page.tab.run("document.querySelector('.take-back').focus()")
    page.press("b", "B")
    assert page.texts(".take-back:disabled"), "Take back is still enabled"
    page.press("s", "S")
    assert page.texts(".child:has(.singing) .name") == ["Bo"], "S didn't tap"


def a_latin_letter_decides_and_otherwise_its_place(site):
    page = Page(site)
    for name, keys in (OTHER_SCRIPTS | LATIN).items():
        for typed, place in zip(keys, PLACES, strict=True):
            letter = typed if name in LATIN else place.lower()
            expected, tapped = letter if letter in "fsrb" else None, page.tap_of(typed, place)
            assert tapped == expected, f"{typed} on {name} taps {tapped}, and not {expected}"


def capitals_modifiers_and_repeats_do_as_on_a_us_keyboard(site):
    page = Page(site)
    presses = [{"modifiers": held} for held in [0, ALT, CTRL, META, SHIFT]] + [{"autoRepeat": True}]
    for more in presses:
        for greek, latin, place in ["φfF", "ΦFF", "βbB", "ΒBB"]:
            expected = page.tap_of(latin, place, **more)
            assert page.tap_of(greek, place, **more) == expected, (greek, more)


def typing_in_a_field_taps_nothing(site):
    page = Page(site)
    page.tab.run("document.querySelector('[aria-label=Name]').select()")
    for typed, place in zip("аыкφσρ", "FSRFSR"):
        page.press(typed, place)
    assert page.texts(".child .name")[0] == "аыкφσρ", "the letters didn't reach the field"
    assert not page.texts(".singing"), "somebody sang"


def typing_in_a_field_takes_nothing_back(site):
    page = Page(site)
    page.press("f", "F")
    page.tab.run("document.querySelector('[aria-label=Name]').select()")
    for typed in "иβ":
        page.press(typed, "B")
    assert page.texts(".child:has(.singing) .name") == ["иβ"], "the tap was taken back"


if __name__ == "__main__":
    harness.run(
        russian_keys_sing,
        a_russian_key_takes_back_one_tap,
        the_keys_work_once_take_back_is_disabled_under_the_focus,
        a_latin_letter_decides_and_otherwise_its_place,
        capitals_modifiers_and_repeats_do_as_on_a_us_keyboard,
        typing_in_a_field_taps_nothing,  # These two rename Ada, so they come last.
        typing_in_a_field_takes_nothing_back,
    )
