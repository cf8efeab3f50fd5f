#!/usr/bin/env python3
"""Plays the built page in Chromium, records what reaches the speakers, and checks its pitches."""
import cmath
import functools
import json
import math
import pathlib
import sys

sys.dont_write_bytecode = True
import harness

RATE = 44100
WINDOW = 8192  # Each check listens to this many samples, which is about a fifth of a second.
SILENCE = 0.001
AUDIBLE = 0.01
TOLERANCE = 20  # This is in cents. The vibrato takes 11 of them, and a semitone is 100.
ECHO = 3.5  # After this many seconds a released voice and its echo are gone.
LETTERS = "C C♯ D D♯ E F F♯ G G♯ A A♯ B".split()
NOTES = {f"{LETTERS[number % 12]}{number // 12 - 1}": number for number in range(60, 85)}


def cents_off(hertz, note, multiple=1):
    """Middle C is 261.63 Hz. The page counts from A, so the two share no arithmetic."""
    return abs(1200 * math.log2(hertz / multiple / 261.63) - 100 * (NOTES[note] - 60))


def fourier(samples):
    if len(samples) == 1:
        return samples
    even, odd = fourier(samples[::2]), fourier(samples[1::2])
    turned = [x * cmath.exp(-2j * math.pi * k / len(samples)) for k, x in enumerate(odd)]
    return [a + b for a, b in zip(even, turned)] + [a - b for a, b in zip(even, turned)]


def pitches(channels):
    """Returns the frequency and the amplitude of each peak in the spectrum."""
    taper = [math.sin(math.pi * i / WINDOW) ** 2 * 4 / WINDOW for i in range(WINDOW)]
    left, right = (fourier([x * t for x, t in zip(samples, taper)]) for samples in channels)
    levels = [math.hypot(abs(a), abs(b)) for a, b in zip(left, right)]
    peaks = []
    for k in range(1, WINDOW // 2):
        below, level, above = levels[k - 1 : k + 2]
        if level > SILENCE and below < level >= above:
            between = (below - above) / (below - 2 * level + above) / 2
            peaks.append(((k + between) * RATE / WINDOW, level))
    return peaks


def check_notes(channels, notes):
    if not notes:
        loudest = max(abs(sample) for samples in channels for sample in samples)
        assert loudest < SILENCE, f"it isn't silent, and reaches {loudest:.3f}"
        return
    peaks = [(hertz, level) for hertz, level in pitches(channels) if level > AUDIBLE]
    heard = ", ".join(f"{hertz:.0f} Hz at {level:.3f}" for hertz, level in peaks) or "nothing"
    for note in notes:
        is_heard = any(cents_off(hertz, note) < TOLERANCE for hertz, _ in peaks)
        assert is_heard, f"{note} is missing. It heard {heard}"
    for hertz, _ in peaks:
        belongs = any(cents_off(hertz, note, n) < TOLERANCE for note in notes for n in range(1, 14))
        assert belongs, f"{hertz:.0f} Hz is no harmonic of {notes}. It heard {heard}"


def check_side(channels, side):
    left, right = (sum(sample * sample for sample in samples) for samples in channels)
    near, far = (left, right) if side == "left" else (right, left)
    assert near > 2 * far, f"it doesn't come from the {side}"


class Page:
    """A recording can't be read until it ends, so `expect` only notes what to check then."""

    def __init__(self, site, rhyme, notes, seconds):
        children = [{"name": "", "note": NOTES[note], "look": i} for i, note in enumerate(notes)]
        ring = {"rhyme": rhyme, "children": children}
        ear = pathlib.Path(__file__).with_name("ear.js").read_text()
        self.tab = site.open(ring, first_script=f"{ear}\near.length = {seconds};")
        self.expected = []

    def click(self, *labels):
        for label in labels:
            self.tab.run(f"""
                [...document.querySelectorAll("button")]
                  .find(it => (it.ariaLabel ?? it.textContent.trim()) == {json.dumps(label)})
                  .click();
                ear.settle();
            """)

    def expect(self, notes, after, side=None):
        self.expected.append((self.tab.run(f"ear.record({after})"), notes.split(), side))

    def check(self):
        peak = self.tab.run("ear.finish()")
        assert peak < 1, f"the sound clips, at {peak:.2f}"
        for seconds, notes, side in self.expected:
            channels = self.tab.run(f"ear.samplesBefore({seconds}, {WINDOW})")
            try:
                check_notes(channels, notes)
                if side:
                    check_side(channels, side)
            except AssertionError as problem:
                raise AssertionError(f"at {seconds:.1f} s, {problem}") from None


def each_note_is_in_tune_and_dies_away(site):
    page = Page(site, "la", ["C4", "C4"], seconds=100)
    for note in NOTES:
        page.click(note)
        page.expect(note, after=0.3)
        page.expect("", after=ECHO)
    return page


def each_key_sounds_its_child_from_their_side(site):
    page = Page(site, "Six two peach more go", ["C4", "F♯4", "A4", "D♯5"], seconds=20)
    taps = [("Forward", "C4", None), ("Forward", "F♯4", "right"), ("Skip", "D♯5", "left")]
    for key, note, side in taps + [("Reverse", "A4", None)]:
        page.click(key)
        page.expect(note, after=0.3, side=side)
        page.expect("", after=ECHO)
    return page


def a_syllable_cuts_short_the_one_before(site):
    page = Page(site, "la la la", ["C4", "F♯4"], seconds=1)
    page.click("Forward")
    page.tab.run("ear.record(0.02)")
    page.click("Forward")
    page.expect("F♯4", after=0.3)
    return page


def the_chord_grows_and_holds_until_it_is_released(site):
    page = Page(site, "la la", ["C4", "F♯4", "A4", "D♯5"], seconds=50)
    page.click("Forward", "Forward")
    page.expect("F♯4", after=ECHO)
    page.click("Forward")
    page.expect("F♯4 A4", after=0.3)
    page.click("Forward")
    page.expect("F♯4 D♯5", after=ECHO)
    page.expect("F♯4 D♯5", after=15)
    page.click("Next child", "B4")
    page.expect("B4 D♯5", after=ECHO)
    page.click("Sound", "Forward")
    page.expect("", after=ECHO)
    page.click("Sound")
    page.expect("B4 D♯5", after=ECHO)
    page.click("Start over")
    page.expect("", after=ECHO)
    return page


def taking_back_ends_the_syllable_and_leaves_the_chord(site):
    page = Page(site, "la la", ["C4", "F♯4", "A4", "D♯5"], seconds=10)
    page.click("Forward", "Forward")
    page.expect("F♯4", after=ECHO)
    page.click("Forward", "Take back")
    page.expect("F♯4", after=0.3)
    page.expect("F♯4", after=ECHO)
    return page


def the_largest_chord_has_every_note(site):
    notes = list(NOTES)[6:18]
    page = Page(site, "la la", notes, seconds=10)
    page.click(*["Forward"] * 20)
    # Counting by twos leaves the first child and the ninth, and the ninth is next.
    chord = " ".join(notes[1:8] + notes[9:])
    page.expect(chord, after=ECHO)
    page.click("Forward")
    page.expect(f"{chord} {notes[8]}", after=0.3)
    return page


def end_song(site):
    page = Page(site, "la", ["C4", "F♯4", "A4"], seconds=15)
    page.click("Forward")
    page.expect("C4", after=ECHO)
    page.click("Forward")
    # The page waits twice before it ends the chord. Timers fire in order, so these outlast both.
    page.tab.run("ear.pause(700).then(ear.settle).then(() => ear.pause(2500)).then(ear.settle)")
    return page


def the_last_child_sings_alone_and_then_stops(site):
    page = end_song(site)
    page.expect("A4", after=4)
    page.expect("", after=0.5 + ECHO)
    return page


def starting_over_cuts_the_solo_short(site):
    page = end_song(site)
    page.expect("A4", after=1.5)
    page.click("Start over")
    page.expect("", after=ECHO)
    return page


def a_tap_wakes_sound_that_was_put_to_sleep(site):
    page = Page(site, "la la la", ["C4", "F♯4"], seconds=5)
    page.click("Forward")
    page.expect("", after=ECHO)
    page.tab.run("ear.isAsleep = true")
    page.click("Forward")
    page.expect("F♯4", after=0.3)
    return page


def the_first_key_press_is_heard_in_real_time(site):
    """This has the browser's own AudioContext, which may start only after a real press."""
    meter = pathlib.Path(__file__).with_name("meter.js").read_text()
    tab = site.open(first_script=meter)
    assert tab.run("meter.isSoundBarred()"), "the browser allows sound before any press"
    for kind in ["keyDown", "keyUp"]:
        tab.call("Input.dispatchKeyEvent", type=kind, key="f", text="f")
    assert tab.run(f"meter.waitFor(() => meter.level() > {AUDIBLE})"), "nothing was heard"
    tab.close()


def checked(scene):
    """Has a scene go on to check the recording of the Page that it returns."""
    return functools.wraps(scene)(lambda site: scene(site).check())


if __name__ == "__main__":
    recorded = [
        each_note_is_in_tune_and_dies_away,
        each_key_sounds_its_child_from_their_side,
        a_syllable_cuts_short_the_one_before,
        the_chord_grows_and_holds_until_it_is_released,
        taking_back_ends_the_syllable_and_leaves_the_chord,
        the_largest_chord_has_every_note,
        the_last_child_sings_alone_and_then_stops,
        starting_over_cuts_the_solo_short,
        a_tap_wakes_sound_that_was_put_to_sleep,
    ]
    harness.run(*map(checked, recorded), the_first_key_press_is_heard_in_real_time)
