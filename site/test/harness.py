"""Runs a script's scenes on the built page. A scene is a function that's given the Site."""
import json
import os
import signal
import sys
import urllib.parse

import chromium


class Site:
    def __init__(self, browser, address):
        self.browser = browser
        self.address = address
        self.tabs = []

    def link_to(self, ring):
        return f"{self.address}?ring={urllib.parse.quote(json.dumps(ring))}"

    def open(self, ring=None, first_script=""):
        """Returns a new tab, once the page has been drawn in it."""
        tab = chromium.Tab(self.browser, self.link_to(ring) if ring else self.address, first_script)
        self.tabs.append(tab)
        tab.wait_for(".keys")
        return tab

    def close_tabs(self):
        while self.tabs:
            self.tabs.pop().close()


def run(*scenes):
    """Plays the scenes in one browser, so they share what's saved. Exits with 1 if any fails."""
    signal.signal(signal.SIGALRM, lambda *_: sys.exit("The page didn't finish in five minutes."))
    signal.alarm(300)
    has_failed = False
    with chromium.serve(os.environ["SITE"]) as address, chromium.launch() as browser:
        site = Site(browser, address)
        for scene in scenes:
            try:
                scene(site)
            except AssertionError as problem:
                has_failed = True
                print(f"FAILED: {scene.__name__.replace('_', ' ')}: {problem}")
            site.close_tabs()
    sys.exit(1 if has_failed else 0)
