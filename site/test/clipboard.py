#!/usr/bin/env python3
"""Has Chromium refuse to copy, which a page test's browser never does."""
import sys

sys.dont_write_bytecode = True
import harness

REFUSE = """
    navigator.clipboard.writeText = () => Promise.reject(new DOMException("", "NotAllowedError"));
    document.execCommand = () => false;
"""


def a_browser_that_will_not_copy_the_link_says_so(site):
    tab = site.open(first_script=REFUSE)
    tab.run("""document.querySelector('[aria-label="Copy link"]').click()""")
    while "This browser wouldn't copy the link." not in (shown := tab.texts("main")[0]):
        assert "Copied a link" not in shown, "the page says that it copied the link"
    assert tab.read("location.href") == site.address, "the address has changed"


if __name__ == "__main__":
    harness.run(a_browser_that_will_not_copy_the_link_says_so)
