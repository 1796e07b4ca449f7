"""Ways to have a tab start opening a ball, and to check that no work was lost meanwhile."""
import functools
import time

from .chromium import Tab, eventually, expect

# Each was shared after a hint on face 1.
TRICKY_677 = "/?level=tricky&ball=677&p=" + "0" * 72 + "L" + "0" * 29 + "8f38bdb4"
GENTLE_1 = "/?level=gentle&ball=1&p=" + "0" * 72 + "S" + "0" * 29 + "42341a8b"


def loading(browser, address):
    tab = Tab(browser)
    return tab, functools.partial(tab.start_loading, address)


def clicking(browser, address, label):
    tab = browser.open(address)
    return tab, functools.partial(tab.start_click, tab.place_of(label))


def settle(tab):
    """Gives a save that shouldn't happen the time to."""
    tab.wait_for_page()
    time.sleep(0.3)


def expect_kept(tab, letters_by_face):
    def letters():
        return {face: tab.letters_on(face) for face in letters_by_face}

    eventually(letters, letters_by_face)
    tab.reload()
    expect(letters(), letters_by_face)
