#!/usr/bin/env python3
"""One tab plays while another is busy opening a ball."""
import functools
import time

from chromium import Tab, eventually, expect, run_cases

# Each was shared after a hint on face 1.
TRICKY_677 = "/?level=tricky&ball=677&p=" + "0" * 72 + "L" + "0" * 29 + "8f38bdb4"
GENTLE_1 = "/?level=gentle&ball=1&p=" + "0" * 72 + "S" + "0" * 29 + "42341a8b"


def loading(browser, address):
    tab = Tab(browser)
    return tab, functools.partial(tab.start_loading, address)


def clicking(browser, address, label):
    tab = browser.open(address)
    return tab, functools.partial(tab.start_click, tab.place_of(label))


def settle(tab):
    """Gives a save that shouldn't happen the time to."""
    tab.wait_for_page()
    time.sleep(0.3)


def expect_kept(tab, letters_by_face):
    def letters():
        return {face: tab.letters_on(face) for face in letters_by_face}

    eventually(letters, letters_by_face)
    tab.reload()
    expect(letters(), letters_by_face)


def write_while_opening(browser, pause, second, start):
    first = browser.open("/?level=gentle&ball=1")
    first.type("SPICE")
    with pause(second, start):
        first.enter()
    settle(second)
    expect((first.letters_on(1), first.is_enabled("Undo")), ("SPICE", True))
    expect_kept(first, {1: "SPICE"})


def a_word_outlasts_a_link_in_another_tab(browser, pause):
    second, start = loading(browser, TRICKY_677)
    write_while_opening(browser, pause, second, start)
    expect_kept(second, {1: "L.O.."})


def a_word_outlasts_next_ball_in_another_tab(browser, pause):
    second, start = clicking(browser, "/?level=tricky&ball=676", "Next ball")
    write_while_opening(browser, pause, second, start)
    expect(second.texts("#ball-number"), ["Ball 677"])


def two_links_opened_together_are_both_kept(browser, pause):
    first, start = loading(browser, TRICKY_677)
    with pause(first, start):
        second = browser.open(GENTLE_1)
    settle(first)
    expect_kept(first, {1: "L.O.."})
    expect_kept(second, {1: "S.IC."})


def a_link_asks_before_replacing_a_hint_taken_as_it_opened(browser, pause):
    first = browser.open("/?level=tricky&ball=677")
    first.pick(12)
    second, start = loading(browser, TRICKY_677)
    with pause(second, start):
        first.click("Hint")
    eventually(lambda: len(second.texts("dialog[open]")), 1)
    second.click("Keep mine")
    settle(second)
    for tab in [first, second]:
        expect_kept(tab, {1: "..O..", 12: "L...E"})


def a_link_outlasts_a_click_as_its_tab_catches_up(browser):
    tab = Tab(browser)
    tab.call("Page.addScriptToEvaluateOnNewDocument", source="""
        new MutationObserver((_, observer) => {
            const button = document.querySelector('[aria-label="Next ball"]');
            if (button) { observer.disconnect(); button.click() }
        }).observe(document, { childList: true, subtree: true })""")
    tab.visit(GENTLE_1)
    settle(tab)
    expect(browser.open("/?level=gentle&ball=1").letters_on(1), "S.IC.")


SLOWEST_BALL = [
    a_word_outlasts_a_link_in_another_tab,
    a_word_outlasts_next_ball_in_another_tab,
    two_links_opened_together_are_both_kept,
    a_link_asks_before_replacing_a_hint_taken_as_it_opened,
]

if __name__ == "__main__":
    held = [(case, Tab.paused) for case in SLOWEST_BALL]
    run_cases([*held, (a_link_outlasts_a_click_as_its_tab_catches_up,)])
