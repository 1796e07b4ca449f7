"""Cases in which one tab plays while another opens Tricky 677, the slowest ball.

Each takes a way to pause that tab. test/two_tabs.py holds it, and slow/two_tabs_timed.py goes by
the clock.
"""
from .chromium import eventually, expect
from .opening import GENTLE_1, TRICKY_677, clicking, expect_kept, loading, settle


def write_while_opening(browser, pause, second, start):
    first = browser.open("/?level=gentle&ball=1")
    first.type("SPICE")
    with pause(second, start):
        first.enter()
    settle(second)
    expect((first.letters_on(1), first.is_enabled("Undo")), ("SPICE", True))
    expect_kept(first, {1: "SPICE"})


def a_word_outlasts_a_link_in_another_tab(browser, pause):
    second, start = loading(browser, TRICKY_677)
    write_while_opening(browser, pause, second, start)
    expect_kept(second, {1: "L.O.."})


def a_word_outlasts_next_ball_in_another_tab(browser, pause):
    second, start = clicking(browser, "/?level=tricky&ball=676", "Next ball")
    write_while_opening(browser, pause, second, start)
    expect(second.texts("#ball-number"), ["Ball 677"])


def two_links_opened_together_are_both_kept(browser, pause):
    first, start = loading(browser, TRICKY_677)
    with pause(first, start):
        second = browser.open(GENTLE_1)
    settle(first)
    expect_kept(first, {1: "L.O.."})
    expect_kept(second, {1: "S.IC."})


def a_link_asks_before_replacing_a_hint_taken_as_it_opened(browser, pause):
    first = browser.open("/?level=tricky&ball=677")
    first.pick(12)
    second, start = loading(browser, TRICKY_677)
    with pause(second, start):
        first.click("Hint")
    eventually(lambda: len(second.texts("dialog[open]")), 1)
    second.click("Keep mine")
    settle(second)
    for tab in [first, second]:
        expect_kept(tab, {1: "..O..", 12: "L...E"})


SLOWEST_BALL = [
    a_word_outlasts_a_link_in_another_tab,
    a_word_outlasts_next_ball_in_another_tab,
    two_links_opened_together_are_both_kept,
    a_link_asks_before_replacing_a_hint_taken_as_it_opened,
]
