#!/usr/bin/env python3
"""One tab plays while another is busy opening a ball."""
from support.chromium import Tab, eventually, expect, run_cases
from support.opening import GENTLE_1, expect_kept, settle
from support.slowest_ball import SLOWEST_BALL


def a_link_outlasts_a_click_as_its_tab_catches_up(browser):
    tab = Tab(browser)
    tab.call("Page.addScriptToEvaluateOnNewDocument", source="""
        new MutationObserver((_, observer) => {
            const button = document.querySelector('[aria-label="Next ball"]');
            if (button) { observer.disconnect(); button.click() }
        }).observe(document, { childList: true, subtree: true })""")
    tab.visit(GENTLE_1)
    eventually(lambda: tab.letters_on(1), "S.IC.")
    settle(tab)
    expect(browser.open("/?level=gentle&ball=1").letters_on(1), "S.IC.")


def a_move_that_waited_still_shows_after_a_missed_save(browser):
    tab = browser.open("/?level=gentle&ball=2")
    settle(tab)

    # A tab isn't told of what its own scripts store, and gets no free turn between these clicks.
    tab.run("""(async () => {
        localStorage.shelf = JSON.stringify({ last_played: { level: 'gentle', number: 3 }, games: [] });
        for (const label of ['Previous ball', 'Hint']) {
            [...document.querySelectorAll('button')].find(it => (it.ariaLabel ?? it.textContent) == label).click();
            await null;
        }
    })()""")
    eventually(lambda: tab.run("JSON.parse(localStorage.shelf).games.length"), 1)
    expect_kept(tab, {1: "S.IC."})


held = [(case, Tab.paused) for case in SLOWEST_BALL]
run_cases([*held, (a_link_outlasts_a_click_as_its_tab_catches_up,),
           (a_move_that_waited_still_shows_after_a_missed_save,)])
