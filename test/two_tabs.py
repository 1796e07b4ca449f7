#!/usr/bin/env python3
"""One tab plays while another is busy opening a ball."""
from support.chromium import Tab, eventually, expect, run_cases
from support.opening import GENTLE_1, settle
from support.slowest_ball import SLOWEST_BALL


def a_link_outlasts_a_click_as_its_tab_catches_up(browser):
    tab = Tab(browser)
    tab.call("Page.addScriptToEvaluateOnNewDocument", source="""
        new MutationObserver((_, observer) => {
            const button = document.querySelector('[aria-label="Next ball"]');
            if (button) { observer.disconnect(); button.click() }
        }).observe(document, { childList: true, subtree: true })""")
    tab.visit(GENTLE_1)
    eventually(lambda: tab.letters_on(1), "S.IC.")
    settle(tab)
    expect(browser.open("/?level=gentle&ball=1").letters_on(1), "S.IC.")


held = [(case, Tab.paused) for case in SLOWEST_BALL]
run_cases([*held, (a_link_outlasts_a_click_as_its_tab_catches_up,)])
