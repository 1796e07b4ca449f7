#!/usr/bin/env python3
"""However a tab opens a ball, and whatever is pressed as it does, another tab's work is kept."""
from support.chromium import expect, run_cases
from support.opening import GENTLE_1, clicking, expect_kept, loading, settle

# What opens Gentle 1, and then what an impatient player clicks before it has opened.
OPENINGS = [
    ("/?level=gentle&ball=1", []),
    (GENTLE_1, []),
    ("Gentle", []),
    ("Previous ball", ["Hint"]),
    ("Previous ball", ["Next ball", "Next ball"]),
]
STARTS_ON = {"Gentle": "/?level=tricky&ball=1", "Previous ball": "/?level=gentle&ball=2"}


def another_tabs_work_is_kept(browser, ball, opening, clicks):
    first = browser.open(f"/?level=gentle&ball={ball}")
    if opening in STARTS_ON:
        second, start = clicking(browser, STARTS_ON[opening], opening)
    else:
        second, start = loading(browser, opening)
    places = [second.place_of(label) for label in clicks]

    # There are several saves, since a tab that has heard of the first may not have of the last.
    faces = [12, 11, 10]
    with second.paused(start):
        for face in faces:
            first.pick(face)
            first.click("Hint")
        work = {face: first.letters_on(face) for face in faces}
        replies = [second.start_click(place) for place in places]
    for reply in replies:
        reply.result()
    settle(second)

    is_same_ball = ball == 1
    expect(len(second.texts("dialog[open]")), int(is_same_ball and opening == GENTLE_1))
    expect_kept(first, work)
    if "Next ball" not in clicks:
        has_hint = not is_same_ball and (opening == GENTLE_1 or "Hint" in clicks)
        expect_kept(second, {1: "S.IC." if has_hint else "..IC.", **(work if is_same_ball else {})})


run_cases((another_tabs_work_is_kept, ball, *opening) for ball in [1, 5] for opening in OPENINGS)
