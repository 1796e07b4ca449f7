#!/usr/bin/env python3
"""The browser's graphics restart, which wipes every canvas."""
import time

from support.chromium import ANSWERS, Browser, eventually, expect, run_cases

# These have Chromium keep canvases on a GPU, which is drawn in software.
GPU = ["--enable-gpu", "--use-angle=swiftshader", "--enable-unsafe-swiftshader",
       "--ignore-gpu-blocklist", "--enable-gpu-rasterization", "--disable-gpu-process-crash-limit"]
VIEWS = ["#folding", "#flat"]


def open_still(browser):
    """With less motion, the model is at rest as soon as a move has been drawn."""
    tab = browser.open("/")
    tab.call("Emulation.setEmulatedMedia", features=[{"name": "prefers-reduced-motion", "value": "reduce"}])
    tab.run("addEventListener('contextrestored', () => restored++, true)")
    return tab


def pictures(tab):
    tab.wait_for_frames()
    return [tab.pixels(view) for view in VIEWS]


def nothing(tab):
    pass


def restart_graphics(tab, meanwhile=nothing):
    tab.run("window.restored = 0")
    tab.chromium.call("Browser.crashGpuProcess")
    meanwhile(tab)
    eventually(lambda: tab.run("restored"), len(VIEWS), within=60)


def difference(a, b):
    return max(abs(x - y) for x, y in zip(a, b))


def leeway(picture, width, at):
    """Given the same calls, Chromium may round a color the other way, or smooth an edge differently."""
    around = [picture[(at + step) % len(picture)] for step in [-1, 1, -width, width]]
    return 64 if any(difference(picture[at], pixel) > 1 for pixel in around) else 1


def expect_to_show(tab, wanted):
    for view, seen, before in zip(VIEWS, pictures(tab), wanted):
        width = int(tab.run(f"document.querySelector({view!r}).getBoundingClientRect().width"))
        changed = sum(a != b and difference(a, b) > leeway(before, width, at)
                      for at, (a, b) in enumerate(zip(seen, before, strict=True)))
        assert changed == 0, f"{changed} pixels of {view} have changed"


def both_views_come_back_untouched(browser):
    tab = open_still(browser)
    tab.write("SPICE")
    tab.type("SCA")
    before = pictures(tab)
    for _ in range(2):
        restart_graphics(tab)
        expect_to_show(tab, before)
    expect(tab.run("document.querySelector('#word').value"), "SCA")


def fold_a_hinge(tab):
    tab.write("SPICE")
    tab.write("SCARF")


def close_the_ball(tab):
    for word in ANSWERS:
        tab.write(word)


def type_a_word(tab):
    tab.type("PROOF")


def set_window(tab, state):
    window = tab.call("Browser.getWindowForTarget")["windowId"]
    tab.chromium.call("Browser.setWindowBounds", windowId=window, bounds={"windowState": state})
    eventually(lambda: tab.run("document.hidden"), state == "minimized")


def hide(tab):
    set_window(tab, "minimized")


def show(tab):
    time.sleep(1)
    set_window(tab, "normal")


def a_restart_changes_nothing_in_the_views(browser, before, meanwhile):
    """They're compared with those of a browser that's played the same way, with no restart."""
    undisturbed = open_still(Browser(browser.chromium))
    before(undisturbed)
    meanwhile(undisturbed)
    wanted = pictures(undisturbed)
    undisturbed.call("Page.close")

    tab = open_still(browser)
    before(tab)
    time.sleep(0.5)
    restart_graphics(tab, meanwhile)
    expect_to_show(tab, wanted)


PLAYS = [(close_the_ball, nothing), (fold_a_hinge, type_a_word), (hide, show)]
run_cases([(both_views_come_back_untouched,),
           *((a_restart_changes_nothing_in_the_views, *play) for play in PLAYS)], GPU)
