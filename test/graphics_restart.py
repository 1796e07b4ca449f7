#!/usr/bin/env python3
"""The browser's graphics restart, which wipes every canvas."""
import time

from chromium import eventually, expect, run_cases

# These have Chromium keep canvases on a GPU, which is drawn in software.
GPU = ["--enable-gpu", "--use-angle=swiftshader", "--enable-unsafe-swiftshader",
       "--ignore-gpu-blocklist", "--enable-gpu-rasterization", "--disable-gpu-process-crash-limit"]
VIEWS = ["#folding", "#flat"]


def open_still(browser):
    """With less motion, the model is at rest as soon as a move has been drawn."""
    tab = browser.open("/")
    tab.call("Emulation.setEmulatedMedia", features=[{"name": "prefers-reduced-motion", "value": "reduce"}])
    tab.run("addEventListener('contextrestored', () => restored++, true)")
    return tab


def pictures(tab):
    time.sleep(0.5)
    return [tab.pixels(view) for view in VIEWS]


def restart_graphics(tab):
    tab.run("window.restored = 0")
    tab.chromium.call("Browser.crashGpuProcess")
    eventually(lambda: tab.run("restored"), len(VIEWS), within=60)


def expect_to_show(tab, wanted):
    """Edges may be smoothed a little differently, but one wrong letter is over 100 pixels."""
    for view, seen, before in zip(VIEWS, pictures(tab), wanted):
        changed = sum(abs(sum(a) - sum(b)) > 200 for a, b in zip(seen, before, strict=True))
        assert changed < 20, f"{changed} pixels of {view} have changed"


def both_views_come_back_untouched(browser):
    tab = open_still(browser)
    tab.write("SPICE")
    tab.type("SCA")
    before = pictures(tab)
    restart_graphics(tab)
    expect_to_show(tab, before)
    expect(tab.run("document.querySelector('#word').value"), "SCA")


run_cases([(both_views_come_back_untouched,)], GPU)
