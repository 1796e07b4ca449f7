#!/usr/bin/env python3
"""The page in a high-contrast theme, which forces its own colors on most things."""
import collections

from support.chromium import ANSWERS, eventually, expect, row_of, run_cases

SELECTED_ROW = "li [aria-current=true]"


def open_in_theme(browser, theme):
    """Face 1 is then finished, face 3 is impossible, and face 4 is open."""
    tab = browser.open("/?level=tricky&ball=39")
    features = {"forced-colors": "active", "prefers-color-scheme": theme, "prefers-reduced-motion": "reduce"}
    tab.call("Emulation.setEmulatedMedia", features=[{"name": k, "value": v} for k, v in features.items()])
    tab.write("PRUNE")
    tab.type("RURAL")
    tab.click("Turn")
    tab.click("Turn")
    tab.enter()
    return tab


def luminance(color):
    linear = [c / 12.92 if c <= 0.04045 else ((c + 0.055) / 1.055) ** 2.4 for c in (c / 255 for c in color)]
    return 0.2126 * linear[0] + 0.7152 * linear[1] + 0.0722 * linear[2]


def contrast(a, b):
    darker, lighter = sorted([luminance(a), luminance(b)])
    return (lighter + 0.05) / (darker + 0.05)


def commonest(pixels):
    return collections.Counter(pixels).most_common(1)[0][0]


def contrasts_in(tab, selector):
    """Gives each text in the element, with its contrast to what the screen has behind it."""
    tab.wait_for_frames()
    pixels = tab.pixels(selector)
    width, texts = tab.run(f"""{{
        const root = document.querySelector({selector!r}), origin = root.getBoundingClientRect();
        const walker = document.createTreeWalker(root, NodeFilter.SHOW_TEXT), texts = [];
        while (walker.nextNode()) {{
            const text = walker.currentNode, range = new Range();
            range.selectNode(text);
            const box = range.getClientRects()[0];
            if (!box?.width || !text.data.trim() || text.parentElement.closest(':disabled, .sr-only')) continue;
            texts.push([text.data, getComputedStyle(text.parentElement).color.match(/\\d+/g).map(Number),
                        [box.x - origin.x, box.y - origin.y, box.width, box.height].map(Math.round)]);
        }}
        [Math.floor(origin.width), texts]
    }}""")
    found = []
    for text, ink, (left, top, across, down) in texts:
        behind = commonest(pixels[y * width + x] for y in range(top, top + down) for x in range(left, left + across))
        found.append((text, round(contrast(ink[:3], behind), 2)))
    return found


def expect_legible(contrasts):
    assert contrasts, "there's no text"
    expect([(text, ratio) for text, ratio in contrasts if ratio < 4.5], [])


def the_selected_row_is_legible_and_stands_out(browser, theme):
    tab = open_in_theme(browser, theme)
    rows = {1: ["Dried plum", "PRUNE"], 3: ["Ending for straw or goose", "Impossible"], 4: ["Price of your thoughts"]}
    for face, texts in rows.items():
        tab.pick(face)
        contrasts = contrasts_in(tab, SELECTED_ROW)
        expect([text for text, _ in contrasts], [str(face), *texts])
        expect_legible(contrasts)
        assert contrast(commonest(tab.pixels(SELECTED_ROW)), commonest(tab.pixels("ol"))) >= 3, "it blends in"


def all_text_is_legible(browser, theme):
    """That's on every screen, and under the pointer. Only a disabled control's is left out."""
    tab = open_in_theme(browser, theme)

    # The rules then fit without scrolling.
    tab.call("Emulation.setDeviceMetricsOverride", width=1280, height=1200, deviceScaleFactor=1, mobile=False)
    contrasts = []
    for selector in ["[aria-pressed=true]", row_of(3), SELECTED_ROW]:
        box = tab.run(f"document.querySelector({selector!r}).getBoundingClientRect().toJSON()")
        tab.call("Input.dispatchMouseEvent", type="mouseMoved", x=box["x"] + 9, y=box["y"] + 9)
        contrasts += contrasts_in(tab, selector)

    for opener, closer in [("How to play", "Play"), ("Start over", "Cancel")]:
        tab.click(opener)
        contrasts += contrasts_in(tab, "dialog[open]")
        tab.on_button(closer, "button.click()")

    tab.visit("/?level=clueless&ball=1")
    tab.type("MUSIC")
    contrasts += contrasts_in(tab, ".page")

    tab.visit("/?level=gentle&ball=1")
    for word in ANSWERS:
        tab.write(word)
    contrasts += contrasts_in(tab, "aside") + contrasts_in(tab, ".finale")

    # The message that the browser wouldn't copy is one that stays.
    tab.run("navigator.clipboard.writeText = () => Promise.reject(); document.execCommand = () => false")
    tab.click("Share progress")
    eventually(lambda: len(tab.texts("[data-kind=error]")), 1)
    expect_legible(contrasts + contrasts_in(tab, "[data-kind=error]"))


CASES = [the_selected_row_is_legible_and_stands_out, all_text_is_legible]
run_cases((case, theme) for case in CASES for theme in ["light", "dark"])
