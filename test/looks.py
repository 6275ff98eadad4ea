#!/usr/bin/env python3
"""Looks at the built page on the screen, on paper and in high contrast, which a page test can't see."""
import contextlib
import random
import re
import sys
from typing import NamedTuple

from chromium import built_site, open_tab
from picture import each, faint_labels, filled, fingerings, ringed

TIN_WHISTLE = "A tin whistle in D"

# A browser that prints without background graphics keeps just those that a style insists on.
DROP_BACKGROUND = """getComputedStyle(it).printColorAdjust == "exact"
  || it.style.setProperty("background", "none", "important")"""


class Medium(NamedTuple):
    name: str
    media: str = "screen"
    width: int = 1280
    has_backgrounds: bool = True
    forced_colors: str = "none"


PAPER = Medium("paper without background graphics", "print", 720, has_backgrounds=False)
HIGH_CONTRAST = Medium("high contrast", forced_colors="active")
SCREEN = Medium("the screen")
MEDIA = [SCREEN, PAPER, Medium("paper with background graphics", "print", 720), HIGH_CONTRAST]

failures = []


def expect(what, seen, wanted):
    if seen != wanted:
        failures.append(f"{what}: expected {wanted}, but saw {seen}")


def click(tab, selector, then):
    tab.wait_for(selector)
    tab.click(selector)
    tab.wait_for(then)


@contextlib.contextmanager
def open_pattern(site, title):
    with open_tab(site) as tab:
        # A click could miss while the page scrolls smoothly.
        tab.call("Emulation.setEmulatedMedia", features=[{"name": "prefers-reduced-motion", "value": "reduce"}])
        tab.start_from(title)
        yield tab


@contextlib.contextmanager
def shown_on(tab, medium, look):
    """Shows the whole page at once, with nothing moving."""
    features = {"prefers-color-scheme": look, "forced-colors": medium.forced_colors, "prefers-reduced-motion": "reduce"}
    tab.call(
        "Emulation.setEmulatedMedia",
        media=medium.media,
        features=[{"name": name, "value": value} for name, value in features.items()],
    )
    tab.call("Emulation.setDeviceMetricsOverride", width=medium.width, height=3000, deviceScaleFactor=2, mobile=False)
    tab.evaluate("new Promise(done => requestAnimationFrame(() => requestAnimationFrame(done)))")
    if not medium.has_backgrounds:
        each(tab, "*", DROP_BACKGROUND)
        each(tab, "html", "it.style.setProperty('background', 'white', 'important')")
    yield f"{medium.name}, {look}"
    each(tab, "*", "it.style.removeProperty('background')")


def cards_in(tab, part):
    card = f"{part} > ol > li > button.note-card"
    return dict(zip(tab.texts(f"{card} strong"), fingerings(tab, f"{card} .diagram")))


def the_tin_whistle_looks_as_it_should(site):
    with open_pattern(site, TIN_WHISTLE) as tab:
        click(tab, "[aria-label='Learn it: Hot Cross Buns']", then="#notes")
        click(tab, "[aria-label='2 more for F♯5']", then=".others")
        for medium in [PAPER, HIGH_CONTRAST]:
            for look in ["light", "dark"]:
                with shown_on(tab, medium, look) as where:
                    cards = cards_in(tab, "#blown-normally")
                    seen = [cards[note] for note in ["D5", "G5", "C♯6"]]
                    expect(f"{where}: D5, G5 and C♯6", seen, ["●●●●●●", "●●●○○○", "○○○○○○"])
                    expect(f"{where}: D6", cards_in(tab, "#blown-hard")["D6"], "●●●●●●")
                    expect(f"{where}: the others", fingerings(tab, ".others .diagram"), ["●●●●○●", "●●●○●●"])
                    seen = fingerings(tab, "#notes li:nth-child(-n + 3) .diagram")
                    expect(f"{where}: the sheet", seen, ["●●●●○○", "●●●●●○", "●●●●●●"])
                    expect(f"{where}: faint labels", faint_labels(tab, ".hole .note"), [])


def play(tab, keys, then):
    held = [(key, f"Key{key.upper()}") for key in keys] + [(" ", "Space")]
    for key in held:
        tab.key("keyDown", *key)
    tab.wait_for(then)
    for key in reversed(held):
        tab.key("keyUp", *key)


def the_mark_moves_on_in_high_contrast(site, look):
    with open_pattern(site, TIN_WHISTLE) as tab:
        click(tab, "[aria-label='Learn it: Hot Cross Buns']", then="#notes")
        with shown_on(tab, HIGH_CONTRAST, look) as where:
            notes = "#notes li:nth-child(-n + 3)"
            expect(f"{where}: the mark", ringed(tab, notes), [True, False, False])
            play(tab, "sdfj", then="#notes .played")
            expect(f"{where}: the mark after a note", ringed(tab, notes), [False, True, False])


def as_spoken(tab, selector):
    """The fingerings that diagrams speak, which the page tests compare with those that they play."""
    labels = each(tab, selector, "[it.ariaLabel, it.children.length]")
    return [spell(str(hole + 1) in re.findall(r"\d", label) for hole in range(size)) for label, size in labels]


def spell(covered):
    return "".join("●" if it else "○" for it in covered)


def every_fingering_shows_the_holes_that_it_covers(site, title):
    rng = random.Random(title)
    with open_pattern(site, title) as tab:
        click(tab, ".learn", then="#notes")
        tab.click(".more", rng.randrange(len(tab.texts(".more"))))
        tab.click(".hole .opening", rng.randrange(1, len(tab.texts(".hole"))))
        tab.wait_for(".selection")

        # The hole's puff leaves some fingers down. Its wave moves until it's over.
        tab.wait_for(".tuner .silent")
        fingers = spell(each(tab, ".cap:enabled", "it.ariaPressed == 'true'"))
        expect("the fingers are mixed", set(fingers), {"●", "○"})

        # The rest of a sheet is scrolled out of view.
        notes = "#notes li:nth-child(-n + 10)"
        diagrams = f":is(.cards, {notes}) .diagram"
        marks = each(tab, notes, "it.ariaCurrent == 'true'")
        for medium in MEDIA:
            for look in ["light", "dark"]:
                with shown_on(tab, medium, look) as where:
                    expect(f"{where}: the fingerings", fingerings(tab, diagrams), as_spoken(tab, diagrams))
                    expect(f"{where}: the mark", ringed(tab, notes), marks)
                    expect(f"{where}: the fingers", spell(filled(tab, ".tip rect")), fingers)
                    expect(f"{where}: faint labels", faint_labels(tab, ".stage svg text"), [])

                    # On the screen, a key that's up is filled too, in another color.
                    if medium != SCREEN:
                        expect(f"{where}: the keys", spell(filled(tab, ".cap:enabled")), fingers)


with built_site(time_limit=600) as site:
    the_tin_whistle_looks_as_it_should(site)
    for look in ["light", "dark"]:
        the_mark_moves_on_in_high_contrast(site, look)
    for title in ["Every semitone on seven holes", "A whole scale on four holes"]:
        every_fingering_shows_the_holes_that_it_covers(site, title)
if failures:
    sys.exit("\n".join(failures))
