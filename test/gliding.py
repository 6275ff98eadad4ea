#!/usr/bin/env python3
"""Stops a gliding page with a finger on a slider. In a page test, nothing glides."""
import time

from chromium import built_site, open_tab

# Gives the page room for a long glide, and keeps the Tube slider where the finger will land.
ARRANGE = """
document.body.style.height = "99999px"
document.querySelector(".tools label").style = "position: fixed; top: 20px; left: 20px; width: 120px"
addEventListener("touchstart", event => window.wasBrake = !event.cancelable, { passive: true })
"""


def touch(tab, kind, *point, **options):
    points = [{"x": point[0], "y": point[1]}] if point else []
    tab.call("Input.dispatchTouchEvent", type=kind, touchPoints=points, **options)


def flick(tab):
    start = time.time()
    touch(tab, "touchStart", 4, 700, timestamp=start)
    for step in range(1, 7):
        touch(tab, "touchMove", 4, 700 - 100 * step, timestamp=start + 0.016 * step)
    touch(tab, "touchEnd", timestamp=start + 0.1)


def tap_tube(tab):
    """Returns whether the tube is any different, on the bench or as saved."""
    state = "JSON.stringify([document.querySelector('input').value, localStorage])"
    before = tab.evaluate(state)
    box = tab.evaluate("document.querySelector('input').getBoundingClientRect().toJSON()")
    touch(tab, "touchStart", box["right"] - 12, box["y"] + box["height"] / 2)
    touch(tab, "touchEnd")
    time.sleep(0.5)
    return tab.evaluate(state) != before


def stop_a_glide(site):
    """Returns False if a busy machine let the glide end before the finger landed."""
    with open_tab(site) as tab:
        tab.call("Emulation.setTouchEmulationEnabled", enabled=True)
        tab.evaluate(ARRANGE)
        time.sleep(0.5)
        flick(tab)
        time.sleep(0.1)
        has_changed = tap_tube(tab)
        if not tab.evaluate("wasBrake"):
            return False
        if has_changed:
            raise SystemExit("The touch that stopped the page changed the tube.")
        if not tap_tube(tab):
            raise SystemExit("A tap on the page at rest didn't change the tube.")
        return True


with built_site() as site:
    if not any(stop_a_glide(site) for _ in range(10)):
        raise SystemExit("The page never glided for long enough to be stopped.")
