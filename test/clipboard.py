#!/usr/bin/env python3
"""Presses Copy link in a browser that refuses the clipboard. In a page test, it never does."""
import time

from chromium import built_site, open_tab

LINK_END = "?whistle=2646_1133-28_1334-31_1547-32_1799-27_1940-40_2196-34"

with built_site() as site, open_tab(site) as tab:
    tab.call("Browser.setPermission", permission={"name": "clipboard-write"}, setting="denied")
    tab.start_from("A tin whistle in D")
    tab.click(".actions button", tab.texts(".actions button").index("Copy link"))
    tab.wait_for(".toast")
    for seconds in [0, 15]:
        time.sleep(seconds)
        notices = [text.splitlines()[0] for text in tab.texts(".toast")]
        if notices != [f"Copy this link by hand: {site}/{LINK_END}"]:
            raise SystemExit(f"After {seconds} seconds, the page shows {notices}.")
