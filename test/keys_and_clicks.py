#!/usr/bin/env python3
"""Tries the built page with keys and clicks that a page test can't give it."""
import os
import sys
import time

sys.dont_write_bytecode = True
from support import chromium
from support.saves import NIGHT_B, load


def m_mutes_in_a_dialog_that_has_lost_the_focus(tab):
    for opener in ["Prompt book", "Endings 0/9", "How it works"]:
        load(tab, {"lessons": ["pride"]})
        tab.click(opener)
        tab.run("document.activeElement.blur()")
        for key in ["m", "ArrowRight"]:
            tab.press(key)
        assert tab.texts("[aria-label=Mute][aria-pressed=true]"), f"{opener} should hear M"
        assert tab.texts("dialog[open]") and tab.texts("#go-on") == ["Carry on with scene 2"]


def click_at(tab, x, y, count):
    for kind in ["mousePressed", "mouseReleased"]:
        tab.call("Input.dispatchMouseEvent", type=kind, x=x, y=y, button="left", clickCount=count)
    tab.settle()


def a_slow_run_that_the_browser_counts_as_one_leaves_the_finale_alone(tab):
    tab.call("Emulation.setDeviceMetricsOverride", width=1366, height=768, deviceScaleFactor=1, mobile=False)
    load(tab, {"lessons": NIGHT_B})
    box = tab.run("document.querySelector('#go-on').getBoundingClientRect().toJSON()")
    point = (box["x"] + box["width"] * 0.75, box["y"] + box["height"] / 2)
    for count in [1, 2, 3, 4]:
        click_at(tab, *point, count)
        time.sleep(0.9)
    assert tab.texts("h2") == ["A Calm Morning"], "the run should press nothing"
    click_at(tab, *point, 1)
    assert tab.texts("h2") == ["The Feast"], "a fresh click should begin the next night"


with chromium.open_tab(os.environ["SITE"]) as tab:
    for check in [
        m_mutes_in_a_dialog_that_has_lost_the_focus,
        a_slow_run_that_the_browser_counts_as_one_leaves_the_finale_alone,
    ]:
        check(tab)
        print("passed:", check.__name__.replace("_", " "))
