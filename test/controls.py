#!/usr/bin/env python3
"""Tries the built page with input that a page test can't give it."""
import json
import os
import sys

sys.dont_write_bytecode = True
from support import chromium


def load(tab, lessons):
    save = json.dumps({"lessons": lessons})
    tab.load(f"localStorage.clear(); localStorage.playhouse = {json.dumps(save)}")


def m_mutes_in_a_dialog_that_has_lost_the_focus(tab):
    for opener in ["Prompt book", "Endings 0/9", "How it works"]:
        load(tab, ["pride"])
        tab.click(opener)
        tab.run("document.activeElement.blur()")
        for key in ["m", "ArrowRight"]:
            tab.press(key)
        assert tab.texts("[aria-label=Mute][aria-pressed=true]"), f"{opener} should hear M"
        assert tab.texts("dialog[open]") and tab.texts("#go-on") == ["Carry on with scene 2"]


with chromium.open_tab(os.environ["SITE"]) as tab:
    for check in [m_mutes_in_a_dialog_that_has_lost_the_focus]:
        check(tab)
        print("passed:", check.__name__.replace("_", " "))
