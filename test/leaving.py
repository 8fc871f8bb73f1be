#!/usr/bin/env python3
"""Leaves the built page in the middle of a sound, and checks what's heard and seen on coming back.

The tape stands still while the page is away, just as the browser's own audio clock does.
"""
import os
import sys

sys.dont_write_bytecode = True
from support import chromium
from support.session import SILENT, Session, expect_songs


def the_book_never_sings_over_a_song_that_was_left(tab):
    session = Session(tab, 20, {"lessons": ["pride", "blood"]})
    session.go_on(1)
    kin = session.go_on(1)
    tab.leave_and_come_back(10)
    back = session.press("b", 3)
    can_hear = tab.run("!document.querySelector('.reprise button').disabled")
    pride = session.click("Hear it", 3)
    tape = session.finish()

    tape.find_lag(pride, "pride")
    assert tape.peak(kin + 0.5, 0.5) > 0.01, "kin should have begun"
    assert can_hear and tape.peak(back, 3) < SILENT, "kin should be over, and silent"
    expect_songs(tape, pride, 3, ["pride"])


with chromium.open_tab(os.environ["SITE"]) as tab:
    for check in [the_book_never_sings_over_a_song_that_was_left]:
        check(tab)
        print("passed:", check.__name__.replace("_", " "))
