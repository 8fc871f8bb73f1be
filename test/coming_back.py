#!/usr/bin/env python3
"""Comes back to the built page by the browser's Back button, and checks that it can sing again."""
import os
import sys

sys.dont_write_bytecode = True
from support import chromium
from support.saves import NIGHT_B
from support.session import ROUND, SILENT, Session, expect_songs


def a_finale_that_was_left_starts_again_from_its_first_round(tab):
    session = Session(tab, 20, {"lessons": NIGHT_B})
    session.go_on(ROUND + 1)
    tab.wait_until("document.querySelectorAll('.singing .lyric').length >= 2")
    tab.leave_and_come_back()
    back = session.listen(2)
    assert tab.texts(".singing") == []
    tab.click("Hear the finale again")
    assert tab.texts(".singing small") == ["5 voices"]
    again = session.listen(3)
    tape = session.finish()

    assert tape.peak(back + 0.02, 1.98) < SILENT, "the finale should be over"
    tape.find_lag(again, "oath")
    expect_songs(tape, again, 3, ["oath"])


def a_muted_page_comes_back_muted_until_m_is_pressed(tab):
    session = Session(tab, 20, {})
    for key in ["ArrowRight", "ArrowRight", "1"]:
        tab.press(key)
    taught = session.listen(2)
    session.go_on(1)
    muted = session.press("m", 1)
    session.click("Listen to the house", 1)
    tab.leave_and_come_back()
    session.click("Let Theron decide", 1)
    moral = session.press("1", 2)
    unmuted = session.press("m", ROUND - 2)
    tape = session.finish()

    assert tape.peak(muted + 0.5, unmuted - muted - 0.5) < SILENT, "it should stay muted"
    tape.find_lag(taught, "pride")
    expect_songs(tape, moral, ROUND, ["pride"], skip=2.3)


with chromium.open_tab(os.environ["SITE"]) as tab:
    for check in [
        a_finale_that_was_left_starts_again_from_its_first_round,
        a_muted_page_comes_back_muted_until_m_is_pressed,
    ]:
        check(tab)
        print("passed:", check.__name__.replace("_", " "))
