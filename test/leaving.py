#!/usr/bin/env python3
"""Leaves the built page in the middle of a sound, and checks what's heard and seen on coming back.

The tape stands still while the page is away, just as the browser's own audio clock does.
"""
import os
import sys

sys.dont_write_bytecode = True
from support import chromium
from support.saves import NIGHT_B
from support.session import ROUND, SILENT, Session, expect_songs


def the_book_never_sings_over_a_song_that_was_left(tab):
    session = Session(tab, 20, {"lessons": ["pride", "blood"]})
    session.go_on(1)
    kin = session.go_on(1)
    tab.leave_and_come_back(10)
    back = session.press("b", 3)
    can_hear = tab.run("!document.querySelector('.reprise button').disabled")
    pride = session.click("Hear it", 3)
    tab.press("Escape")
    tab.click("Let Melitta decide")
    assert tab.texts(".weight") == ["60", "105"], "kin should count in full"
    assert tab.texts(".chosen .deed") == ["Tell Ione everything (chosen)"]
    tape = session.finish()

    tape.find_lag(pride, "pride")
    assert tape.peak(kin + 0.5, 0.5) > 0.01, "kin should have begun"
    assert can_hear and tape.peak(back, 3) < SILENT, "kin should be over, and silent"
    expect_songs(tape, pride, 3, ["pride"])


def a_finale_that_was_left_shows_no_later_round(tab):
    session = Session(tab, 20, {"lessons": NIGHT_B})
    session.go_on(1)
    tab.leave_and_come_back(10)
    back = session.press("b", ROUND + 1)
    assert tab.texts(".singing") == [] and tab.texts(".reprise :enabled") == ["Hear it"] * 5

    session.click("Hear it: Against pride", 1)
    assert tab.texts(".reprise button")[0] == "Stop"
    tab.leave_and_come_back()
    again = session.listen(3)
    assert tab.texts(".verse") == [] and tab.texts(".reprise :enabled") == ["Hear it"] * 5
    tape = session.finish()

    assert tape.peak(back, ROUND + 1) < SILENT and tape.peak(again, 3) < SILENT


def expect_every_sound_to_end(tab, leave):
    session = Session(tab, 50, {"lessons": NIGHT_B[:6]})
    visits = []

    def interrupt(sound, began, seconds=1.5):
        leave()
        assert tab.texts(".singing, .verse") == [], f"{sound} should show as over"
        visits.append((sound, began, session.listen(seconds), seconds))

    interrupt("a scene's first chord", session.go_on(1))
    interrupt("the house's songs", session.go_on(1))
    interrupt("the drum and a late song", session.go_on(1))
    interrupt("the chorus's moral", session.press("4", 1))
    interrupt("the finale", session.go_on(1), ROUND + 1)
    interrupt("the finale's second round", session.click("Hear the finale again", ROUND + 1))
    tab.press("b")
    interrupt("a song from the book", session.click("Hear it", 1))
    stopped = session.click("Hear it", 1)
    session.click("Stop", 0.05)
    interrupt("a song that's fading", stopped)
    tape = session.finish()

    for sound, began, back, seconds in visits:
        assert tape.peak(began + 0.5, 0.5) > 0.01, f"{sound} should be heard at first"
        assert tape.peak(back + 0.02, seconds - 0.02) < SILENT, f"{sound} should be silent afterward"


def no_sound_outlasts_a_visit_to_another_page(tab):
    expect_every_sound_to_end(tab, tab.leave_and_come_back)


def no_sound_outlasts_a_freeze(tab):
    expect_every_sound_to_end(tab, tab.freeze_and_thaw)


with chromium.open_tab(os.environ["SITE"]) as tab:
    for check in [
        the_book_never_sings_over_a_song_that_was_left,
        a_finale_that_was_left_shows_no_later_round,
        no_sound_outlasts_a_visit_to_another_page,
        no_sound_outlasts_a_freeze,
    ]:
        check(tab)
        print("passed:", check.__name__.replace("_", " "))
