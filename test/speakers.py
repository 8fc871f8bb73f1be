#!/usr/bin/env python3
"""Plays the built page in Chromium, records what reaches the speakers, and says who sang what."""
import os
import sys

sys.dont_write_bytecode = True
from support import chromium
from support.saves import NIGHT_B
from support.session import ROUND, SILENT, Session, expect_songs

KEYS = {"pride": "1", "oath": "2", "patience": "3", "mercy": "4", "truth": "5", "blood": "6"}

# What the audience sings in each scene of night B: before the decision, and then too late.
SONGS = [
    ([], []),
    (["pride"], []),
    ([], []),
    ([], []),
    (["pride"], []),
    (["pride"], []),
    (["pride", "patience"], ["blood"]),
]
FINALE = ["oath", "truth", "mercy", "blood", "patience", "pride"]


def a_whole_night_is_heard_as_it_is_scored(tab):
    session = Session(tab, 150, {})
    beats = []
    for (songs, late), moral in zip(SONGS, NIGHT_B):
        beats.append((session.go_on(1.5), 1.5, "audience", []))

        # By now there's a strum, and the lyre's round and 12 songs are made in the background.
        tab.wait_until("recorder.clips.length >= 14")
        if songs:
            beats.append((session.go_on(4), 4, "audience", songs))
        beats.append((session.go_on(4), 4, "audience", late))
        beats.append((session.press(KEYS[moral], 4), 4, "chorus", [moral]))
    finale = session.go_on(7 * ROUND)
    tape = session.finish()

    made = sorted(song.refrain for song in tape.songs)
    assert made == sorted(list(KEYS) * 2), f"each refrain should have two choirs, but found {made}"
    tape.find_lag(beats[2][0], "pride")

    heard = {"chorus": [], "audience": []}
    for start, seconds, singers, refrains in beats:
        assert tape.peak(start + 0.6, 0.5) > 0.01, f"at {start:.2f} s, the page is silent"
        heard[singers] += expect_songs(tape, start, seconds, refrains)

    for count in range(1, 7):
        parts = expect_songs(tape, finale + (count - 1) * ROUND, ROUND, FINALE[:count])
        heard["audience"] += parts

    oath, _, _, blood, _, pride = parts
    assert pride.level > 2 * oath.level, "90 people should be far louder than 5"
    assert oath.left > 2 * oath.right and blood.right > 2 * blood.left, "each has its own side"
    for song in heard["audience"]:
        is_chorus = any(song.samples is taught.samples for taught in heard["chorus"])
        assert not is_chorus, f"the audience sings {song.refrain} in the chorus's voices"

    expect_songs(tape, finale + 6 * ROUND, ROUND, [])
    assert tape.peak(finale + 6 * ROUND + 1.5, 0.5) > 0.01, "the last chord should still ring"
    assert tape.peak(finale + 7 * ROUND - 1, 1) < SILENT, "the finale should end"
    assert tape.peak(0, session.now) < 1, "the sound clips"


def muting_and_going_on_silence_a_song(tab):
    # With a worker that never answers, each song has to be made at the moment that it's wanted.
    stalled = "window.Worker = class extends EventTarget { postMessage() {} terminate() {} }"
    session = Session(tab, 20, {"lessons": ["truth", "oath"], "is_muted": True}, stalled)
    session.go_on(1)
    songs = session.go_on(2)
    session.press("m", 3)
    muted = session.press("m", 1)
    session.press("m", 0.1)
    session.go_on(1)
    moral = session.press(KEYS["mercy"], 2)
    session.go_on(5)
    tape = session.finish()

    assert tape.peak(0, songs + 2) == 0, "a page that was left muted should open muted"
    assert tape.peak(muted + 0.3, 0.7) < SILENT, "muting should silence it"
    tape.find_lag(moral, "mercy")
    expect_songs(tape, songs, 5, ["truth", "oath"], skip=2.3)
    expect_songs(tape, moral, 2, ["mercy"])
    expect_songs(tape, moral, 7, [], skip=3)


def a_new_audience_hears_no_more_of_the_finale(tab):
    session = Session(tab, 40, {"lessons": NIGHT_B})
    first = session.go_on(3)
    again = session.click("Hear the finale again", 3)
    tab.click("New audience")
    left = session.click("Send them home", 3 * ROUND)
    tape = session.finish()

    tape.find_lag(first, "oath")
    expect_songs(tape, again, 3, ["oath"])
    expect_songs(tape, first, 6, [], skip=4)
    assert tape.peak(left + 7, 3 * ROUND - 7) < SILENT, "the later rounds should never start"


def the_book_sings_in_the_audiences_voices(tab):
    session = Session(tab, 40, {"lessons": ["pride"]})
    session.go_on(1)
    tab.wait_until("recorder.clips.length >= 14")
    played = session.go_on(ROUND)
    session.go_on(4)
    session.press("b", 1)
    heard_again = session.click("Hear it", 2 * ROUND)
    tape = session.finish()

    tape.find_lag(played, "pride")
    [in_play] = expect_songs(tape, played, ROUND, ["pride"])
    [in_book] = expect_songs(tape, heard_again, ROUND, ["pride"])
    expect_songs(tape, heard_again, ROUND, ["pride"], skip=ROUND - 1)
    assert in_book.samples is in_play.samples, "the book should have the audience's voices"
    assert tape.peak(heard_again + 2 * ROUND - 2, 2) < SILENT, "it should be sung once"
    assert tape.peak(0, session.now) < 1, "the sound clips"


def the_books_song_fades_when_it_should(tab):
    # This opens in the lobby, so the book's song is the first sound that the page makes.
    session = Session(tab, 40, {"lessons": NIGHT_B})
    tab.press("b")
    stopped = session.click("Hear it", 2)
    session.click("Stop", 4)
    replaced = session.click("Hear it", 2)
    haste = session.click("Hear it: Against haste", ROUND + 1)
    closed = session.click("Hear it", 2)
    session.press("Escape", 4)
    session.press("m", 1)
    tab.press("b")
    muted = session.click("Hear it", 2)
    tape = session.finish()

    tape.find_lag(stopped, "pride")
    for start in [stopped, replaced, closed]:
        expect_songs(tape, start, 2, ["pride"])
        expect_songs(tape, start, 6, [], skip=2.5)
    expect_songs(tape, haste, ROUND, ["patience"])
    expect_songs(tape, haste, ROUND, ["patience"], skip=ROUND - 1)
    for start in [stopped, closed]:
        assert tape.peak(start + 5, 1) < SILENT, "the lyre should fade with the song"
    assert tape.peak(muted, 2) < SILENT, "a muted page should sing nothing from the book"


with chromium.open_tab(os.environ["SITE"]) as tab:
    for check in [
        a_whole_night_is_heard_as_it_is_scored,
        muting_and_going_on_silence_a_song,
        a_new_audience_hears_no_more_of_the_finale,
        the_book_sings_in_the_audiences_voices,
        the_books_song_fades_when_it_should,
    ]:
        check(tab)
        print("passed:", check.__name__.replace("_", " "))
