"""Says which songs are in a recording, and how loudly each is sung."""
import array
import base64
import math
from dataclasses import dataclass
from operator import mul

RATE = 24000
EIGHTH = 0.24

# Each refrain's notes, written apart from the program. A note lasts an eighth, and each dash after
# it adds another.
MELODIES = {
    "pride": "D4- A4-- A4 D5 D5 C5- G4- E4--- F4- F4 G4 Bb4-- A4 A4-- G4 E4---",
    "oath": "D4- D4- A3- D4- C4- C4- G3--- Bb3- Bb3- D4- Bb3- A3- G3- A3---",
    "patience": "A4-- G4 F4- A4- G4-- F4 E4--- F4-- E4 D4- F4- E4-- D4 Db4---",
    "mercy": "F4- F4 G4 A4- G4 A4 C5- D5 C5 G4--- Bb4- Bb4 C5 D5- D5 D5 Db5- D5- E5---",
    "truth": "A4 A4 A4 D5-- D5 D5 E5-- D5 C5--- F4 D5- C5 D5-- Bb4 A4- Bb4- A4---",
    "blood": "A3-- A3 F4 D4-- E4- D4- C4--- Bb3-- Bb3 F4 D4-- Db4- D4- E4---",
}
NOTE_NAMES = "C Db D Eb E F Gb G Ab A Bb B".split()


def decode(text):
    return array.array("f", base64.b64decode(text))


def dot(first, second):
    return sum(map(mul, first, second))


def stretch(samples, start, seconds):
    first = round(start * RATE)
    return samples[first : first + round(seconds * RATE)]


def strength(samples, key):
    """How strongly the samples have a key's first three harmonics, by Goertzel's method."""
    total = 0
    for harmonic in [1, 2, 3]:
        feedback = 2 * math.cos(math.tau * harmonic * 440 * 2 ** ((key - 69) / 12) / RATE)
        last = before = 0
        for sample in samples:
            last, before = sample + feedback * last - before, last
        total += last * last + before * before - feedback * last * before
    return total


def has_melody(samples, melody):
    start = 0
    for note in melody.split():
        name, eighths = note.rstrip("-"), 1 + note.count("-")
        key = NOTE_NAMES.index(name[:-1]) + 12 * (int(name[-1]) + 1)
        heard = stretch(samples, start + 0.1, min(eighths, 2) * EIGHTH - 0.1)
        if max(range(key - 2, key + 3), key=lambda near: strength(heard, near)) != key:
            return False
        start += eighths * EIGHTH
    return True


@dataclass
class Song:
    """One refrain as one choir sings it, and its level in each speaker when it was heard."""

    refrain: str
    samples: array.array
    left: float = 0
    right: float = 0

    @property
    def level(self):
        return math.hypot(self.left, self.right)


class Tape:
    """All that left the speakers. Times are in seconds."""

    def __init__(self, recording):
        self.channels = [decode(channel) for channel in recording["channels"]]
        self.lag = 0
        self.songs = [
            Song(refrain, clip)
            for clip in map(decode, recording["clips"])
            for refrain, melody in MELODIES.items()
            if has_melody(clip, melody)
        ]

    def peak(self, start, seconds):
        return max(max(map(abs, stretch(side, start, seconds))) for side in self.channels)

    def find_lag(self, start, refrain):
        """A sound comes out a little after it's asked for. This learns how long, up to 0.1 s."""
        heard = stretch(self.channels[0], start, 2.1)
        patterns = [song.samples[: 2 * RATE : 7] for song in self.songs if song.refrain == refrain]
        match = lambda lag: max(dot(pattern, heard[lag::7]) for pattern in patterns)
        self.lag = max(range(RATE // 10), key=match) / RATE

    def levels(self, start, seconds, skip=0):
        """How much there is of each song that began at `start`, leaving out `skip` seconds."""
        patterns = [stretch(song.samples, skip, seconds - skip)[::5] for song in self.songs]
        overlaps = [[dot(first, second) for second in patterns] for first in patterns]
        sides = []
        for channel in self.channels:
            heard = stretch(channel, start + self.lag + skip, seconds - skip)[::5]
            sides.append(solve(overlaps, [dot(pattern, heard) for pattern in patterns]))
        return [Song(it.refrain, it.samples, *pair) for it, *pair in zip(self.songs, *sides)]


def solve(overlaps, matches):
    """The mix of songs that best explains what was heard, by least squares."""
    levels = [0] * len(matches)
    for _ in range(50):
        for i, row in enumerate(overlaps):
            levels[i] += (matches[i] - dot(row, levels)) / row[i]
    return levels
