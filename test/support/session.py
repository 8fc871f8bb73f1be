"""Plays the page a step at a time while it's recorded, and checks what was sung."""
import pathlib

from . import ear, saves

RECORDER = (pathlib.Path(__file__).parent / "recorder.js").read_text()
ROUND = 7.68

# A song that five people sing measures about 0.3. The lyre can pass for one of up to 0.06.
AUDIBLE = 0.15
SILENT = 0.001


class Session:
    """One visit to the page. The tape stands still between steps, so slowness changes nothing."""

    def __init__(self, tab, seconds, save, setup=""):
        self.tab, self.now = tab, 0
        saves.load(tab, save, f"const TAPE_SECONDS = {seconds}; {setup}; {RECORDER}")

    def listen(self, seconds):
        """Returns when the listening began."""
        start, self.now = self.now, self.tab.run(f"recorder.advance({seconds})")
        return start

    def press(self, key, seconds):
        self.tab.press(key)
        return self.listen(seconds)

    def go_on(self, seconds):
        return self.press("ArrowRight", seconds)

    def click(self, label, seconds):
        self.tab.click(label)
        return self.listen(seconds)

    def finish(self):
        return ear.Tape(self.tab.run(f"recorder.finish({ear.RATE})"))


def expect_songs(tape, start, seconds, refrains, skip=0):
    """Checks that just these refrains are sung from `start`, and returns them in the same order."""
    heard = [song for song in tape.levels(start, seconds, skip) if song.level > AUDIBLE]
    names = [song.refrain for song in heard]
    assert sorted(names) == sorted(refrains), f"at {start:.2f} s, heard {names}, not {refrains}"
    return [heard[names.index(refrain)] for refrain in refrains]
