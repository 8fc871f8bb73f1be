# Reviews

## 2027-01-09, of 0080a64: no bug found

I drove the built page in Chromium, with real key, mouse and touch events and a running audio clock.

- **The rules.** I sang 900 random morals, with reloads, new nights and new audiences, against a model of my
  own. The weights, deeds, numbers on the cards, 3,872 forecasts and the count of notes, lines and endings all
  agreed. That reached eight endings, and never more than two feasts running.
- **Doing things twice.** Held keys, double taps through two scenes, and double clicks on each dialog's way out
  in eight windows. None sang a moral or skipped a song. Nor did keys reach the play through the open book.
- **Sound.** The finale's words kept within 0.1 s of its rounds, from a cold start and with the processor slowed
  six times. The book's song faded on Escape, and waited for the play's. I timed the sound, and didn't hear it.
- **Saving.** Storage that was full, blocked, cleared or cut short, a frozen tab, old saves, and a save of 7,000
  morals, which opened in 0.2 s. Two tabs' morals were both taken once at 2 ms apart, and never at 5 ms or more.
- **Not tried:** another browser, a real phone, or a screen reader.

### For the owner to decide

README.md allows or names each of these, so they aren't bugs. They could hurt a player, worst first.

1. **Should muting in another tab stop a tab from ever saving again?** Sing Pride, open a second tab, fill the
   storage, and sing Pride and Word in the first. Make room, press M in the second tab, and finish the night in
   the first. It shows "Endings 1/9", but a reload gives scene 2 and 0/9. Without the M, all of it is saved. The
   tab does say that it can't save, but not that making room no longer helps. Muting doesn't put a tab behind,
   so a player wouldn't expect it to count here.
2. **Should a damaged save pass without a word?** Finish a night, cut three characters off the stored
   "playhouse", and reload. It's a new play with 0/9 endings, and no notice. The next save moves the old text
   to "playhouse.unread", which the page never offers back.
3. **Should the notice that it can't save cover the button under the text?** With storage blocked, it does at
   390 × 664, 320 × 480 and 568 × 320, so a player on a phone has to dismiss it to press on. After a second
   dismissal it stays away, though nothing is being saved.
4. **Should there be a way to mute while the book is open?** Press "Hear it" and then M, and the song goes on.
   The Mute button is behind the book. "Playing" in README.md says that M mutes, and gives no exception.
5. **Should an old save's book hold scenes that its player never saw?** Take a save from before people forgot
   overnight, with Pride four times, Kin three and Mercy seven. Each night after its first ended at the feast.
   Played again by today's rules, it fills in the page for "The Search", which that audience never reached.

### What README.md calls proved

I made slips in a copy, and `stet prove` still passed with each of these. The tests failed on all three copies.
README.md now says that these jobs are only tested.

- Notes were filed under the wrong scene and the wrong version. The claims about notes and forecasts use the
  same unproved `note_on` as the code.
- "Same audience, next night" replaced the audience with a new one, unasked. In the same copy, the page noted
  scenes that hadn't been played, and the last moral added no ending to the list.
- The play gave the speakers nothing, and the finale counted as over after its first round, which would let
  a song from the book cut it short.
