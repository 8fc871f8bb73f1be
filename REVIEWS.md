# Reviews

## 2027-01-09, of 0080a64: no bug found

I drove the built page in Chromium, with real key, mouse and touch events and a running audio clock.

- **The rules.** I sang 900 random morals, with reloads, new nights and new audiences, against a model of my
  own. The weights, deeds, numbers on the cards, 3,872 forecasts and the count of notes, lines and endings all
  agreed. That reached eight endings, and never more than two feasts running.
- **Doing things twice.** Held keys, double taps through two scenes, and double clicks on each dialog's way out
  in eight windows. None sang a moral or skipped a song. Nor did keys reach the play through the open book.
- **Sound.** The finale's words kept within 0.1 s of its rounds, from a cold start and with the processor slowed
  six times. The book's song faded on Escape, and waited for the play's. I timed the sound, and didn't hear it.
- **Saving.** Storage that was full, blocked, cleared or cut short, a frozen tab, old saves, and a save of 7,000
  morals, which opened in 0.2 s. Two tabs' morals were both taken once at 2 ms apart, and never at 5 ms or more.
- **Not tried:** another browser, a real phone, or a screen reader.

### For the owner to decide

README.md allows or names each of these, so they aren't bugs. They could hurt a player, worst first.

1. **Should muting in another tab stop a tab from ever saving again?** Sing Pride, open a second tab, fill the
   storage, and sing Pride and Word in the first. Make room, press M in the second tab, and finish the night in
   the first. It shows "Endings 1/9", but a reload gives scene 2 and 0/9. Without the M, all of it is saved. The
   tab does say that it can't save, but not that making room no longer helps. Muting doesn't put a tab behind,
   so a player wouldn't expect it to count here.
2. **Should a damaged save pass without a word?** Finish a night, cut three characters off the stored
   "playhouse", and reload. It's a new play with 0/9 endings, and no notice. The next save moves the old text
   to "playhouse.unread", which the page never offers back.
3. **Should the notice that it can't save cover the button under the text?** With storage blocked, it does at
   390 × 664, 320 × 480 and 568 × 320, so a player on a phone has to dismiss it to press on. After a second
   dismissal it stays away, though nothing is being saved.
4. **Should there be a way to mute while the book is open?** Press "Hear it" and then M, and the song goes on.
   The Mute button is behind the book. "Playing" in README.md says that M mutes, and gives no exception.
5. **Should an old save's book hold scenes that its player never saw?** Take a save from before people forgot
   overnight, with Pride four times, Kin three and Mercy seven. Each night after its first ended at the feast.
   Played again by today's rules, it fills in the page for "The Search", which that audience never reached.

### What README.md calls proved

I made slips in a copy, and `stet prove` still passed with each of these. The tests failed on all three copies.
README.md now says that these jobs are only tested.

- Notes were filed under the wrong scene and the wrong version. The claims about notes and forecasts use the
  same unproved `note_on` as the code.
- "Same audience, next night" replaced the audience with a new one, unasked. In the same copy, the page noted
  scenes that hadn't been played, and the last moral added no ending to the list.
- The play gave the speakers nothing, and the finale counted as over after its first round, which would let
  a song from the book cut it short.

## 2027-01-09, of a191a3d: one bug

I looked where the review above didn't, in the built page in Chromium, with a running audio clock.

### The bug: after the browser's Back button, the book can cut the play's song short

**Input.** This is the ticket's case 3, with a visit to another page. In a fresh browser, sing Pride and then
Kin. In "The Keeper", press "Listen to the house". A second later, go to another page in the same tab. After ten
seconds, press the browser's Back button, and then B. Chromium brings the page back without reloading it.

**The right answer.** Either Kin is over and nothing is heard, or it goes on and the book waits for it. README.md
says: "While its own song or finale is being sung, the buttons can't be pressed, and the book says why."

**What it did.** The house took up Kin where it had left off, with six seconds to go, but the page showed no
singing. "Hear it" could be pressed, and the book gave no reason to wait. Pressing it cut Kin off, five seconds
early. Without the visit, the button was disabled at that point, and the book said why.

The same visit, a second into either of these, also goes wrong:

- **The finale of case 4.** Its words run nearly a round ahead of the voices from then on, and so show refrains
  that nobody is singing yet. The buttons come back with 6.6 s of the last round to go, and pressing one cuts off
  all six refrains.
- **The book's song of case 1.** It goes on for six seconds with no words, and its button reads "Hear it", so
  there's no "Stop". README.md has the words and "Stop" showing while it's sung. Closing the book does fade it.

I saw all three under `stet run`, and from a plain file server. No save or note was lost.

### What else I tried

- **Leaving and coming back.** A page that came back by Back after another tab had played on dropped its moral,
  said so, and kept the other's notes. A finale went on rightly in a hidden tab, though its lit syllables were
  late for the rest of the round that I came back in. If it was muted, its rounds ended up about 1.5 s late.
- **What's in sight.** I played 130 steps in each of twelve windows, from 320 × 480 to 2560 × 1300, and looked for
  anything covering the sung words, the newest line or the button. I found just the scrolling back that README.md
  names. In four windows I pressed all 61 buttons of a well-filled book by keyboard, and the words were in sight.
- **Keys and clicks.** Double clicks on "On to the finale" and "Choose a moral" never pressed what came under the
  pointer. No key reached the play from an open book that had lost the focus. The number pad, Caps Lock and a
  French keyboard's digits work. B and M don't on a Russian one.
- **Sound.** Nothing clipped at five rates from 8 to 192 kHz, and the loudest of 25 finales peaked at 0.75. The play
  goes on without Web Audio, and still sings without a worker. I measured the sound, and didn't hear it.
- **Not tried:** another browser, a real phone, or a screen reader.

### For the owner to decide

These are besides the five above, and worst first.

1. **Should a run of quick clicks be able to skip the finale for good?** Click four times, 0.2 s apart, on the right
   half of "On to the finale", at 1366 × 650. The fourth click presses "Same audience, next night". The ending is
   listed, but half the audience has forgotten, and a reload doesn't bring that finale back. README.md invites
   such runs, and says that every other click counts.
2. **Should a screen reader be told of each new scene?** The text's live region is replaced as a scene opens, and
   the focus stays on the button. Screen readers often don't read out a region that arrives already filled, so a
   player may hear only "Listen to the house". I saw the region replaced, but had no screen reader to try.
3. **Should the book be readable in high-contrast mode?** With forced colors, its cover is see-through. "Forecasts",
   "Back to the play" and the reason to wait are drawn over the play's own text. The pages themselves are clear.
4. **Should the finale name an ending that hasn't been seen?** Case 4's says "the ending would have been The Open
   Door", while the list of endings still hides that title behind "Not yet seen".
