# Reviews

## 2027-01-09, of 2304f1e

The built page was tried in a real Chromium. Its sound was measured, and not listened to.

### Bug: a take that closes while its tab is hidden is lost with the tab, without warning

- **Input:** Press Record, and at "Ready" press 4 for the whole storm. Two seconds later, go to another tab. After
  70 seconds, close the sheet's tab without going back to it, and open the page again.
- **Right answer:** Take 1 is listed, at 23.2 s. README.md says that reaching 60 seconds closes a take, that the list
  is kept in the browser, and that the page says so if a take can't be stored.
- **What it did:** The tab closed without a question, and the list was empty. Reloading the hidden tab lost the take
  too. It had closed by then: going back to the tab after 75 seconds lists it at once, at 23.2 s.

### For the owner to decide

- **Should leaving in the middle of a take ask first?** A reload while the page says "Recording" drops the take
  without a question. So does one in the same instant as Stop. From 50 ms after Stop, the take was safe.
- **Should the page say when the takes can't be read?** With the browser's storage made to refuse a read, eight takes
  showed as an empty list with no notice. Once it worked again, they all came back, but the take that was recorded
  meanwhile was a ninth, and was named Take 1 though the highest was Take 9.
- **Is the room for eight a hard limit?** With seven takes, and one tab at "Ready" while another records the eighth,
  the first goes on to make a ninth. Nothing is lost.
- **Should a silent touch add silence to a take?** README.md says that it does. A tap, and then L after 20 seconds,
  makes a take of 20.0 s, where the tap alone makes 7.3 s. Smoothing at "Ready", and a tap five seconds later, adds
  those five seconds to the start.
- **Should a second finger work the buttons?** While one finger held a glove, a tap on Record did nothing. That's how
  browsers treat buttons, but it means letting go of the sheet to reach them.

### What was tried, and held

- Six takes of random taps, hammer blows, drags, pushes, cues, hushes and changes of ring. Each file and playback
  matched what was first heard, sample for sample, after the sheet had been changed, and for two of them after a
  reload. The player's sheet came back each time, and Use its dents was silent. There was no NaN.
- Thunder's tail fell by 30, 14 and 6.5 decibels a second at Short, Normal and Long. A hush took about half a second
  at each, with a change of ring in the middle of it.
- The longest take (89 s, 26 MB), which saved in 20 s. Saving twice, and recording, saving and deleting during a save.
- Keys with the focus on the slider, on a button that had just been turned off, and in both dialogs. An arrow that was
  let go in a dialog. A drag that ended off the sheet.
- Two tabs, going away and back, refused storage, saving while offline, and a browser with no sound.
- Play at nine sizes from 320 by 568 to 1280 by 800, with eight takes. The sheet and Stop were in view at each.

### What's called proved

These six slips were made together in a scratch copy, and `stet prove` still passed. The tests weren't run on them.
README.md now says that these things are only tested.

- `Deck.fill` gives the speakers nothing but zeros.
- Play performs an empty take in place of the one that was chosen.
- A take begins with no bend, whatever the player is holding.
- The page is never handed a closed take.
- Long fades as Short does.
- Long changes the sheet's pitch.
