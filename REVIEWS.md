# Reviews

The three bugs below have since been fixed, and so have the hush that letting go canceled, a phone's first shake, and
leaving in the middle of a take. The owner settled the other questions with no change.

## 2027-01-09, of d2d533d

A second look at the same code, where the review below didn't go. The built page was tried in a real Chromium, with
touch emulated. Its sound was measured, and not listened to. The bug in the review below is still open.

### Bug 1: if the connection is down at the first touch, there's no sound until a reload, and the browser is blamed

- **Input:** Open the page, and let it load. Make its server unreachable, and press S. Bring the server back, wait
  30 seconds, and press 2 for thunder. One 503 for the sound's script does the same. DevTools' Offline switch didn't.
- **Right answer:** The thunder is heard, since this browser can make the sound. Failing that, the page says what's
  wrong and what to do, as Save does with "Check your connection, and press Save again."
- **What it did:** From the first touch it said "This browser can't make the sound here. It needs Web Audio, on a page
  that's served over https." That stayed once the server was back, and taps, cues and Play were all mute. A reload
  cures it, but nothing says so, and it loses the player's dents.

### Bug 2: after the browser's graphics restart, the sheet vanishes, and comes back without its paint

- **Input:** Open the page with canvases drawn by the GPU, and restart the GPU process, as a driver reset does. Here
  that was forced, by DevTools' `Browser.crashGpuProcess`, in a Chromium run with `--enable-gpu --use-angle=swiftshader
  --enable-unsafe-swiftshader --ignore-gpu-blocklist --enable-gpu-rasterization`. Wait six seconds, and press S.
- **Right answer:** The red drum is drawn again. SPEC.md has the picture show the sheet, and the browser had given
  the canvas back, with a `contextrestored` event.
- **What it did:** The gloves held nothing, with three dent numbers in the air. After the tap the sheet was black
  and cream, with no paint or lettering, and smears of color. A resize left it see-through. Only a reload mended it.
  If the sheet had been played before the restart, it didn't vanish, but still lost its paint.

### For the owner to decide

- **Should letting go of the sheet cancel a hush?** The ticket says that Hush works within a second, and README.md
  gives no exception, but any touch lifts it. At Long, shake a glove, press Escape, and let go 50 ms later: a second
  on, the level is -36 decibels, and silence takes 12 s. Moving the held mouse by one pixel does the same.
- **Should a phone's first shake be silent?** A browser allows no sound until a finger lifts. If the first gesture
  is "Shake up and down", the page says "Crash!" and counts pops with every sample zero, and then the sound starts
  at nearly full scale when the finger lifts. Nothing says to tap first. A first tap was heard whole.
- **Should the page say that the sound is still loading?** With its script held up for three seconds, six taps got no
  sound, picture or notice, and then landed together, at a peak of 0.94 where one makes 0.39.
- **Should Use its dents ask first?** It replaced three newly hammered dents, and there's no way back to them.
- **Should leaving the tab let go at once?** Hold → in a take, and go to another tab for 15 seconds. The sheet is let
  go only on coming back, so the take has that long a wait and then a whoop.
- **Should X strike while Shift is still down from aiming?** It does nothing. Nor does L on a Russian layout.
- **Should a wide phone that's turned sideways get the phone's layout?** At 844 by 390 the stage is 251 pixels wide,
  where the smaller 800 by 360 gives it 352.

### What was tried, and held

- A take of hammer blows and the storm, from the build before there was a ring (045d2c5), gave the same file byte for
  byte in this one. A tab left open on that build did no harm to new takes, though it listed the Long ones at
  Normal's length, and said that it couldn't store them.
- A full disk and then room again, site data cleared while the page was open, and recording and saving over plain http.
- A tap in the middle of a smooth sheet left four tones with a still line there at least 27 decibels below a tap at
  the top left. Dents landed under the pointer when flat, arched, pinch-zoomed, and at three screen sizes.
- Four minutes of storms, taps and hammer blows at Long, with eight dents. The page's memory stayed level, and it was
  silent 18 s later. The sound dropped out for half a second in all, on a machine with no GPU.
- Sound that's suspended and resumed, a double tap on Play and on Delete, Caps Lock, the number pad, and forced colors.

## 2027-01-09, of 2304f1e

The built page was tried in a real Chromium. Its sound was measured, and not listened to.

### Bug: a take that closes while its tab is hidden is lost with the tab, without warning

- **Input:** Press Record, and at "Ready" press 4 for the whole storm. Two seconds later, go to another tab. After
  70 seconds, close the sheet's tab without going back to it, and open the page again.
- **Right answer:** Take 1 is listed, at 23.2 s. README.md says that reaching 60 seconds closes a take, that the list
  is kept in the browser, and that the page says so if a take can't be stored.
- **What it did:** The tab closed without a question, and the list was empty. Reloading the hidden tab lost the take
  too. It had closed by then: going back to the tab after 75 seconds lists it at once, at 23.2 s.

### For the owner to decide

- **Should leaving in the middle of a take ask first?** A reload while the page says "Recording" drops the take
  without a question. So does one in the same instant as Stop. From 50 ms after Stop, the take was safe.
- **Should the page say when the takes can't be read?** With the browser's storage made to refuse a read, eight takes
  showed as an empty list with no notice. Once it worked again, they all came back, but the take that was recorded
  meanwhile was a ninth, and was named Take 1 though the highest was Take 9.
- **Is the room for eight a hard limit?** With seven takes, and one tab at "Ready" while another records the eighth,
  the first goes on to make a ninth. Nothing is lost.
- **Should a silent touch add silence to a take?** README.md says that it does. A tap, and then L after 20 seconds,
  makes a take of 20.0 s, where the tap alone makes 7.3 s. Smoothing at "Ready", and a tap five seconds later, adds
  those five seconds to the start.
- **Should a second finger work the buttons?** While one finger held a glove, a tap on Record did nothing. That's how
  browsers treat buttons, but it means letting go of the sheet to reach them.

### What was tried, and held

- Six takes of random taps, hammer blows, drags, pushes, cues, hushes and changes of ring. Each file and playback
  matched what was first heard, sample for sample, after the sheet had been changed, and for two of them after a
  reload. The player's sheet came back each time, and Use its dents was silent. There was no NaN.
- Thunder's tail fell by 30, 14 and 6.5 decibels a second at Short, Normal and Long. A hush took about half a second
  at each, with a change of ring in the middle of it.
- The longest take (89 s, 26 MB), which saved in 20 s. Saving twice, and recording, saving and deleting during a save.
- Keys with the focus on the slider, on a button that had just been turned off, and in both dialogs. An arrow that was
  let go in a dialog. A drag that ended off the sheet.
- Two tabs, going away and back, refused storage, saving while offline, and a browser with no sound.
- Play at nine sizes from 320 by 568 to 1280 by 800, with eight takes. The sheet and Stop were in view at each.

### What's called proved

These six slips were made together in a scratch copy, and `stet prove` still passed. The tests weren't run on them.
README.md now says that these things are only tested.

- `Deck.fill` gives the speakers nothing but zeros.
- Play performs an empty take in place of the one that was chosen.
- A take begins with no bend, whatever the player is holding.
- The page is never handed a closed take.
- Long fades as Short does.
- Long changes the sheet's pitch.
