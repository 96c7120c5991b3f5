# Wobbling a Steel Sheet

A panel cut from an oil drum, which you can flex, shake, tap and dent. It's a model of 384 ways that a
sheet can ring, and the sound and the picture are both made from it as you play. No sound is sampled.

    stet run    # serves it at http://127.0.0.1:8080

It's written in Stet, whose pages are experimental. It has been tried only in Chromium.

## Playing it

- **Drag a glove sideways** to bend the sheet, which slides its tones up and down. The slider holds a bend.
- **Shake it up and down** for a rumble. Harder shaking spills into the high tones, as thunder and then a crash.
- **Tap it anywhere.** On a touch screen, one finger can bend while others tap.
- **Pick up the hammer** to make up to eight dents, each up to three blows deep. A dent raises the tones
  that move its spot, by up to an octave for all the dents together, and has a note of its own. It pops out when
  the sheet is arched, and in when it's flattened. A held bend doesn't pop one, and those that turn together pop
  together. A reload brings back the three old dents.
- **Let it ring** is Short, Normal or Long, and L goes to the next. At Long every tone dies away half as fast as at
  Normal, and at Short twice as fast. A change takes effect at once, and stops neither a cue nor a hush, even the
  one before "Ready". The page shows the one that the sheet is ringing with, and a reload brings back Normal.
- **Show me** has the hands perform a whoop, thunder, pops or a whole storm. You can tap along. A press that moves
  more than ten pixels is a drag, and takes the sheet back.
- **Hush,** or Escape, puts a palm on the sheet, and lets go of any glove or arrow that's held, even an arrow that's
  working the slider. The gloves go back to the slider's bend, and that press does nothing more. A new touch lifts the
  hush, and moving the slider is one. At "Ready" the gloves go back without a sound.
- Press **?** for the keys. Shift and the arrows aim at any part of the sheet, and **X** strikes there.

**On a touch screen, the first gesture can't be a drag,** since a browser allows no sound until a finger has lifted.
Until then a drag on the sheet or the slider does nothing, and the page says "Tap the sheet to turn its sound on."
A first tap lands as the finger lifts, so that it's heard whole.

The picture shows each tone with the shape and the amplitude that it has in the sound. All but the
slowest wobble are in slow motion, since no screen could keep up, and all are exaggerated. If the browser's
graphics restart, the sheet is painted again at once, and the written tones start blank.

A browser that can't make the sound says so, and still shows the sheet moving. If the sound only couldn't be loaded,
the page says that instead, and each touch tries again, at most twice a second. A touch on a silent sheet waits up to
half a second for it, so as to be heard whole, and a sheet that's already ringing is faded in. If a take is being
recorded or played, the sound waits for that to end. Nothing about the sheet or the takes is lost.

## Takes

- **Record,** or R, hushes the sheet, which takes no touches until the page says "Ready". The take begins at the
  first touch or cue, and has everything that's done to the sheet, including the ring and each change to it.
  Hush or choosing a ring doesn't begin one. Any other touch does, even a silent one such as smoothing.
- **Stop,** or Record or R again, closes it to new touches, and so does reaching 60 seconds. It runs on as the sheet
  would if left alone, and ends when its last touch has died away, so the silence before a late Stop isn't kept.
  Stopping before the first touch makes no take.
- **The list** has room for eight, and is kept in the browser. Two tabs recording at once can make a ninth take.
  A new take is numbered one above the highest, and is stored as soon as it closes, even in a hidden tab. One that
  can't be stored can be played and saved until a reload, and the page says so.
- **Closing or reloading the page** has the browser ask first, from a take's first touch until it's stored. Once its
  length shows, it's stored, unless the page says otherwise. A browser that crashes, or a phone that discards the tab,
  doesn't ask.
- **Play** hushes the sheet, and performs the take from the dents, the bend and the ring that it began with. A take
  from before there was a choice is at Normal. The page scrolls to the whole sheet and Stop, if they're out of view.
  The sheet takes no touches meanwhile, and its ring can't be changed. Hush, Stop, Record, another Play or deleting
  the take ends it early, with a hush. Then the player's own dents, counts, bend and ring come back without a sound.
- **Save** downloads it as a WAV file: stereo, 48,000 frames a second, 24 bits.
- **Use its dents** gives the sheet the dents that the take began with, and their counts. It doesn't hush the sheet,
  or change the ring.
- **Delete** asks first.

Play and Use its dents are off from Record until Stop, and Use its dents is off until a playback has been hushed.
If the player lets go of a bend or moves the slider while the sheet takes no touches, it comes back silently
with the bend that they're holding by then.

A take is stored as its touches, and its sound is made afresh each time. So a change to the sheet's voice would
change the takes that people have kept, and a test fails if one is made. The longest take makes a file of 26 MB,
which takes from ten seconds to half a minute.

## The rules that it keeps

The proofs are about the model of the sheet, which makes its sound a tick at a time, 375 ticks to the second.
Three things that several rules rely on are only tested:

- That the model's sound is what reaches the speakers. Of what's sent to them, it's proved only that it's never too
  loud, and that it falls silent.
- That the page's controls do what they say, and that it shows what the model reports.
- The formulas for how far a tone moves a spot, how fast it's moving, and how much the dents stiffen it, which is by
  an octave at most. They're tested against answers that were worked out separately.

**A take sounds exactly as it did when it was recorded.**
- Proved: the model goes through the same motions and makes the same sound when a take is recorded as when it's
  played, until the playback is ended. Nothing but the take affects them.
- Proved: its file is made from that same sound, with every sample in order. It includes the last touch, and ends in
  silence with no cue playing.
- Proved: Stop closes a take with all of its touches, and leaves the sheet ringing. No touch reaches the sheet while
  it's being hushed for a take or playing one, except for a hush, and a change of ring outside a playback.
- Proved: a playback begins and gives the sheet back only in silence. The player's dents come back unchanged, with
  their bend and ring.
- Only tested: that a take begins with the player's dents and bend, and that Play and Use its dents use the take that
  was chosen. Also when a take begins and closes, its length and number, the file's header and rounding, and
  that the tail that's heard after Stop is the take's.

**A take is never lost unless the player was asked or told.**
- Proved: the model drops no take. As many as have begun are handed to the page or reported as still open, and none
  begins unless the page could tell from its own orders that one might.
- Only tested: that a take which closes at 60 seconds has all of its touches, and that the page collects one while its
  tab is hidden. Also that it's listed, stored and read back whole, and that the browser asks just until then.

**Unless there's a new touch, the sheet is silent within a second of Hush.**
- Proved: neither a hush nor the letting go that comes with it begins a take.
- Only tested: how soon it's silent, at each ring and wherever the hands have to go, and that a press from before the
  hush sends nothing after it.

**The ring sets how fast the tones fade, and nothing else.**
- Proved: at the moment that the ring is changed, every tone and dent, the hands, and any cue or hush stay exactly as
  they were, and nothing clicks. The change is taken at once, except in a playback, where it does nothing. It doesn't
  begin a take.
- Proved: the sheet has the ring that the player chose, unless it has a take's, and reports that one to the page.
  The rules below hold at all three.
- Only tested: that the ring changes how fast the tones fade, and leaves their pitches alone as they do. Short is
  twice as fast and Long half as fast, to within 0.1%, or 3% for a dent's brief snap. Also that Normal sounds exactly
  as the sheet did before there was a choice.

**Each dent is either in or out, and it clicks exactly once per change.**
- Proved: a dent is out just when it has clicked an odd number of times. It clicks once each time that it changes
  side, in a playback too, and nothing else on the page can sound a click. So tapping, making a dent, smoothing one
  out and swapping dents never do. While the sheet is taking touches, it takes each one once, in order.
- Proved: a click strikes every tone that moves the dent's spot, and a ringing tone as hard as a silent one.
  A steady strain never flips a dent back and forth, and no dent is too stiff for the strain of a full bend.
- Only tested: how much the hands and the wobble strain each dent, that the clicks from a bend reach all of the
  sheet's tones, and that a click is heard as a pop. Also that the sound never jumps, which would be heard as a click
  with no change of side.

**A tap excites each tone according to how much that tone moves the spot.**
- Proved: a tap pushes each tone in proportion to how far that tone moves the spot, up to a limit on the tone's
  energy. The push is the same whether or not the tone is already ringing, and a tone that doesn't move the spot is
  left exactly as it was. The hammer rings the sheet in the same way.
- Only tested: that a tap doesn't make a ringing tone jump, how hard the knuckle and the hammer are, that a
  soft tap has less force on the high tones, and finding the spot under the pointer.

**An untouched sheet always fades to silence.**
- Proved: however the sheet was left, every sample is exactly zero after 30 seconds, or 45 if a cue was playing.
  If a take was playing, that's over too within 150 seconds, and the sheet takes touches again. If no sound is being
  played, the picture comes to rest after as much of the sheet's time.
- Proved: spilling never makes or loses energy, and no dent turns by itself once the hands have stopped. That's
  why only moving hands can pop a dent: if ringing could, each click might set off the next.
- Only tested: that it really takes about ten seconds, or under twenty at Long, that the sound dies away and isn't
  cut off, and that an idle page sends no touches.

**Dents change the sheet's voice.**
- Proved: after any change, every tone is stiffened by just what the dents now add to it, and each dent has tones of
  its own. The hammer deepens a dent that's in, up to three blows, or knocks in one that's out. If it hits none, it
  makes one if there's room. It leaves the others alone.
- Only tested: which dent a blow hits, and that a stiffer tone is heard at a higher pitch.

**The picture shows the same vibrations that are being heard.**
- Proved: the picture is given every tone's amplitude, pitch and slow-motion swing, and the dents and the hands, from
  the very sheet that makes the sound. In a playback that's the take's. The sheet counts as silent just when no tone
  has any energy. Its time keeps step with its sound, and otherwise passes only when the page moves it on.
- Only tested: that the page moves it on just when the sound isn't running, the speed of the slow motion, that the
  sound and the drawn surface are each the sum of the tones, and that every tone is heard in both ears and on a
  single speaker.

It's also proved that the model can't crash as it takes a touch or plays its sound, short of a dent's count of clicks
overflowing. Everything else is only tested: the pitches, that energy spills upward, that every sample is a valid
number, a finger's first gesture, and getting the sound back after an outage or the picture after a restart.
No rule is left to a check at run time. The voice was tuned from spectrograms, and not by ear.

## The code

- site/src/steel has the model and its claims, with no vars or views. Start at sheet.stet. deck.stet
  records and plays takes, and replay.stet says what a take has to sound like.
- site/src/picture turns a glimpse of the model into an outline, light and paint.
- site/src has the page. player.stet keeps the model on the audio thread, or on the page while there's no sound.
  takes.stet keeps the takes, and first_touch.stet holds a finger back until the browser allows sound.
- In a page test the audio thread never asks for samples, so most of those tests use the silent sheet.
  test/hear_it.mjs opens the built page in Chromium, and listens to what it sends to the speakers.
  test/hear_the_ring.mjs measures how fast that fades at each ring.
  test/hear_a_take.mjs compares it with a take's file and its playbacks, sample for sample, and
  slow/longest_take.mjs does so for the longest take. The other scripts try a hush, a phone's first gesture, an
  outage, a graphics restart, and leaving in the middle of a take. The gate doesn't run those in slow/.
- saved has the layout of a stored take. `stet accept` keeps it up to date.
- proofs/found has the proofs that took a long search. `stet prove` keeps it up to date.

To check it, run `stet prove --thorough`, and then `stet test --thorough --scripts`.

The page uses Stet's look, icons, shortcuts and dialog. It leaves extra/gestures, which pans and zooms
where this needs one finger to hold while others tap, and extra/data_table, since the dents and the takes are a few
buttons and not rows to sort. The notices about sound and storage aren't toasts, because they stay true.
