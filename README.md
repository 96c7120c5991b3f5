# Wobbling a Steel Sheet

A panel cut from an oil drum, which you can flex, shake, tap and dent. It's a model of 384 ways that a
sheet can ring, and the sound and the picture are both made from it as you play. No sound is sampled.

    stet run    # serves it at http://127.0.0.1:8080

It's written in Stet, whose pages are experimental. It has been tried only in Chromium.

## Questions for the owner

- **Should choosing a ring at "Ready" begin a take?** It doesn't, so that a take can be set up with no silence at
  its start. Once a take has begun, a change is a touch like any other, so a late one keeps the silence before it.
- **Should the ring be changeable in a playback?** It isn't, since a take has to sound as it was recorded. The choice
  shows the take's ring, a press does nothing, and the player's own comes back afterward.

## Playing it

- **Drag a glove sideways** to bend the sheet, which slides its tones up and down. The slider holds a bend.
- **Shake it up and down** for a rumble. Harder shaking spills into the high tones, as thunder and then a crash.
- **Tap it anywhere.** On a touch screen, one finger can bend while others tap.
- **Pick up the hammer** to make up to eight dents, each up to three blows deep. A dent raises the tones
  that move its spot, by up to an octave for all the dents together, and has a note of its own. It pops out when
  the sheet is arched, and in when it's flattened. A held bend doesn't pop one, and those that turn together pop
  together. A reload brings back the three old dents.
- **Let it ring** is Short, Normal or Long, and L goes to the next. At Long every tone dies away half as fast as at
  Normal, and at Short twice as fast. A change takes effect at once, and stops neither a cue nor a hush, even the
  one before "Ready". The page shows the one that the sheet is ringing with, and a reload brings back Normal.
- **Show me** has the hands perform a whoop, thunder, pops or a whole storm, and **Hush** puts a palm on the sheet.
  You can tap along. A press that moves more than ten pixels is a drag, and takes the sheet back.
- Press **?** for the keys. Shift and the arrows aim at any part of the sheet, and **X** strikes there.

The picture shows each tone with the shape and the amplitude that it has in the sound. All but the
slowest wobble are in slow motion, since no screen could keep up, and all are exaggerated.
A browser that can't make the sound says so, and still shows the sheet moving.

## Takes

- **Record,** or R, hushes the sheet, which takes no touches until the page says "Ready". The take begins at the
  first touch or cue, and has everything that's done to the sheet, including the ring and each change to it.
  Hush or choosing a ring doesn't begin one. Any other touch does, even a silent one such as smoothing.
- **Stop,** or Record or R again, closes it to new touches, and so does reaching 60 seconds. It runs on as the sheet
  would if left alone, and ends when its last touch has died away, so the silence before a late Stop isn't kept.
  Stopping before the first touch makes no take.
- **The list** has room for eight, and is kept in the browser. A new take is numbered one above the highest.
  One that can't be stored can be played and saved until a reload, and the page says so.
- **Play** hushes the sheet, and performs the take from the dents, the bend and the ring that it began with. A take
  from before there was a choice is at Normal. The page scrolls to the whole sheet and Stop, if they're out of view.
  The sheet takes no touches meanwhile. Hush, Stop, Record, another Play or deleting the take ends it early, with a
  hush. Then the player's own dents, counts, bend and ring come back without a sound.
- **Save** downloads it as a WAV file: stereo, 48,000 frames a second, 24 bits.
- **Use its dents** gives the sheet the dents that the take began with, and their counts. It doesn't hush the sheet,
  or change the ring.
- **Delete** asks first.

Play and Use its dents are off from Record until Stop, and Use its dents is off until a playback has been hushed.
If the player lets go of a bend or moves the slider while the sheet takes no touches, it comes back silently
with the bend that they're holding by then.

A take is stored as its touches, and its sound is made afresh each time. So a change to the sheet's voice would
change the takes that people have kept, and a test fails if one is made. The longest take makes a file of 26 MB,
which takes from ten seconds to half a minute.

## The rules that it keeps

The proofs are about the model, from the orders that it's sent to the samples and reports that it gives
back. They use its own formulas for how far a tone moves a spot, how fast it's moving and how much a dent
stiffens it. Those formulas are only tested, against answers that were worked out separately.

**A take sounds exactly as it did when it was recorded.**
- Proved: at each tick of a recording, and of a playback until it's ended, the sheet and its samples are the same,
  and depend on nothing but the take. The sound that's made for its file has those samples. It includes the last
  touch, and ends on a tick of zeros with no cue playing.
- Proved: Stop hands the take over whole, and leaves the sheet ringing. No touch reaches the sheet while it's being
  hushed for a take or playing one, except for the hush that ends a playback, and a change of ring outside one.
- Proved: nothing changes the player's dents while a take's are in their place. They come back on a silent sheet,
  with the player's bend and ring. A playback begins and gives the sheet back only in silence.
- Proved: the file has three bytes for each sample, which read back as the step that was chosen for it.
- Only tested: that it's the nearest step, the file's header, that the tail that's heard after Stop is the take's,
  when a take begins and closes, its length in the list, its number, and that it's stored and read back whole.

**The ring sets how fast the tones fade, and nothing else.**
- Proved: a change of ring leaves every tone and dent, the hands, and any cue or hush exactly as they were, and
  sounds no click. It's taken at once, except in a playback, where it changes nothing. It doesn't begin a take.
- Proved: the sheet has the ring that the player chose, unless it has a take's. Each tick fades it by that ring, and
  fading changes only a tone's energy. Each frame is told the ring. The rules below hold at all three.
- Only tested: that Short is twice as fast and Long half as fast, which is within 0.1% for every tone but a dent's
  snap, and within 3% for that. Also that Normal has the very samples that it had before there was a choice, the
  order that L goes in, that a hush takes under a second at each, and that the page marks the right one.

**Each dent is either in or out, and it clicks exactly once per change.**
- Proved: a dent that has clicked an odd number of times is out, and any other is in. Each touch and each
  tick of time sounds one click for each dent that changes side, and no others, and nothing else on the page
  can sound one. That holds in a playback too. So tapping, making a dent, smoothing one out and swapping dents
  never strike a click. A frame's touches are each taken once, in order, if the sheet is taking any.
- Proved: a click strikes every tone that moves the dent's spot, and a ringing tone as hard as a silent one.
  A dent doesn't chatter under a steady strain, and the strain of a full bend turns any dent.
- Only tested: how much the hands and the wobble strain each dent, that the clicks from a bend reach all of the
  sheet's tones, that a click is heard as a pop, and that the page shows the right side and count.
- Also only tested: that the sound never jumps, which would be heard as a click with no change of side.

**A tap excites each tone according to how much that tone moves the spot.**
- Proved: a tap adds to each tone's speed its force on that tone times how far the tone moves the spot, up
  to a limit on the tone's energy. The force depends on the tone's pitch, and not on how it's ringing. So a
  silent tone gets just that amplitude, a ringing one's changes by no more than that, and a tone that doesn't
  move the spot is left exactly as it was. The hammer rings the sheet in the same way.
- Only tested: that a tap doesn't make a ringing tone jump, how hard the knuckle and the hammer are, that a
  soft tap has less force on the high tones, and finding the spot under the pointer.

**An untouched sheet always fades to silence.**
- Proved: however the sheet was left, every sample is exactly zero after 30 seconds of sound, or 45 if a cue
  was playing. If a take was playing, that's over too within 150 seconds, and the sheet takes touches again.
  That holds for blocks of any sizes, with frames drawn at any time between them. If no sound is being played,
  the picture is silent and any cue is over after as much of the sheet's time.
- Proved: spilling never makes or loses energy, and no dent turns by itself once the hands have stopped. That's
  why only moving hands can pop a dent: if ringing could, each click might set off the next.
- Only tested: that it really takes about ten seconds, or under twenty at Long, that the sound dies away and isn't
  cut off, and that an idle page sends no touches.

**Dents change the sheet's voice.**
- Proved: after any change, every tone is stiffened by just what the dents now add to it, up to their limit,
  and each dent has tones of its own. The hammer deepens a dent that's in, up to three blows, or knocks in one
  that's out. If it hits none, it makes one if there's room. It leaves the others alone.
- Only tested: which dent a blow hits, and that a stiffer tone is heard at a higher pitch.

**The picture shows the same vibrations that are being heard.**
- Proved: each frame gets every tone's amplitude, pitch and slow-motion swing, and the dents and the hands, from
  the sheet that's being played, which in a playback is the take's. It counts as silent just when no tone has any
  energy. The sheet lives through one tick for each tick's worth of samples, and otherwise only through the ticks
  that a frame passes to it.
- Only tested: that the page passes those ticks just when the sound isn't running, the speed of the slow
  motion, that the sound and the drawn surface are each the sum of the tones, and that every tone is heard in
  both ears and on a single speaker.

It's also proved that no sample is too loud for the speakers, and that playing the sound and taking an order
can't panic, short of a dent's count of clicks overflowing. Everything else is only tested: the pitches, that
energy spills upward, that no sample is a NaN, and how soon a hush works. No rule is left to a check at run
time. The voice was tuned from spectrograms, and not by ear.

## The code

- site/src/steel has the model and its claims, with no vars or views. Start at sheet.stet. deck.stet
  records and plays takes, and replay.stet says what a take has to sound like.
- site/src/picture turns a glimpse of the model into an outline, light and paint.
- site/src has the page. player.stet keeps the model on the audio thread, and takes.stet keeps the takes.
- In a page test the audio thread never asks for samples, so most of those tests use the silent sheet.
  test/hear_it.mjs opens the built page in Chromium, and listens to what it sends to the speakers.
  test/hear_the_ring.mjs measures how fast that fades at each ring.
  test/hear_a_take.mjs compares it with a take's file and its playbacks, sample for sample, and
  slow/longest_take.mjs does so for the longest take. The gate doesn't run that one.
- saved has the layout of a stored take. `stet accept` keeps it up to date.
- proofs/found has the proofs that took a long search. `stet prove` keeps it up to date.

To check it, run `stet prove --thorough`, and then `stet test --thorough --scripts`.

The page uses Stet's look, icons, shortcuts and dialog. It leaves extra/gestures, which pans and zooms
where this needs one finger to hold while others tap, and extra/data_table, since the dents and the takes are a few
buttons and not rows to sort. The notices about sound and storage aren't toasts, because they stay true.
