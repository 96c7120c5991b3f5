# Wobbling a Steel Sheet

A panel cut from an oil drum, which you can flex, shake, tap and dent. It's a model of 384 ways that a
sheet can ring, and the sound and the picture are both made from it as you play. There are no recordings.

    stet run    # serves it at http://127.0.0.1:8080

It's written in Stet, whose pages are experimental. It has been tried only in Chromium.

## Playing it

- **Drag a glove sideways** to bend the sheet, which slides its tones up and down. The slider holds a bend.
- **Shake it up and down** for a rumble. Harder shaking spills into the high tones, as thunder and then a crash.
- **Tap it anywhere.** On a touch screen, one finger can bend while others tap.
- **Pick up the hammer** to make up to eight dents, each up to three blows deep. A dent raises the tones
  that move its spot, and has a note of its own. It pops out when the sheet is arched, and in when it's flattened.
- **Show me** has the hands perform a whoop, thunder, pops or a whole storm, and **Hush** puts a palm on the sheet.
- Press **?** for the keys.

The picture shows each tone with the shape and the amplitude that it has in the sound. All but the
slowest wobble are in slow motion, since no screen could keep up, and all are exaggerated. Dents aren't
kept after a reload. A browser that can't make the sound says so, and still shows the sheet moving.

## The rules that it keeps

**Each dent is either in or out, and it clicks exactly once per change.**
- Proved: a dent that has clicked an odd number of times is out, and any other is in. Each hammer blow,
  push and tick of time sounds one click for each dent that changes side, and no others. A dent doesn't
  chatter under a steady strain, and the strain of a full bend turns any dent.
- Only tested: how much the hands and the wobble strain each dent, that a click is heard as a pop, and
  that the page shows the right side and count.
- Making a dent and smoothing it out aren't changes of side, so they don't click.

**A tap excites each tone according to how much that tone moves the spot.**
- Proved: a tap gives a silent tone an amplitude of the tap's force on it times how far it moves the spot.
  A tone that doesn't move the spot is left exactly as it was.
- Only tested: how far each tone moves each spot, that a soft tap has less force on the high tones, how
  a tap adds to or checks a tone that's already ringing, and finding the spot under the pointer.

**An untouched sheet always fades to silence.**
- Proved: however the sheet was left, every tone has exactly no energy within 30 seconds of the sheet's
  time. Spilling never makes or loses energy, and no dent turns by itself once the hands have stopped. That's
  why only moving hands can pop a dent: if ringing could, each click might set off the next.
- Only tested: that it really takes about ten seconds, that no energy means samples of exactly zero, and that
  every cue ends.

It's also proved that making the sound and taking a touch can't panic, short of a dent's count of clicks
overflowing. Everything else is only tested: the pitches, that energy spills upward, that the sound doesn't clip,
and that the picture is the sum of the tones being heard. The voice was tuned from spectrograms, and not by ear.

## The code

- site/src/steel has the model and its claims, with no vars or views. Start at sheet.stet.
- site/src/picture turns a glimpse of the model into an outline, light and paint.
- site/src has the page. player.stet keeps the model on the audio thread.
- A page test can't run the audio thread, so those tests use the silent sheet. test/hear_it.mjs opens the
  built page in Chromium, and listens to what it sends to the speakers.

To check it, run `stet prove --thorough`, and then `stet test --thorough --scripts`.

The page uses Stet's look, icons, shortcuts and dialog. It leaves extra/gestures, which pans and zooms
where this needs one finger to hold while others tap, and extra/data_table, since the dents are a few
buttons and not rows to sort. The notice about sound isn't a toast, because it stays true.
