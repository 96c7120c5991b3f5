# Wobbling a Steel Sheet

This page is a panel cut from an oil drum, which you can flex, shake, tap and dent to hear it whoop, thunder and pop.
It's for anyone who wants a storm for a play, a film or a game, and for anyone who's curious how sound effects artists
get one out of a sheet of metal. You can record what you play, and save it as a sound file.

No sound is sampled. The page has a model of 384 ways that a sheet can ring, and it makes both the sound and the
picture from that model as you play.

## Running it, and saving a first sound

You need Stet, and node 22.15 or later. Stet's pages are experimental, and this one has been tried only in Chromium.
Run this in the project's folder:

    stet run

1. Open http://127.0.0.1:8080, and turn your sound on.
2. Press **R** to record, and wait until the page says "Ready".
3. Press **S** to tap the middle of the sheet. It rings, and the page says "Recording".
4. Press **R** again to stop. Take 1 appears under Takes, and it's 7.3 s long, since it runs on until the tap has
   died away.
5. Click **Save** in its row. The browser downloads steel-sheet-take-1.wav, which has 2,105,132 bytes.

For a roll of thunder, press **2** in place of S.

## Playing the sheet

- **Drag a glove sideways** to bend the sheet, which slides its tones up and down. The slider holds a bend.
- **Shake it up and down** for a rumble. Harder shaking spills into the high tones, as thunder and then a crash.
- **Tap it anywhere** to ring it. A press that moves more than ten pixels is a drag. On a touch screen, one finger can
  bend while others tap.
- **Pick up the hammer** to make up to eight dents, each up to three blows deep. A dent has a note of its own, and it
  raises the tones that move its spot, by up to an octave for all the dents together. It pops out when the sheet is
  arched, and in when it's flattened. A held bend doesn't pop one, and those that turn together pop together.
- **Let it ring** is Short, Normal or Long, and L goes to the next. At Long every tone dies away half as fast as at
  Normal, and at Short twice as fast. A change takes effect at once, and it stops neither a cue nor any hush. The page
  shows the ring that the sheet is ringing with.
- **Show me** has four cues, in which the hands perform a whoop, thunder, pops or a whole storm. You can tap along,
  and a drag takes the sheet back.
- **Hush,** or Escape, puts a palm on the sheet. A new touch lifts the hush, and moving the slider counts as one.
- **Press ?** to see the keys. Shift and the arrows aim at any part of the sheet, and X strikes there.

A reload brings back the three old dents and the Normal ring.

The picture shows each tone with the shape and the amplitude that it has in the sound. All but the slowest wobble are
in slow motion, since no screen could keep up, and all are exaggerated.

## Recording takes

- **Record,** or R, hushes the sheet until the page says "Ready". The take begins at the first touch or cue, and has
  everything that's done to the sheet, including the ring and each change to it.
- **Stop,** or Record or R again, closes the take to new touches, and so does reaching 60 seconds. It runs on as the
  sheet would if left alone, and ends when its last touch has died away, so the silence before a late Stop isn't kept.
- **The list** has room for eight takes, and is kept in the browser. A take is stored as soon as it closes, even in a
  hidden tab, and is numbered one above the highest.
- **Play** hushes the sheet, and performs the take from the dents, the bend and the ring that it began with. The page
  scrolls to the whole sheet and Stop, if they're out of view. Hush, Stop, Record, another Play or deleting the take
  ends it early, with a hush. However it ends, your own dents, counts, bend and ring come back without a sound.
- **Save** downloads the take as a stereo WAV file, with 48,000 frames a second and 24 bits a sample.
- **Use its dents** gives the sheet the dents that the take began with, and their counts. It doesn't hush the sheet,
  or change the ring.
- **Delete** asks first.

The sheet accepts no touches while it's being hushed for a take or is playing one, and a playback's ring can't be
changed. Play and Use its dents are off from Record until Stop, and Use its dents is off until a playback has been
hushed.

## Rarer cases

### Holding the sheet

- On a touch screen the first gesture can't be a drag, since a browser allows no sound until a finger has lifted.
  Until then a drag on the sheet or the slider does nothing, and the page says "Tap the sheet to turn its sound on."
  A first tap lands as the finger lifts, so that it's heard whole.
- Hush lets go of any glove or arrow that's held, even an arrow that's working the slider. The gloves go back to the
  slider's bend, and that press does nothing more. At "Ready" they go back without a sound.
- If you let go of a bend or move the slider while the sheet accepts no touches, it comes back silently with the bend
  that you're holding by then.

### Beginning and keeping a take

- Neither Hush nor choosing a ring begins a take. Any other touch does, even a silent one such as smoothing the dents
  out. Stopping before the first touch makes no take.
- The browser asks before you close or reload the page, from a take's first touch until it's stored. Once its length
  shows, it's stored, unless the page says that it couldn't be. Such a take can still be played and saved until a
  reload. A browser that crashes, or a phone that discards the tab, doesn't ask.
- Two tabs that record at once can make a ninth take.
- A take from before there was a choice of ring plays at Normal.
- The longest take makes a file of 26 MB, and saving it takes from ten seconds to half a minute.

### When the sound or the picture fails

- A browser that can't make the sound says so, and still shows the sheet moving.
- If the sound only couldn't be loaded, the page says that instead, and each touch tries again, at most twice a
  second. A touch on a silent sheet waits up to half a second for the sound, so as to be heard whole, and a sheet
  that's already ringing is faded in. If a take is being recorded or played, the sound waits for that to end. Nothing
  about the sheet or the takes is lost.
- If the browser's graphics restart, the sheet is painted again at once, and the written tones start blank.

## What is proved, and what is only tested

The proofs are about the model of the sheet, which makes its sound a tick at a time, 375 ticks to the second. No rule
is left to a check at run time. Several rules rely on three things that are only tested:

- The model's sound is what reaches the speakers. Of what's sent to them, it's proved only that it's never too loud,
  and that it falls silent.
- The page's controls do what they say, and the page shows what the model reports.
- The formulas are right for how far a tone moves a spot, how fast it's moving, and how much the dents stiffen it,
  which is by an octave at most. They're tested against answers that were worked out separately.

### Each dent is either in or out, and it clicks exactly once per change

It's proved that a dent is out just when it has clicked an odd number of times. It clicks once each time that it
changes side, in a playback too, and nothing else on the page can sound a click. So tapping, making a dent, smoothing
one out and swapping dents never do. While the sheet accepts touches, it's given each one once, in order. It's also
proved that a click strikes every tone that moves the dent's spot, and a ringing tone as hard as a silent one. A steady
strain never flips a dent back and forth, and no dent is too stiff for the strain of a full bend.

Only tests check how much the hands and the wobble strain each dent, that the clicks from a bend reach all of the
sheet's tones, and that a click is heard as a pop. They also check that the sound never jumps, which would be heard as
a click with no change of side.

### A tap excites each tone according to how much that tone moves the spot

It's proved that a tap pushes each tone in proportion to how far that tone moves the spot, up to a limit on the tone's
energy. The push is the same whether or not the tone is already ringing, and a tone that doesn't move the spot is left
exactly as it was. The hammer rings the sheet in the same way.

Only tests check that a tap doesn't make a ringing tone jump, how hard the knuckle and the hammer are, that a soft tap
has less force on the high tones, and which spot is under the pointer.

### An untouched sheet always fades to silence

It's proved that however the sheet was left, every sample is exactly zero after 30 seconds, or 45 if a cue was playing.
If a take was playing, that's over too within 150 seconds, and the sheet accepts touches again. If no sound is being
played, the picture comes to rest after as much of the sheet's time. It's also proved that spilling never makes or
loses energy, and that no dent turns by itself once the hands have stopped. That's why only moving hands can pop a
dent: if ringing could, each click might set off the next.

Only tests check that it really takes about ten seconds, or under twenty at Long, that the sound dies away and isn't
cut off, and that an idle page sends no touches.

### Dents change the sheet's voice

It's proved that after any change, every tone is stiffened by just what the dents now add to it, and that each dent has
tones of its own. The hammer deepens a dent that's in, up to three blows, or knocks in one that's out. If it hits none,
it makes one if there's room. It leaves the others alone.

Only tests check which dent a blow hits, and that a stiffer tone is heard at a higher pitch.

### The picture shows the same vibrations that are being heard

It's proved that the picture is given every tone's amplitude, pitch and slow-motion swing, and the dents and the hands,
from the very sheet that makes the sound. In a playback that's the take's. The sheet counts as silent just when no tone
has any energy. Its time keeps step with its sound, and otherwise passes only when the page moves it on.

Only tests check that the page moves it on just when the sound isn't running, the speed of the slow motion, that the
sound and the drawn surface are each the sum of the tones, and that every tone is heard in both ears and on a single
speaker.

### The ring sets how fast the tones fade, and nothing else

It's proved that at the moment that the ring is changed, every tone and dent, the hands, and any cue or hush stay
exactly as they were, and nothing clicks. The change has its effect at once, except in a playback, where it does
nothing. It doesn't begin a take. It's also proved that the sheet has the ring that the player chose, unless it has a
take's, and reports that one to the page. The other proofs hold at all three rings.

Only tests check that the ring changes how fast the tones fade, and leaves their pitches alone as they do. Short is
twice as fast and Long half as fast, to within 0.1%, or 3% for a dent's brief snap. They also check that Normal sounds
exactly as the sheet did before there was a choice.

### Unless there's a new touch, the sheet is silent within a second of Hush

It's proved that neither a hush nor the letting go that comes with it begins a take.

Only tests check how soon it's silent, at each ring and wherever the hands have to go, and that a press from before the
hush sends nothing after it.

### A take sounds exactly as it did when it was recorded

These things are proved:

- The model goes through the same motions and makes the same sound when a take is recorded as when it's played, until
  the playback is ended. Nothing but the take affects them.
- Its file is made from that same sound, with every sample in order. It includes the last touch, and ends in silence
  with no cue playing.
- Stop closes a take with all of its touches, and leaves the sheet ringing. No touch reaches the sheet while it's being
  hushed for a take or playing one, except for a hush, and a change of ring outside a playback.
- A playback begins and gives the sheet back only in silence. The player's dents come back unchanged, with their bend
  and ring.

Only tests check that a take begins with the player's dents and bend, and that Play and Use its dents use the take that
was chosen. They also check when a take begins and closes, its length and number, the file's header and rounding, and
that the tail that's heard after Stop is the take's.

### A take is never lost unless the player was asked or told

It's proved that the model drops no take. As many as have begun are handed to the page or reported as still open, and
none begins unless the page could tell from its own orders that one might.

Only tests check that a take which closes at 60 seconds has all of its touches, and that the page collects one while
its tab is hidden. They also check that it's listed, stored and read back whole, and that the browser asks just until
then.

### Everything else

It's proved that the model can't crash as it's touched or plays its sound, short of a dent's count of clicks
overflowing. The rest is only tested, including the pitches, that energy spills upward, that every sample is a valid
number, a finger's first gesture, and getting the sound back after an outage or the picture after a restart. The voice
was tuned from spectrograms, and not by ear.

## Changing the code

To check a change, run `stet prove --thorough`, and then `stet test --thorough --scripts`.

A take is stored as its touches, and its sound is made afresh each time. So a change to the sheet's voice would change
the takes that people have kept, and a test fails if one is made.

- site/src/steel has the model and its claims, with no vars or views. Start at sheet.stet. deck.stet records and plays
  takes, replay.stet says what a take has to sound like, and time_limits.stet says how long a sound can last.
- site/src/picture turns a glimpse of the model into an outline, light and paint.
- site/src has the page. playing.stet turns what the player does into touches, and presses.stet follows each press from
  landing to lifting. remote.stet queues the orders for the deck, and decks.stet runs it, on the audio thread or on the
  page. audio.stet says what state the sound is in, and takes.stet keeps the takes.
- test has scripts that open the built page in Chromium, and each says at its top what it tries. They're needed because
  the audio thread never asks for samples in a page test, so most page tests use the silent sheet. The scripts share
  the helpers in test/support.
- slow has two more scripts, for the longest take and for one that closes in a hidden tab. The commands above don't run
  them, so each says at its top how to.
- saved has the layout of a stored take, and `stet accept` keeps it up to date.
- proofs/found has the proofs that took a long search, and `stet prove` keeps it up to date.

The page uses Stet's look, icons, shortcuts and dialog. It leaves extra/gestures, which pans and zooms where this needs
one finger to hold while others tap, and extra/data_table, since the dents and the takes are a few buttons and not rows
to sort. The notices about sound and storage aren't toasts, because they stay true.
