# Reviews

The four bugs below have been fixed. So have three of the questions: the pebble that's dropped behind a pupil,
the one that she's thrown to, and the clumsy pinch. The owner has decided that the others need no change.

## 2027-01-09, of 505dc9e

Two small bugs were found, and both need a switched pair. Each case starts on the opening screen at 1100
by 700, paused before anything has moved. Places are in the world's units, from the middle of the sand,
with y running down.

### Bugs, worst first

**1. An ant remembers a pebble that she was carried past, if her lesson is then given up.**

- Input: set the patience slider to 2 s. Tap Galovette, near (-73, -37), whom Hesanissa is carrying. Play
  for 6.67 s (200 ticks), and pause at the upper right roof's edge. Press C, which sets her down
  near (81, -57). Press S, and play for just over 2 s, until Hesanissa gives up.
- Right answer: she has no landmarks, since she has walked past no pebble. SPEC.md says that a pupil
  remembers only landmarks that she passed on her own feet. README.md says that a passenger who's set
  down "studies only the pebbles that she passes from there".
- What it did: her card says "Scouting for a new nest." and "Remembers 1 landmark.", and the big brown
  pebble at (73, -43) is ringed as hers. She was carried past it, and never took a step toward it.
- It's rare. Of 1,092 passengers who were treated so at the move's stops, 505 became scouts, and 5 learned
  a pebble that they had never walked toward, though they may have tumbled near it. It can make a guide:
  at 5:00, Galesith, near (60, -36), founds Madder 2 with such a pebble as one of her two landmarks.

**2. After a switch, the headline gives a false reason for the carry.**

- Input: choose 0:30 on the timeline. Press "Watch a lesson", and then "Carry instead".
- Right answer: a headline that's true. The slider asks for 8 helpers, no ant has met more than 1, and the
  only carry is the viewer's. How guides choose is what the page is there to show.
- What it did: "The guides are teaching…" changes to "Guides who have met enough helpers have begun to
  carry." It does the same at 0:45 and 1:00.

### For the owner to decide

- **One switch changes the whole move, by chance.** The ticket wants to see what one lesson more or less
  does to the tree. Press "Watch a lesson" and "Carry instead", and play. For 4 s only Norely and Eline
  are anywhere else than they would have been, but at 10 s 2,002 ants are. With one lesson fewer, the move
  ends with *more* taught: 474, against 467. Teaching Hesania instead gives 483. The notebook warns that
  times may be luck, but not that the counts and the tree may be. Is that enough for "A switch changes
  only that pair"?
- **A pupil learns a pebble that's dropped behind her.** The proof asks only that it's in sight, and not
  that she passed it. With a far pebble moved to five units behind each in turn, 39 of the 107 pupils had
  learned it within half a second. Should that count as passing it?
- **An ant who was carried most of the way can guide all of it.** Tap Lilado, whose carrier has come three
  quarters of the way, near (35, -75), and press C. She learns three landmarks, and is soon leading
  Tamanis from the old nest, over ground that she never walked. The tree inks that as her route. README.md
  gives this as a rule, but it lets the viewer have a guide for a quarter of a lesson.
- **Pausing can still leave a lifted roof drawn on.** Play, tap the upper right roof, and pause 0.4 s
  later. The roof stays over the nest, with the hint "Tap to put the roof back.", as in the ticket's
  complaint. The ticket asks only about a roof that's changed while paused.

### What else was tried, and held

- 24 moves on other sand, wide and tall, with 400 s of switches and separations, several a second, and
  moved pebbles, lifted roofs, gusts and changed sliders. The cards and the marks were built each second.
  Nothing panicked, no ant strayed far off, and every move ended once it was left alone.
- 120 undisturbed moves on 40 sands, at the least patience. Each took 6:01 to 7:12, and no ant was lost.
- The built page in Chromium, with the browser's own key and mouse events: C held, with Caps Lock, Shift
  and Ctrl, and with the notebook open; keys after the focused button is disabled or gone; switching twice;
  scrubbing the timeline; switching at an earlier stop and going back again; Run again; and starting over.
- A guide's card with a message showing, at 390 by 760 and 740 by 360.

The GPU was a software one, and no other browser was tried.

## 2027-01-09, of 24c979f

This looked where the review above didn't: at touch, small screens, later and longer moves, and the
notebook. The code is the same, so that review's bugs still stand. Two more small ones were found, both in
following an ant on a phone. Each case starts on the opening screen, paused before anything has moved.

### Bugs, worst first

**1. Two fingers can't pan while an ant is followed.**

- Input: on a touch screen of 390 by 760, press Watch, and let the view close in on Pimetette. Put two
  fingers on the sand, about 80 pixels apart, slide both 160 pixels to the left, and lift them.
- Right answer: the view stays where it was put. The notebook says "To pan, drag with Shift, the right
  button or two fingers", and a phone has no other way to pan.
- What it did: the view sprang back, with Pimetette in its middle as before. One press of an arrow key does
  pan, and after that the same two fingers do too, with her card still open.

**2. On a phone, a guide who's followed is hidden behind her own card.**

- Input: on the same screen, press Watch and then Play. At about 3:50 Pimetette's lesson has ended, and her
  card has grown to tell of her family. It says "Running back for a nestmate."
- Right answer: she can be seen, which is what following her is for.
- What it did: she runs behind the card's buttons, and only a trace of her ring shows through. Pausing
  brings her just clear of it. At 390 by 664, about what a browser's bars leave of such a phone, she's
  hidden even while paused. Bug 1 keeps the viewer from sliding her out from under it.

### For the owner to decide

- **A slightly clumsy pinch begins a new try.** At 390 by 760, go back to 2:30, and pinch over the ants. If
  the first finger slides 12 pixels before the second lands, it has brushed them. That's "1 try 2", marked
  as meddled, and the later stops and the present are gone, with no message. A slide of 8 pixels is safe.
- **A pupil can learn a pebble that she was thrown to, with no switch.** At 1100 by 700, set the patience
  to 2 s, tap Ideta, near (94, 41), press S, and play. She tumbles from 24 units off the pebble at (83, 62)
  to within 4, and then walks away from it. Once she's given up on, it becomes her eighth landmark. Two of
  the 107 pupils did so, and none at a patience of 5 s. Did she pass it on her own feet? If not, the
  earlier review's bug 1 is wider than passengers.
- **A lesson that's broken at the door erases the teacher.** Belovis had led Ideta to the new roof's edge,
  past seven of her eight landmarks. Yet she founds Madder 2, and her card says "She found the route
  herself." README.md gives this as a rule, but the tree is meant to show who taught whom.
- **Holding P pauses and plays by turns,** at each of the key's repeats. C, T and D act just once.

### What else was tried, and held

- Six of the wind's moves in a row on each of 60 sands, wide and tall. Each took 5:55 to 7:44, and no ant
  was lost.
- 300 moves between the two nests that are side by side, which the wind never chose. Each took 2:43 to
  4:35, and scouts always found a way within 9 s.
- In the built page, a whole move in which guides always carry, at 12× with the notebook open. It took
  56:28, the timeline kept its 41 stops, and the page's heap stayed near 34 MB.
- Some 1,900 random steps with the browser's own mouse, touch and key events, among them resizes, canceled
  touches, keys in the middle of a drag, and Run again. Nothing panicked, the counts always made 2,400, and
  the timeline's thumb agreed with its label. The browser's swipe to go back had to be turned off for that,
  since it left the page.
- A brush that's let go over the controls, panning and zooming at an earlier stop, a double click on Run
  again, keys that scroll and close the notebook, and a window shrunk until no sand showed and then restored.

Touch was Chromium's emulation, and the GPU a software one. No real phone or other browser was tried.
