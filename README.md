# Follow Me Next Door

This is a web page on which you watch 2,400 ants move to a new nest, and see how knowing the way spreads
among them. An ant who knows the way is a guide. She can lead one pupil, who stops to study pebbles and
becomes a guide herself. Or she can carry a passenger, which is quick, but teaches her nothing. Each lesson
adds a branch to a family tree that's inked on the sand, in the color of the scout who found the route.

You can part the pairs, move the pebbles, lift the roofs, and go back in time to try something else.

## Running it

You need Stet, and a browser that has WebGPU. Run this in the project's folder, and open
http://127.0.0.1:8080.

    stet run

To check the program, `stet prove` proves its rules in about a minute. `stet test` runs its tests, which
need Chromium, and take about a quarter of an hour.

## Watch one lesson, and switch it

Use a window that's wider than it's tall. The page opens three and a half minutes into a move, so that
there's a tree to see, and it's already playing.

1. Soon after it opens, drag the timeline back until it says "Move 1, back at 3:30". That pauses the world.
   The counts at the top have 214 ants in lessons and 72 in carries.
2. Press **Watch a lesson**. The view closes in on a pupil named Norely, whose card says "Following Eline."
3. Press **Carry instead**. The card now says "Being carried by Eline, and learning nothing.", and the
   counts become 212 and 74. The timeline says "Move 1 try 2, now at 3:30".
4. Press **Play**. Within eight seconds, her card says "Resting under a roof." and "Remembers 0 landmarks."
5. Go back to 3:30, and press **Play** again. This time she's led, which takes about 20 seconds. Then her
   card says "Running back for a nestmate.", because she has become a guide.

Now try dragging across a pair, dragging a pebble off a route, or tapping a roof or an ant. Two sliders set
how soon guides carry, and how long they wait for a pupil. The **Notebook** explains the picture, lists the
keys, and compares your tries.

## What's proved, and what's only tested

These rules must always hold. What's proved of them is true in every case, and what's only tested was true
in the cases that were tried. The world moves in ticks, which are a thirtieth of a second each. Distances are
in units, and an ant is about two units long.

Each proof is about one step, such as one ant's turn or one switch, and holds whatever came before. It's
only tested that the steps are taken when they should be, and that each ant has one turn in a tick.

### The ants

**The head count never changes.**
- Proved: There are always 2,400 ants, and the five counts add up to that. The check that ends a move does
  so just when every ant is resting, and her nest has a roof.
- Only tested: A resting ant gets in under her roof, and the whole colony does in the end.

**Every ant has at most one partner.**
- Proved: Her partner's only partner is her, and nobody is her own.
- Only tested: A passenger is where her carrier is.

**An ant remembers only pebbles that she passed on her own feet.**
- Proved: A pupil starts with no landmarks, even after a switch, and a passenger never has any. An ant learns
  a pebble only while it's in her sight, and she's neither carried nor tumbling. She remembers where it lay
  and where she stood, to the nearest unit. A pupil or a scout learns only a pebble that she's recorded as
  having [approached](#pebbles-and-landmarks). A tick of riding or tumbling wipes that record, and dragging a
  pebble near her wipes it for that pebble.
- Only tested: That record agrees with her steps, also when the pebbles are put back. She does learn pebbles.

**A pupil pauses to study.**
- Proved: A new landmark starts her pause. While it lasts, her turn leaves her where she is, and takes one
  tick off it.
- Only tested: It lasts 27 to 41 ticks, unless she's thrown off or picked up. She faces the pebble, and her
  leader waits.

**A leader waits when contact breaks, and gives up only after her patience runs out.**
- Proved: While her pupil is out of reach, her turn leaves her where she is, and she gives up just when her
  patience has run out. A touch renews it, and only waiting uses it up. Otherwise a lesson ends only inside
  the nest that she's making for, or by a switch.
- Only tested: Her reach is about four units, nothing else moves her, and she walks on when she's touched.
  That nest is the new one, and the slider sets her patience.

**Carrying leaves an ant unable to guide.**
- Proved: Only an ant who knows the way leads or carries, and a passenger is put down not knowing it. An ant
  learns the way only in a lesson or by herself, and needs two landmarks for it.
- Only tested: A colony whose guides always carry gains no guides by it.

**A guide chooses by the helpers that she has lately met.**
- Proved: As she takes a nestmate, she carries if she has met enough helpers in the last 20 seconds, and
  otherwise leads. A helper is an ant who knew the way when they met in the same square of ground. A meeting
  adds that one helper, and loses no other who still counts. Nobody counts twice, or counts herself.
- Only tested: The slider sets how many are enough. A square is three units across, and each guide in one
  meets the one before her and the one after. A move is mostly teaching at first, and mostly carrying later.

**A guide who has missed two pebbles in a row takes no other partner, until she has learned a way afresh.**
- Proved: She forgets the way on her second miss if she's alone, and otherwise just when her pair ends, even
  if she finds a later pebble. One miss, or two with a find between them, costs her only those landmarks at
  the time.
- Only tested: She finds and misses the right pebbles, and is lost once she has forgotten the way.

**Missing pebbles never part a pair, or cut a leader's patience short.**
- Proved: A miss changes nobody's partner and uses up no patience, and a leader waits as long however many
  she has missed.
- Only tested: A carrier who has missed pebbles still takes her passenger all the way.

**An ant who rests under a roof is never taken as a pupil or a passenger.**
- Proved: A pair starts only when a guide goes up to a nestmate, and she never takes one who's resting in a
  roofed nest. If the nest has no roof, she takes her once she's within reach.
- Only tested: A guide who finds the roof back goes to the new nest alone, and pairs who have already formed
  go on.

### The tree and the figures

**The tree shows who taught whom.**
- Proved: A pupil who learns the way by finishing a lesson gets a branch that grows from her leader's place in
  the tree. Only a family's first branch has no teacher, and each of the others grows from an earlier one.
- Only tested: A guide's place is her own branch. A branch runs by its ant's landmarks and never changes
  hands, and there are no other branches. The counts of pupils and heirs are right. A family fades only when
  it has no guide left.

**No two unfaded families have the same name.**
- Proved: That's so whatever is done to the tree.
- Only tested: A family gets the [color and number](#families) that it should, and keeps both for good.

**No ant is counted as both taught and carried for one journey.**
- Proved: A switch counts nobody. A guide's turn on her way to the new nest counts at most one journey, and
  only as her pair ends: as taught if she was leading, or as carried if she was carrying.
- Only tested: Each such journey is counted, and nothing else adds to those counts.

**The headline gives no false reason for a carry.**
- Proved: It says "Guides who have met enough helpers have begun to carry." only while a carry that its guide
  chose is under way. A switch never makes one of those, even of a pair that began as a carry.
- Only tested: Otherwise it shows the [line that it should](#the-headline-and-messages).

### What you do

**Separate works only on a pair who are [together](#parting-and-switching-pairs).**
- Proved: It leaves alone any pupil whose pair isn't together. When it finds nobody to separate, it changes
  nothing.
- Only tested: It does part a pair who are together.

**A switch changes only that pair.**
- Proved: They stay partners, making for the same nest, and their lesson becomes a carry or their carry a
  lesson. It works just when they're together, and otherwise changes nothing. At that moment no other ant
  changes, and nor does the tree.
- Only tested: The nestmate is put in the right place, and they go on like any other pair. The guide chooses
  afresh for her next nestmate.

**From the same [stop](#the-timeline-and-tries) on the timeline, with the same settings and no
[meddling](#the-notebook), a move goes exactly the same way, at any speed and with any pauses.**
- Proved: Choosing a stop, or Run again, gives the world that was kept for it, with nothing changed but the
  sliders, the wind switch and the next move's number.
- Only tested: The worlds are kept at the right times, and the opening move and the wind's do repeat from them.

**Looking back changes nothing.**
- Proved: Choosing a stop changes no stop, and no row or curve in the notebook. It leaves the sliders and the
  wind switch as they are, and keeps the present whole, to be given back.
- Only tested: Following an ant at an earlier stop begins no try.

**A later try never alters an earlier one.**
- Proved: Only the current try's row and curves ever change, and only until its move ends. A new try starts
  with what its stop had recorded, and has a higher number than its move's other rows. There are at most six
  rows, and a new try never drops the one that it came from.
- Only tested: A try [begins](#the-timeline-and-tries) just when it should. Each figure and number in a row is
  right, each piece of meddling shows there, and the right row is dropped.

**Zooming and panning change no ant, pebble, stop or try.**
- Proved: Moving the view changes only the view. A finger's slides change nothing while it
  [may yet be a pinch](#the-view-and-touch). If a second finger lands in that time, no slide or lift of that
  touch changes the world, the stops or the tries.
- Only tested: The page reports each finger and its time, and a finger that's alone does all that a mouse
  would. Pans are told from pinches.
- The exception: A pebble or a brush that the keyboard's cursor is holding goes with the cursor when the view
  moves, since that's a drag.

**While the view keeps up with an ant, she's never behind her card or out of the picture for more than a
second, at any speed and zoom, in all but the [smallest windows](#following-an-ant).**
- Only tested: She's looked for at every frame in seven shapes of window, and in a phone's picture.

**Whatever a pointer can do to the ants, pebbles and roofs, keys alone can do, with the same result.**
- Only tested: Random taps and drags by each leave the same world and the same hint. The cursor gets to each
  corner of the sand, zoomed in or not.

### What the checks leave out

It's also proved that Watch finds nobody to follow just when every ant is resting. The rules in the next
section are at most tested, except where a proof above names them. So is all that the page draws and says.

The proofs don't rule out that a step stops with an error. A few things are checked as the program runs, and
would stop it if they failed: a guide who reaches a resting ant can pair with her, each guide has a place in
the tree, only a guide looks for a landmark, some nest has a roof, and no list is read past its end.

The page has been tested only in Chromium, with a software GPU and an emulated touch screen. An older browser
may misplace the messages and the cursor, which rely on CSS anchors.

## The other rules

### Nests, roofs and the wind

- There are three nests, and scouts follow a faint scent from an open one to the others.
- Tap a nest to lift its roof or put it back. The last roof can't be lifted. While the world is paused, a roof
  comes off or goes on at once.
- An ant counts as sheltered once her nest has a roof, even while she's walking in.
- Gust, or G, blows the roof off each crowded nest, and puts one on each of the others. A nest is crowded if
  over 48 ants rest in it, and it isn't the emptiest. If that changes no roof, as for the first minutes of a
  move, a message says so.
- Fifteen seconds after a move ends, the wind gusts in the same way, but with no message. The notebook has a
  switch to turn it off.
- Left alone, a move takes about six minutes, or three between the two nests that are side by side. In a wide
  window, the opening move takes 6:17, with 467 taught and 1,921 carried. A move takes an hour if guides always
  carry, and 40 to 60 minutes with the pebbles heaped or lined up, since scouts then learn no way.

### Lessons and lost ants

- A leader's patience runs while her pupil studies. So its slider goes no lower than two seconds, which is
  long enough for any pupil who's left alone.
- A pupil who's given up on is lost, unless she has come over half of the way. Then she scouts for the rest,
  and founds a family of her own.
- A pupil who arrives with too few landmarks settles, and counts as neither taught nor carried.
- A lost ant settles in the first nest that she finds, which may be the one that she's in.
- An ant forgets the way once she has settled.

### Pebbles and landmarks

- An ant has *approached* a pebble once her own steps have brought her at least one unit nearer to it, where
  it now lies, since she was last carried or thrown. Any run of steps will do, even if she walked away first.
  Steps that she took before the pebble was put there don't count.
- A scout whom the brush knocks over has been thrown. An ant who's thrown keeps the landmarks that she had.
- Drag a pebble a little, and guides still follow it, so their routes bend. Take it away, and they search for
  it, and then cross it off as a miss.
- Misses count whichever way a guide is going. Only a pebble that's found comes between two of them, so
  turning round in a nest doesn't.
- A guide who's down to one landmark settles when she next gets to the new nest.
- The notebook's "Put the pebbles back" returns each to where it first lay, and changes nothing else.

### Parting and switching pairs

- A pupil is *beside* her leader while she's less than six units from her. A lesson's pair is *together* while
  the pupil is beside her leader and isn't tumbling, and a carry's pair always is.
- Drag from bare sand to brush across a pair, which separates them. A leader then stands and waits, and a ring
  shows her patience running out. A passenger who's dropped is lost.
- Brushing a leader throws off her pupil only if she's beside her. The brush doesn't reach under a roof.
- On an ant's card, Separate (or S) parts her pair, even under a roof. "Carry instead" or "Teach instead" (or
  C) switches it, even while paused. Holding C down switches it once.
- Unless her pair is together, both buttons are disabled, and their keys bring a message that says so.
- A pupil who's picked up loses her landmarks. A passenger is set down just behind her guide, and studies only
  the pebbles that she passes from there. Any two make her a guide. She then runs straight between the first of
  them and the old nest, and the tree shows that as her route.
- Like any meddling, a switch soon reshuffles the whole colony's luck. So later changes in the tree and the
  counts may be chance.

### Families

- A new family takes the next of the twelve colors in turn that no unfaded family has. If all are taken, it
  takes the next in turn, and its name gets the lowest number from 2 that's free among the unfaded, as in
  "Madder 2".
- The old tree fades when the next move begins. A family counts as faded from when it starts to fade.
- An ant has a bud for each time that she has learned a way, and each tells of its own lesson.

### Following an ant

- Tap an ant, or a bud of the tree, to follow her and read who taught her. You can't tap a faded bud, or an ant
  who's resting or in a nest.
- The view keeps her clear of the hint and the zoom buttons as well as her card, but a message may lie over
  her. A card that would leave her no room scrolls. In a window that's smaller than 320 by 480 pixels, or 480
  by 320, the card may hide her.
- The view goes past the sand's edges if it must to show her. It can then be panned back, but no farther out.
  It comes back by itself when her card closes, or when you press 0.
- Zooming leaves the view keeping up with her. After a pan it stays where you put it, and her card stays open.

### The view and touch

- Scroll or pinch to zoom, or press +, - and 0. To pan, drag with Shift, the right button or two fingers. The
  arrow keys pan too, unless a slider has the focus.
- If a second finger lands within 0.3 s of the first, the whole touch only moves the view, however far the
  first had slid. A finger that lands on the card or the controls counts as one of the two.
- A finger that's alone for longer, or is lifted sooner, brushes or drags along its whole stroke, which may
  show up to 0.3 s late. A stroke that the browser cancels within that time, as for a phone call, does nothing.
- Two fingers are panning once the point between them has moved over 30 pixels, and by more than the gap
  between them has changed. Any other pinch is a zoom. That's measured afresh whenever a finger lands or
  leaves, so the one that's left after a pinch may slip 30 pixels before it takes the view from an ant.
- A window that's under 700 by 420 pixels gives up the title to make room for the timeline.

### The keyboard's cursor

- I, J, K and L move a cursor, which shows once one of its keys is used. A press moves it half a unit at most,
  and a held key takes it across the window in about five seconds. It stays in view, and at the edge it pans.
- T taps there. D starts a drag, and D again lets go, as does putting its pebble back or starting over.
- The hint is for the cursor or the pointer, whichever was used last.

### The timeline and tries

- Go back on the timeline with a pointer, or with the arrow keys, Home and End. Its stops are the latest move's
  start, the latest 40 of its 15-second marks, and the present.
- Choosing a stop pauses, ends any drag, and shows the world as it stood on reaching that time. The speed, the
  view and the ant who's followed stay as they are.
- A stop doesn't have what you did while paused at its time. The present is the same stop as a mark that it has
  only just reached, until you play or meddle.
- A move's start is shown with its roofs right off. If the wind began it, the first scout of each open nest has
  already stood up.
- A move has no stops from its end on, but the present's time goes on counting from its start.
- Playing or meddling at an earlier stop begins a new try of that move. It inherits the old try's record, stops
  and curves up to there, and later meddling isn't replayed. "Run again" in the notebook begins one at a
  move's start, paused.
- When a second or later try ends, the world pauses, and a message gives its time.

### The notebook

- Each try has a row, and a curve in each of two charts. The row says whether you meddled, and gives the
  settings at which time has passed, so a try that hasn't been played has none.
- *Meddling* is changing any ant, pebble or roof, which a switch does too. Lifting the roof that begins a move
  isn't meddling, and nor is anything that's done between moves. Nor is a brush that reaches no ant, a pebble
  that's held but not moved, or a button that changes nothing.
- A full notebook drops its oldest row, unless the current try came from it. A try's number, like a move's,
  isn't used again once its row is dropped.
- Starting over wipes the rows and the stops, and doesn't ask first. Nothing is saved, so a reload wipes
  everything.

### The headline and messages

- While the "No roof" count is above zero, the headline says why a move is slow. It says that nobody knows the
  way, once that has been so for 30 seconds on end. It says that guides always carry, while some ant knows a
  way and the carrying slider is at 0.
- "Most guides are carrying" goes by the counts alone. Before that's so, the headline says that the guides are
  teaching, whenever it can't give its [reason for a carry](#the-tree-and-the-figures).
- Messages lie on the sand for five seconds, clear of the buttons, sliders, counts, hint and card. A small
  window shows only the newest, and none shows while the notebook is open, even that a try has ended.

## The code

| In site/src | |
|-|-|
| rules/ | Pairs, patience and learning, with their claims |
| sim/ | The terrain, the ants' bodies and the family tree, with the claims that tie them to the rules |
| viewer/ | The session and its clock, the view, the hand and the cursor, meddling, the stops and tries, and the words and charts that the page shows |
| draw/ | The shaders |
| page/, app.stet | The page's state and its commands, the frame loop, and the views |
| page_tests/ | The tests that open the page, read its text and look in its picture, with a file for each subject |

Only rules/ can change who's with whom, or who knows what. It doesn't know where an ant is, so sim/ tells it
of each landmark, touch and meeting. The claims in app.stet name the only functions that may do that, or carry
out the viewer's meddling, and keep the page from using the tests' shortcut past resting ants. The page plays
the first three and a half minutes before it shows anything, which takes a second or two.

The other tests lie beside the code. These are the widest:

- sim/observer.tests and sim/genealogist.tests check the ants' bodies and the tree at every tick.
  sim/meddler.tests runs them while a viewer meddles at random, from eight stages of three moves, and all
  through three moves on other sand, wide and tall.
- sim/noticing.tests keeps every step of every ant, and measures each new landmark against them.
- viewer/wandering.tests plays, meddles and goes back at random, and compares the rows, curves and stops with a
  slow model's.
- sim/moves.tests has the exact figures of three of the wind's moves, on wide sand and on tall.

The page uses Stet's look, icons, dialog, toasts, shortcuts, data_table, gestures and zoom buttons. It leaves
four parts that might seem to fit:

- The frame of extra/zoomable scales markup and pans with one finger. Here the canvas is drawn afresh at each
  zoom, and one finger is the brush, so it uses extra/gestures.
- extra/tree_view shows rows. This tree is drawn on the ground, and an ant's card has just her own line.
- extra/undo goes back one edit at a time. The timeline jumps to any stop, and keeps the first for good.
- Tooltips belong to elements, and ants and pebbles aren't elements. A line of hints takes their place.
