# Follow Me Next Door

The roof is off the nest, and 2,400 ants have to move. An ant who knows the way can lead one pupil,
stopping while she studies the pebbles, or carry a passenger, which is quick but teaches her
nothing. A guide carries once she has lately met enough others who know the way. Each lesson adds a
branch to a family tree that's inked on the sand, in the color of the scout who found the route.

    stet run     # serves it at http://127.0.0.1:8080, for a browser that has WebGPU
    stet test    # checks the code and runs its tests
    stet prove   # proves the rules

## What you can do

- **Brush across a pair** to separate them. A leader stands and waits, and a ring shows her patience
  running out. A passenger who's dropped is lost.
- **Press Separate on an ant's card, or S,** to part her pair. It does nothing while a pupil is tumbling,
  or isn't beside her leader. The button is disabled then, and S says that there's no pair together.
- **Press "Carry instead" or "Teach instead" on her card, or C,** to switch her pair, even while paused.
  From then on it's a carry or a lesson like any other, and the guide chooses afresh for her next nestmate.
  A switch changes only that pair, and counts as meddling. It needs a pair who are together, as Separate
  does. Otherwise the button is disabled, and C says that there's no pair to switch.
- **Drag a pebble.** Nudge it, and the routes that use it bend. Take it away, and guides search for it.
  The notebook's "Put the pebbles back" returns each to where it first lay, and changes nothing else.
- **Tap a nest** to lift its roof or put it back. While the world is paused, it comes off or goes on at once.
- **Press Gust, or G,** to blow the roof off each crowded nest, and put one on each of the others. A nest
  is crowded if over 48 ants rest in it, and it isn't the emptiest. If that changes no roof, as for the
  first minutes of a move, a message says so. The wind's own gusts do the same, but show no message.
- **Tap an ant, or a bud of the tree,** to follow her and read who taught her. An ant has a bud for each
  time that she has learned a way, and each tells of its own lesson. You can't tap a faded bud, or an
  ant who's resting or in a nest.
- **Keep her in sight.** While the view keeps up with an ant, she's never behind her card or out of the
  picture for more than a second, at any speed and zoom. The view gives way, past the sand's edges if need be,
  and a card that would leave her no room scrolls. That needs a window of at least 320 by 480 pixels, or 480
  by 320. In a smaller one, the card may hide her.
- **Scroll or pinch to zoom,** or press +, - and 0. The arrow keys pan, unless a slider has the focus.
- **Pinch without brushing.** If a second finger lands within 0.3 s of the first, the whole touch only moves
  the view, however far the first had slid. A finger that's alone for longer, or is lifted sooner, brushes or
  drags along its whole stroke, which may show up to 0.3 s late.
- **Pan with two fingers,** even while you follow an ant. It's a pan once the point between them has moved
  over 30 pixels, and by more than the gap between them has changed. Then the view stays where you put it, and
  her card stays open. Any other pinch zooms, and the view goes on keeping up with her.
- **Do any of that with keys alone.** I, J, K and L move a cursor, which shows once one of its keys is
  used. A press moves it half a unit at most, and a held key takes it across the window in about five
  seconds. It stays in view, and at the edge it pans the view. T taps there. D starts a drag, and D again
  lets go, as does putting its pebble back or starting over. The hint is for the cursor or the pointer,
  whichever was used last.
- **Set how soon guides carry, and how long they wait.**
- **Go back on the timeline,** with a pointer, or with the arrow keys, Home and End. Its stops are the
  latest move's start, the latest 40 of its 15-second marks, and the present. Choosing one pauses, ends any
  drag, and shows the world as it stood on reaching that time. The sliders, the speed, the wind switch,
  the view and the ant who's followed stay as they are.
- **Try something else.** At an earlier stop, playing, or changing any ant, pebble or roof, begins a new
  try of that move. It inherits the old try's record, stops and curves up to there, and later meddling
  isn't replayed. "Run again" in the notebook begins one at a move's start, paused. When a second or later
  try ends, the world pauses, and a message gives its time.
- **Compare in the notebook.** Each try has a row, with its settings and whether you meddled, and a curve
  in each of two charts. Six rows are kept. The oldest is dropped, unless the current try came from it.
  Starting over wipes the rows and the stops. The notebook also has a legend and the keys.

## The rules

From the same stop, with the same settings and no meddling, a move goes exactly the same way, at any speed
and with any pauses. Looking back changes nothing, and a later try never alters an earlier one.

Each proof below is about one step, such as one ant's turn or one switch, and holds whatever came before.
That the steps are taken when they should be, and that each ant has one turn in a tick, is only tested.
So is all that the page draws and says. A tick is a thirtieth of a second, and an ant is about two units
long. REVIEWS.md has the reviews, whose bugs have all been fixed.

| Rule | Proved | Only tested |
|-|-|-|
| The head count never changes. | The colony always has 2,400 ants, each with one body, and the census's five counts add up to that. The check that ends a move does so just when every ant is resting, and her nest has a roof. | That a resting ant's body gets under her roof. |
| Every ant has at most one partner. | Her partner's only partner is her, and nobody is her own. | A passenger is where her carrier is. |
| An ant remembers only pebbles that she passed on her own feet. | A pupil starts with no landmarks, even after a switch, and a passenger never has any. An ant on the sand learns a pebble only while it's in her sight, and she's neither carried nor tumbling. She remembers where it really lay and where she stood, to the nearest unit. A pupil or a scout learns only a pebble that's marked as one she has approached. A tick of riding or tumbling wipes all her marks, and dragging a pebble near her wipes that one's. | That a pebble is marked just when her steps have brought her a unit nearer to it, and that putting the pebbles back wipes their marks. That she learns any at all, and keeps them when she's thrown. |
| A pupil pauses to study. | A new landmark starts her pause. While it lasts, her turn leaves her where she is, and takes one tick off it. | That it lasts 27 to 41 ticks unless she's thrown off or picked up, that she faces the pebble, and that her leader waits for her. |
| A leader waits when contact breaks, and gives up only after her patience runs out. | While her pupil is out of reach, her turn leaves her where she is, and she gives up just when her patience has run out. A touch renews her patience, and only waiting uses it up. Otherwise a lesson ends only inside the nest that she's making for, or by a switch. | That her reach is about four units, that nothing else moves her, that she walks on when she's touched, that the nest is the new one, and that the slider sets her patience. |
| Carrying leaves an ant unable to guide. | Only an ant who knows the way leads or carries. A passenger is put down not knowing it. An ant learns the way only in a lesson or by herself, and needs two landmarks for it. Any two will do, so one who's set down by "Teach instead" can become a guide. | A colony whose guides always carry gains no guides by it. |
| A guide chooses by the helpers that she has lately met. | As she takes a nestmate, she carries if she has met as many helpers in the last 20 seconds as the slider asks for, and otherwise leads. A helper is an ant who knew the way when they met in the same square of ground. A meeting adds that one helper, and loses no other who still counts. Nobody counts twice, or counts herself. | That the slider sets that number, that a square is three units across, and that guides who share one do meet, each with the one before her and the one after. That a move is mostly teaching at first, and mostly carrying later. |
| The tree shows who taught whom. | A pupil who learns the way by finishing a lesson gets a branch that grows from her leader's place in the tree. Only a family's first branch has no teacher, and each of the others grows from an earlier one. | That a guide's place is her own branch, that a branch runs by its ant's landmarks and never changes hands, that there are no other branches, the counts of pupils and heirs, and that a family fades only when it has no guide left. |
| A guide who has missed two pebbles in a row takes no other partner, until she has learned a way afresh. | She forgets the way on her second miss if she's alone, and otherwise just when her pair ends. One miss, or two with a find between them, costs her only those landmarks at the time. | Whether a pebble is found or missed, and that she then wanders, or settles if she's in a nest. That one who's down to a single landmark settles at the new nest. |
| Missing pebbles never part a pair, or cut a leader's patience short. | A miss changes nobody's partner and uses up no patience, and a leader waits as long however many she has missed. | That a carrier who has missed pebbles still takes her passenger all the way. |
| An ant who rests under a roof is never taken as a pupil or a passenger. | A pair starts only when a guide goes up to a nestmate, and she never takes one who's resting in a roofed nest. If the nest has no roof, she takes her once she's within reach. | That a guide who finds the roof back goes to the new nest alone, and that pairs who have already formed go on. |
| No two unfaded families have the same name. | That holds of the tree, whatever is done to it. | Which color and number a family gets, and that it keeps them. |
| Separate works only on a pair who are together. | It leaves alone any pupil who's tumbling, or six units or more from her leader. When it finds nobody to separate, it changes nothing. | That it does part a pair who are together. |
| A switch changes only that pair. | They stay partners, making for the same nest, and their lesson becomes a carry or their carry a lesson. It works just when they're together, and otherwise changes nothing. At that moment no other ant changes, nor the tree. | Where the nestmate is put, how they go on from there, and the guide's next choice. |
| No ant is counted as both taught and carried for one journey. | A switch counts nobody. A guide's turn on her way to the new nest counts at most one journey, and only as her pair ends: as taught if she was leading, or as carried if she was carrying. | That nothing else adds to those counts, and that each such journey is counted. |
| The headline gives no false reason for a carry. | It says that guides who have met enough helpers have begun to carry only while some carry is its guide's choice. A switch never makes one of those. | Which line it shows otherwise. |
| A move that's left alone goes as it always has. | Nothing. | In a wide window, the opening move takes 6:17, with 467 taught and 1,921 carried. Three of the wind's moves keep their figures too, on wide sand and on tall. |
| From the same stop, with the same settings and no meddling, a move goes exactly the same way. | Choosing a stop, or Run again, gives the world that was kept for it, with nothing changed but the sliders, the wind switch and the next move's number. | That the same world then goes the same way, at another speed and with pauses, for the opening move and for the wind's. That the worlds are kept at the right times. |
| Looking back changes nothing. | Choosing a stop changes no row, curve or stop, leaves the sliders and the wind switch, and keeps the present whole, to be given back. | That it pauses and ends each drag, and that zooming and following begin no try. |
| A later try never alters an earlier one. | Only the current try's row and curves ever change, and only until its move ends. A new try starts with what its stop had recorded, has a higher number than its move's other rows, and doesn't drop the row that it came from. There are at most six rows. | That a try begins just when you play or change something at an earlier stop, each figure in a row, that only the oldest row is dropped, and the moves' numbers. |
| Zooming and panning change no ant, pebble, stop or try. | Moving the view changes only the view. A lone finger's slides change nothing for 0.3 s. If a second lands in that time, the touch is one that moves the view, and no slide or lift of such a touch changes the world, the stops or the tries. | That the page passes on each finger and its time, that one which lands first on the card counts too, and that a finger that's alone does all that a mouse would. Which touches are pans. |
| An ant who's followed stays in sight. | Nothing. | She's looked for at every frame, in seven shapes of window, while the speed, the zoom and her card change and she's put on the sand's edges. On a phone, her ring is found in the picture, clear of the card. |
| Whatever a pointer can do to the ants, pebbles and roofs, keys alone can do, with the same result. | Nothing. | Random taps and drags by each leave the same world and the same hint. The cursor gets to each corner of the sand, zoomed in or not. |

A pebble or a brush that the keyboard's cursor is holding goes with the cursor when the view moves, since
that's a drag.

A switch leaves the other ants alone only at that moment. Like any meddling, it soon reshuffles the whole
colony's luck, so later changes in the tree and the counts may be chance.

It's also proved that Watch finds nobody to follow just when every ant is resting.

The proofs are about calls that return, and don't rule out a panic. Some things are checked at run time,
and would panic: that a guide who reaches a resting ant can pair with her, that each guide has a place
in the tree, that only a guide looks for a landmark, that some nest has a roof, and some indexes.

sim/observer.tests and sim/genealogist.tests check the ants' bodies and the tree against these rules at
every tick. sim/meddler.tests runs them while a viewer brushes, separates and switches pairs from the card,
nudges, heaps and puts back pebbles, lifts roofs, presses Gust, and changes the wind and the sliders at
random. That starts from eight stages of three moves, and also goes on all through three moves on other
sand, wide and tall. sim/noticing.tests keeps every step of every ant, and measures each new landmark
against them while ants are thrown and switched, and pebbles are dropped among them.

viewer/wandering.tests plays, meddles and goes back at random, and compares the rows, curves and stops with
a slow model's. That each piece of meddling shows in the notebook is only tested.

These are only tested, too: that the whole colony gets under a roof, that no leader gives up on a pupil
who's left alone, whom the brush moves, what a moved pebble does, and what Gust and the wind do.
The tests in site/src itself open the page in Chromium with a software GPU, read its text, and look in the
picture for the ants, pairs, pebbles, roofs and tree. It hasn't been run on a real GPU, or in another
browser. Messages and the cursor are placed by CSS anchors, which an older browser may not have.

## What the brief left open

- There are three nests, and the last roof can't be lifted. Scouts follow a faint scent to the others.
- The page opens three and a half minutes into a move, so that there's a tree to see. It plays all of
  that first, which takes a second or two. Left alone, a move takes about six minutes, or three between
  the two nests that are side by side. Fifteen seconds after it ends, the wind starts another, unless
  it's turned off.
- With the pebbles heaped or lined up, scouts learn no way, and a move takes 40 to 60 minutes. It takes an
  hour if guides always carry. While the "No roof" count is above zero, the headline says so: that nobody
  knows the way, once that has been so for 30 seconds on end, or that guides always carry, while some ant
  knows a way and the carrying slider is at 0.
- The headline says that guides who have met enough helpers have begun to carry only while a carry that its
  guide chose is under way, and otherwise that the guides are teaching. A carry that a switch made doesn't
  count, even if the pair began as a carry. "Most guides are carrying" goes by the counts alone.
- Messages lie on the sand for five seconds, clear of the buttons, sliders, counts, hint and card. A small
  window shows only the newest, and none shows while the notebook is open, even that a try has ended.
- An ant counts as sheltered once her nest has a roof, even while she's walking in. A guide who was going
  up to her leaves her, and goes to the new nest alone. Pairs that have already formed go on.
- An ant forgets the way once she has settled. The old tree fades when the next move begins.
- A new family takes the next of the twelve colors in turn that no unfaded family has. If all are taken,
  it takes the next in turn, and its name gets the lowest number from 2 that's free among the unfaded, as
  in "Madder 2". It keeps both for good. A family counts as faded from when it starts to fade.
- A pupil who's given up on is lost, unless she has come over half of the way. Then she scouts for the
  rest, and founds a family of her own.
- A pupil or a scout learns a pebble only if her own steps have brought her at least one unit nearer to it,
  where it now lies, since she was last carried or thrown. Any run of steps will do, even if she walked away
  first. Steps that she took before the pebble was put there don't count, and a scout whom the brush knocks
  over has been thrown. She keeps the landmarks that she had, and a guide still follows one that's nudged.
- A guide crosses off a pebble that she can't find. If she misses two in a row, she's lost as soon as
  she has no partner, whichever way she's going. One who has a partner goes on with her until the pair
  ends, and finding a later pebble doesn't save her. Only a pebble that's found comes between two
  misses, so turning round in a nest doesn't.
- A guide who's down to one landmark settles when she next gets to the new nest.
- A pupil studies a pebble for about a second, and her leader's patience runs meanwhile. So the slider
  starts at two seconds, which is long enough for any pupil who's left alone.
- A leader can't pick up a pupil who's tumbling, or six units or more away. She waits for her as always.
- A pupil who's picked up loses the landmarks that she had, since a passenger has none. A passenger is set
  down just behind her guide, and studies only the pebbles that she passes from there. As a guide, she runs
  straight between the first of them and the old nest, and the tree shows that as her route.
- A journey is counted by how it ends. One who's set down too late to learn two landmarks settles, and
  counts as neither taught nor carried, like any pupil who learned too few.
- Holding C down switches a pair once.
- A lost ant settles in the first nest that she finds, which may be the one that she's in.
- A stop doesn't have what you did while paused at its time. The present is the same stop as a mark that
  it has only just reached, until you play or meddle.
- A move has no stops from its end on, but the present's time goes on counting from its start.
- A move's start is shown with its roofs right off. If the wind began it, the first scout of each open
  nest has already stood up.
- Lifting the roof that begins a move isn't meddling, and nor is anything that's done between moves. Nor is
  a brush that reaches no ant, a pebble that's held but not moved, or a button that changes nothing.
- A row gives only the settings at which time has passed, so a try that hasn't been played has none.
- A try's number, like a move's, isn't used again once its row is dropped.
- A window that's under 700 by 420 pixels gives up the title to make room for the timeline.
- Nothing is saved. A reload wipes everything, and starting over doesn't ask first.
- A finger that lands on the card or the controls counts toward the 0.3 s of a pinch. A stroke that the browser
  cancels within that time, as for a phone call, does nothing.
- An ant who's followed is kept clear of the hint and the zoom buttons too, but a message may lie over her.
  A view that has gone past an edge to show her can be panned back, but no farther out. It comes back by
  itself when her card closes, or when you press 0.
- A pan is measured afresh whenever a finger lands or leaves. So the finger that's left after a pinch may slip
  30 pixels before it takes the view from an ant.
- The brush doesn't reach under a roof. Brushing a leader throws off her pupil only if she's beside her,
  which is within six units. Separate goes by the same distance, and does work under a roof.

## The code

| In site/src | |
|-|-|
| rules/ | Pairs, patience and learning, with their claims |
| sim/ | The terrain, the ants' bodies and the family tree, at 30 ticks a second, with the claims that tie them to the rules |
| viewer/ | The camera, what a mouse, fingers and the keyboard's cursor do, the stops and tries, and the words and charts that the page shows |
| draw/ | The shaders |
| page/, app.stet | The views |

Only rules/ can change who's with whom, or who knows what. It doesn't know where an ant is, so sim/ tells
it of each landmark, touch and meeting. The claims in app.stet name the only functions that may do that,
or carry out the viewer's meddling, and keep the page from using the tests' shortcut past resting ants.

The page uses Stet's look, icons, dialog, toasts, shortcuts, data_table, gestures and zoom buttons. It
leaves four parts that might seem to fit:

- The frame of extra/zoomable scales markup and pans with one finger. Here the canvas is drawn afresh at
  each zoom, and one finger is the brush, so it uses extra/gestures.
- extra/tree_view shows rows. This tree is drawn on the ground, and an ant's card has just her own line.
- extra/undo goes back one edit at a time. The timeline jumps to any stop, and keeps the first for good.
- Tooltips belong to elements, and ants and pebbles aren't elements. A line of hints takes their place.
