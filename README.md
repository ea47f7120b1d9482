# Follow Me Next Door

The roof is off the nest, and 2,400 ants have to move. An ant who knows the way can lead one pupil,
stopping while she studies the pebbles, or carry a passenger, which is quick but teaches her
nothing. A guide carries once she has lately met enough others who know the way. Each lesson adds a
branch to a family tree that's inked on the sand, in the color of the scout who found the route.

    stet run     # serves it at http://127.0.0.1:8080, for a browser that has WebGPU
    stet test    # checks the code and runs its tests
    stet prove   # proves the rules

## What you can do

- **Brush across a pair** to separate them. A leader stands and waits, and a ring shows her patience
  running out. A passenger who's dropped is lost.
- **Drag a pebble.** Nudge it, and the routes that use it bend. Take it away, and guides search for it.
- **Tap a nest** to lift its roof or put it back.
- **Press Gust, or G,** to blow the roof off each crowded nest, and put one on each of the others. A nest
  is crowded if over 48 ants rest in it, and it isn't the emptiest. If that changes no roof, as for the
  first minutes of a move, a message says so. The wind's own gusts do the same, but show no message.
- **Tap an ant, or a bud of the tree,** to follow her and read who taught her. Scroll or pinch to zoom.
- **Set how soon guides carry, and how long they wait.** The notebook compares the latest moves, and
  has a legend and the keys.

## The rules

The rules are kept in whole numbers in site/src/rules, and nothing else can change who's with whom or
who knows what. They don't know where an ant is. The simulation tells them, and that's only tested.

| Rule | Proved | Only tested |
|-|-|-|
| The head count never changes. | The colony always has 2,400 ants. | Each has one body, and all 2,400 are under a roof when a move ends. |
| Every ant has at most one partner. | Her partner's only partner is her, and nobody is her own. | A passenger is where her carrier is. |
| A pupil remembers only landmarks that she passed on her own feet. | A pupil starts with no landmarks, so none come from her leader. A passenger has none, while she's carried or when she's put down. Each landmark lay within sight of the spot that's remembered with it. | She really stood on that spot, neither carried nor tumbling, and the pebble was really there. |
| A leader waits when contact breaks, and gives up only after her patience runs out. | She's told to walk while she's touched, to wait while she isn't, and to give up just when she has waited out her patience. A touch renews it. A lesson can't end in any other way while she's waiting. | Whether the two are touching, that she really stands still, and that a lesson is finished only in the new nest. |
| Carrying leaves an ant unable to guide. | Only an ant who knows the way leads or carries. A passenger is put down not knowing it, and it takes two landmarks to learn it. | A colony whose guides always carry gains no guides by it. |
| A guide chooses by the helpers that she has lately met. | She carries just when she remembers meeting enough helpers in the last 20 seconds, and otherwise leads. Nobody counts twice, and meeting an ant who doesn't know the way counts for nothing. | Who meets whom is tested only by its effect: a move is mostly teaching at first, and mostly carrying later. |
| A guide who has missed two pebbles in a row takes no other partner, until she has learned a way afresh. | She forgets the way on her second miss if she's alone, and otherwise just when her pair ends. One miss, or two with a find between them, costs her only those landmarks. | Whether a pebble is found or missed, and that she then wanders, or settles if she's in a nest. |
| Missing pebbles never part a pair, or cut a leader's patience short. | A miss changes nobody's partner and uses up no patience, and a leader waits as long however many she has missed. | That a carrier who has missed pebbles still takes her passenger all the way. |

sim/observer.tests checks the ants' bodies against the first four rules and the last two at every tick,
while a viewer brushes, moves pebbles and lifts roofs at random.

These are only tested, too: that the whole colony gets under a roof, that the tree has each guide
under the ant who really led her, what a moved pebble does, and what Gust does and says. app.tests
opens the page with a software GPU, reads its text, and looks in the picture for the ants, pairs,
pebbles, roofs and tree. It hasn't been run on a real GPU.

## What the brief left open

- There are three nests, and the last roof can't be lifted. Scouts follow a faint scent to the others.
- The page opens three and a half minutes into a move, so that there's a tree to see. A move takes
  five or six minutes. Fifteen seconds after it ends, the wind starts another, unless it's turned off.
- An ant forgets the way once she has settled. The old tree fades when the next move begins.
- A pupil who's given up on is lost, unless she has come over half of the way. Then she scouts for the
  rest, and founds a family of her own.
- A guide crosses off a pebble that she can't find. If she misses two in a row, she's lost as soon as
  she has no partner, whichever way she's going. One who has a partner goes on with her until the pair
  ends, and finding a later pebble doesn't save her. Only a pebble that's found comes between two
  misses, so turning round in a nest doesn't.
- A lost ant settles in the first nest that she finds, which may be the one that she's in.
- The brush doesn't reach under a roof.

## The code

| In site/src | |
|-|-|
| rules/ | Pairs, patience and learning, with their claims |
| sim/ | The terrain, the ants' bodies and the family tree, at 30 ticks a second |
| viewer/ | The camera, what a pointer does, and the words that the page shows |
| draw/ | The shaders |
| page/, app.stet | The views |

The page uses Stet's look, icons, dialog, toasts, shortcuts, data_table, gestures and zoom buttons. It
leaves three parts that might seem to fit:

- The frame of extra/zoomable scales markup and pans with one finger. Here the canvas is drawn afresh at
  each zoom, and one finger is the brush, so it uses extra/gestures.
- extra/tree_view shows rows. This tree is drawn on the ground, and an ant's card has just her own line.
- Tooltips belong to elements, and ants and pebbles aren't elements. A line of hints takes their place.
