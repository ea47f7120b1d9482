import shading { Vec2, vec2 }
import test_tabs { BrowserTab, becomes_true, css, open_tab, wait }
import ./sim/body { ticks }
import ./sim/census { Census }
import ./sim/world { Temperament, World, run_for }
import ./tab {
  Viewport, brightness, is_dark, is_mica, is_near, is_sand, lone_leader, loneliest, zoom_in_on,
  open_paused, play_for, redraw, trunks_seen,
}
import ./viewer/session { opening_world }
import ./viewer/story { ant_named, name_of }

with test_tabs

const old_oak = vec2(-128, 10)
const thyme = vec2(114, -58)
const clover = vec2(126, 50)

// How many of ten places across a nest have an ant on them.
fn crowding(seen: Viewport, center: Vec2) -> Int {
  List.filled_by(10, k => seen.color_at(center + vec2(F32(k) * 3 - 15, 4))).count(is_dark)
}

fn count_of(tab: BrowserTab, kind: Str) -> Int {
  tab.texts(css(".census .{kind} dd"))[0].replace(",", "").to_int() else panic("it's a number")
}

test "the first screen has moss, pebbles, roofs, a crowded nest and a colored tree" {
  set_time_limit(180s)
  (tab, world) = (open_paused(), opening_world())
  redraw(tab)
  seen = Viewport.of(tab)
  moss = seen.color_at(vec2(180, 108))
  expect moss.g > moss.r and moss.r < 110
  for pebble in world.terrain.pebbles.all.filter(
    pebble => pebble.at.x < -130 and pebble.at.y.abs() > 60
  ) {
    expect not is_sand(seen.color_at(pebble.at)) and is_sand(seen.color_at(pebble.at - vec2(5, 0)))
  }

  expect is_mica(seen.color_at(clover + vec2(14, 0)))
  expect crowding(seen, old_oak) >= 5 and crowding(seen, clover) <= 2

  // Families cross each other, and ants walk over them, so not every trunk can be seen.
  expect trunks_seen(seen, world) >= 7

  // A bud has a pale heart, where the limbs that meet there would be dark.
  founders = world.tree.families.map((_, family) => family.branches[0])
  expect founders.count(founder => brightness(seen.color_at(founder.bud)) > 580) >= 6

  // Only threads reach as far as the last landmark of a route.
  last_stops = founders.map(founder => founder.route[founder.route.size - 2])
  threads = last_stops.map(stop => brightness(seen.color_at(stop)))

  // The family of an ant who's tapped stands out, and the rest grow pale.
  seen.tap(world.bodies[lone_leader(world)].at)
  redraw(tab)
  expect 1 <= trunks_seen(seen, world) <= 3
  expect List
      .filled_by(12, k => brightness(seen.color_at(last_stops[k])) - threads[k])
      .count(gain => gain > 8)
    >= 6
}

test "some minutes on, the wind has moved the roofs and the old tree has faded" {
  set_time_limit(180s)
  (tab, world) = (open_paused(), opening_world())
  tab.set_frame_rate(10)
  tab.click("12×")
  expect becomes_true(25s, () => tab.has_text(css(".masthead"), "Everyone is under a roof."))
  wait(3s)
  tab.click("Pause")
  tab.set_frame_rate(60)
  wait(100ms)
  redraw(tab)

  seen = Viewport.of(tab)
  expect not tab.is_visible(no_roof_to_blow)
  expect count_of(tab, "waiting") > 2300 and trunks_seen(seen, world) == 0
  expect is_mica(seen.color_at(old_oak)) and crowding(seen, thyme) >= 4
}

test "a pebble is drawn where it's dragged to, and every roof but the last can be tapped off" {
  set_time_limit(180s)
  (tab, world) = (open_paused(), opening_world())
  seen = Viewport.of(tab)
  pebble = world.terrain.pebbles.all.min_by(pebble => pebble.at.x + pebble.at.y)
    else panic("there are pebbles")
  seen.drag(pebble.at, vec2(-160, 60))
  expect tab.has_text(css(".hint"), "Nudge this pebble")
  seen.tap(clover)
  expect tab.has_text(css(".hint"), "Tap to put the roof back.")
  seen.tap(thyme)
  expect tab.is_visible("That's the last roof. The ants need somewhere to go.")

  play_for(tab, 2s)
  redraw(tab)
  expect is_sand(seen.color_at(pebble.at)) and not is_sand(seen.color_at(vec2(-160, 60)))
  expect is_sand(seen.color_at(clover + vec2(14, 0)))
    and is_mica(seen.color_at(thyme + vec2(24, 0)))
}

test "the page shows the census, and brushing and the sliders change it" {
  set_time_limit(180s)
  (tab, census) = (open_paused(), Census.of(opening_world()))
  expect tab.texts(css(".census dt"))
    == ["No roof", "Out alone", "In lessons", "In carries", "Sheltered"]
  expect ["waiting", "running", "teaching", "carrying", "sheltered"].map(
    kind => count_of(tab, kind)
  ) == [census.waiting, census.running, census.in_lessons, census.in_carries, census.sheltered]
  expect tab.is_visible("Guides who have met enough helpers have begun to carry.")

  seen = Viewport.of(tab)
  for x in -80..80 by 16 { seen.drag(vec2(F32(x), -104), vec2(F32(x), 100)) }
  expect count_of(tab, "carrying") < census.in_carries

  tab.type(css("#quorum"), "0")
  tab.type(css("#patience"), "9")
  expect tab.texts(css(".sliders b")) == ["0 helpers", "9 s"]
  tab.set_frame_rate(10)
  tab.click("12×")
  wait(6s)
  expect count_of(tab, "teaching") == 0 and count_of(tab, "sheltered") > 500
}

test "the world goes on from where it was after the GPU is lost" {
  set_time_limit(180s)
  tab = open_paused()
  seen = Viewport.of(tab)
  seen.tap(clover)
  play_for(tab, 2s)
  tab.lose_gpu(missing_for: 1s)
  wait(5s)
  redraw(tab)
  expect is_sand(seen.color_at(clover + vec2(14, 0))) and crowding(seen, old_oak) >= 5
}

test "a browser that has no GPU is told so" {
  set_time_limit(120s)
  tab = open_tab("/")
  expect tab.is_visible("This page needs WebGPU.")
}

test "tapping an ant tells her story, and her pair can be separated from her card" {
  set_time_limit(180s)
  (tab, world) = (open_paused(), opening_world())
  leader = lone_leader(world)
  Viewport.of(tab).tap(world.bodies[leader].at)

  ant = world.colony.ants[leader]
  lineage = world.bodies[leader].lineage else panic("a guide has one")
  family = world.tree.family_of(lineage) else panic("a guide has one")
  teacher =
    family.branches[family.branches[lineage.branch].teacher else panic("she was taught")].ant
  pupil = name_of(ant.tie.partner() else panic("she's leading"))
  expect tab.texts(css(".ant-card h2")) == [name_of(leader)]
  expect tab.texts(css(".doing")) == ["Leading {pupil}."]
  expect tab.texts(css(".landmarks")) == ["Remembers {ant.landmarks.size} landmarks."]
  expect tab.has_text(css(".helpers"), "Has lately met {ant.helpers.met_lately(world.now)} helper")
  expect tab.has_text(css(".kin"), "{family.pigment.title} family")
  expect tab.has_text(css(".kin"), "Learned from {name_of(teacher)},")

  tab.click("Separate them")
  play_for(tab, 1s)
  expect tab.texts(css(".doing")) == ["Waiting for {pupil}."]
  tab.click("Stop following")
  expect not tab.is_visible(css(".ant-card"))
}

test "a tapped bud tells who taught its ant, though she has since been taken on another move" {
  set_time_limit(180s)
  (tab, world) = (open_paused(), opening_world())
  seen = Viewport.of(tab)
  seen.tap(thyme)
  tab.set_frame_rate(10)
  tab.click("12×")
  wait(8s)
  tab.click("Pause")

  var tapped = 0
  family = world.tree.families.values().first_where(family => family.to == :thyme)
    else panic("there's one")
  for branch in family.branches {
    teacher = family.branches[branch.teacher else continue].ant
    seen.tap(branch.bud)

    // An ant who's walking over a bud is tapped first.
    if tab.texts(css(".ant-card h2")) != [name_of(branch.ant)] { continue }
    expect tab.texts(css(".kin b")) == ["{family.pigment.title} family"]
    expect tab.has_text(css(".kin"), "Learned from {name_of(teacher)},")
    tapped += 1
  }

  expect tapped >= 5
}

test "the families that a second open nest sends out have names of their own" {
  set_time_limit(180s)
  tab = open_paused()
  seen = Viewport.of(tab)
  seen.tap(thyme)
  tab.set_frame_rate(10)
  play_for(tab, 10s)

  var world = opening_world(), names = List<Text>()
  expect world.lift_roof(:thyme)
  run_for(edit world, 10)
  for _, family in world.tree.families {
    seen.tap(family.branches[0].bud)

    // An ant who's walking over a bud is tapped first.
    if tab.texts(css(".ant-card h2")) == [name_of(family.branches[0].ant)] {
      names.extend(tab.texts(css(".kin b")))
    }

    tab.press("escape")
  }

  expect Set.of(names).size == names.size and names.any(name => name.ends_with(" 2 family"))
}

test "a leader whose route is broken brings her pupil in, and then her card says that she rests" {
  set_time_limit(180s)
  (tab, world) = (open_paused(), opening_world())
  seen = Viewport.of(tab)
  for pebble in [vec2(-51, -50), vec2(-33, -55)] { seen.drag(pebble, vec2(-165, -95)) }
  seen.tap(world.bodies[ant_named("Fenilia")].at)
  expect tab.texts(css(".doing, .landmarks")) == ["Leading Galilie.", "Remembers 8 landmarks."]

  tab.set_frame_rate(10)
  tab.click("12×")
  wait(2s)
  expect tab.has_text(css(".doing"), "Galilie")
  expect tab.texts(css(".landmarks")) == ["Remembers 6 landmarks."]
  wait(1.8s)
  expect tab.texts(css(".doing, .landmarks")) == ["Resting under a roof.", "Remembers 0 landmarks."]
}

test "close up, a leader has a painted tail, a pupil behind her, and a ring of patience" {
  set_time_limit(180s)
  (tab, world) = (open_paused(), opening_world())

  // A red or an orange wash would pass for sand.
  id = loneliest(
    world,
    ant => world.colony.ants[ant].tie is :leading(_, 0)
      and world.tree.family_of(world.bodies[ant].lineage)?.pigment is some(:cobalt | :indigo),
  )
  (leader, pupil) = (
    world.bodies[id],
    world.bodies[world.colony.ants[id].tie.partner() else panic("she's leading")],
  )
  paint = (world.tree.family_of(leader.lineage) else panic("a guide has one")).pigment.hex
  seen = zoom_in_on(tab, leader)

  // This looks at the sides of her tail and her head that are away from the sun, and have no gleam.
  expect is_near(seen.color_at(leader.was_at - leader.facing + vec2(0.12, 0.16)), paint, 60)
  expect is_dark(seen.color_at(leader.was_at + leader.facing + vec2(0.12, 0.16)))
  expect is_dark(seen.color_at(pupil.was_at - pupil.facing * 1.1))
  expect seen.colors_around(1.9).count(is_sand) < 3
  expect seen.colors_around(3.8).count(color => is_near(color, 0xffffff, 30)) > 10

  // After two seconds apart, the ring has drained from the top to two fifths of the way round.
  tab.click("Separate them")
  play_for(tab, 2s)
  redraw(tab)
  expect tab.has_text(css(".doing"), "Waiting for")
  ring = seen.colors_around(3.1).map(color => is_near(color, paint, 30))
  expect ring[..8].count(is_left => is_left) <= 3 and ring[14..].count(is_left => is_left) >= 8
}

test "close up, a passenger rides ahead of her carrier, and is ringed as lost when she's dropped" {
  set_time_limit(180s)
  (tab, world) = (open_paused(), opening_world())
  carrier = world.bodies[loneliest(world, id => world.colony.ants[id].tie is :carrying(_, _))]
  seen = zoom_in_on(tab, carrier)
  expect is_near(
    seen.color_at(carrier.was_at + carrier.facing * 2 + vec2(0.12, 0.16)),
    0xb06a20,
    55,
  )
  expect tab.has_text(css(".doing"), "Being carried by")

  // She's on top, so her amber hides her carrier's dark head.
  expect seen.color_at(carrier.was_at + carrier.facing * 0.75).r > 150

  tab.click("Separate them")
  play_for(tab, 2s)
  wait(3s)
  redraw(tab)
  expect tab.texts(css(".doing")) == ["Lost."]
  expect 9 <= seen.colors_around(2.7).count(color => color.r < 185 and color.b < 150) <= 20
}

test "the notebook lists the moves, and starting over clears the sand" {
  set_time_limit(180s)
  (tab, world) = (open_paused(), opening_world())
  tab.click("Notebook")
  move = world.record.current
  expect tab.texts(css(".notebook td"))
    == ["1", "3:30 so far", "{move.taught}", "{move.carried}", "8", "5 s", "No", "Run again"]

  tab.click("Start over on new sand")
  redraw(tab)
  expect count_of(tab, "sheltered") == 2400 and trunks_seen(Viewport.of(tab), world) == 0
  tab.click("Watch a lesson")
  expect tab.is_visible("Nobody is out just now. Lift a roof first.")
  tab.click("Gust")
  expect count_of(tab, "waiting") == 2400 and not tab.is_visible(no_roof_to_blow)
}

const no_roof_to_blow = "There's no crowded nest with a roof to blow off."

// The hint over a nest tells whether it has a roof.
fn roofs_seen(seen: Viewport) -> List<Bool> {
  [old_oak, thyme, clover].map(nest => {
    seen.point_at(nest)
    seen.tab.has_text(css(".hint"), "Tap to lift this roof.")
  })
}

test "Gust and its key say so when there's no roof to blow off" {
  set_time_limit(180s)
  tab = open_paused()

  // On the opening screen the upper right nest is already crowded, with 59 ants.
  tab.click("Gust")
  expect not tab.is_visible(no_roof_to_blow)
  tab.click("Gust")
  expect tab.is_visible(no_roof_to_blow) and roofs_seen(Viewport.of(tab)) == [false, false, true]

  wait(6s)
  expect not tab.is_visible(no_roof_to_blow)
  tab.press("g")
  expect tab.is_visible(no_roof_to_blow) and roofs_seen(Viewport.of(tab)) == [false, false, true]
}

// Roofs go on before any come off, since the last can't be lifted.
fn arrange_roofs(seen: Viewport, wanted: [Bool]) {
  for has_roof in [true, false] {
    roofs = roofs_seen(seen)
    for k, nest in [old_oak, thyme, clover] {
      if wanted[k] == has_roof and roofs[k] != has_roof { seen.tap(nest) }
    }
  }

  expect roofs_seen(seen) == wanted
}

test "however the roofs are, Gust either moves one or says that it can't, and never both" {
  set_time_limit(480s)
  tab = open_paused()
  tab.set_frame_rate(10)
  if each(false, true) {
    tab.click("Notebook")
    tab.click("Start over on new sand")
  }

  seen = Viewport.of(tab)
  for bits in 1..8 {
    roofs = [1, 2, 4].map(bit => (bits & bit) != 0)
    arrange_roofs(seen, roofs)
    tab.click("Gust")
    expect tab.is_visible(no_roof_to_blow) == (roofs_seen(seen) == roofs)
    wait(6s)
  }
}

test "the S key parts a pair, and her leader gives up when the slider says" {
  set_time_limit(180s)
  (tab, world) = (open_paused(), opening_world())
  leader = lone_leader(world)
  pupil = name_of(world.colony.ants[leader].tie.partner() else panic("she's leading"))
  Viewport.of(tab).tap(world.bodies[leader].at)
  tab.set_frame_rate(10)
  tab.type(css("#patience"), "2")
  tab.click("Play")
  for _ in 0..6 {
    tab.press("s")
    wait(300ms)
  }

  expect tab.texts(css(".doing")) == ["Waiting for {pupil}."]
  tab.press("s")
  wait(500ms)
  expect tab.texts(css(".doing")) == ["Running back for a nestmate."]
}

const no_pair = "There's no pair together to separate."

test "Separate waits for a thrown pupil to come back, and S says so meanwhile" {
  set_time_limit(180s)
  (tab, world) = (open_paused(), opening_world())
  Viewport.of(tab).tap(world.bodies[ant_named("Rosovie")].at)
  tab.click("Play")
  tab.click("Separate them")
  expect tab.is_disabled("Separate them") and not tab.is_visible(no_pair)

  // The button had the focus when it was disabled, and that mustn't cost the page its keys.
  wait(1s)
  tab.press("s")
  expect tab.is_visible(no_pair) and tab.is_disabled("Separate them")
  tab.press("p")
  expect tab.is_visible("Play") and tab.texts(css(".doing")) == ["Waiting for Selumis."]
  tab.press("p")
  expect becomes_true(3s, () => tab.texts(css(".doing")) == ["Leading Selumis."])
  expect tab.is_enabled("Separate them")
}

test "S says that there's no pair when nobody is followed, or an ant who's alone" {
  set_time_limit(180s)
  (tab, world) = (open_paused(), opening_world())
  if each(false, true) {
    runner = loneliest(world, id => world.bodies[id].task is :returning)
    Viewport.of(tab).tap(world.bodies[runner].at)
    expect tab.is_disabled("Separate them")
  }

  tab.press("s")
  expect tab.is_visible(no_pair)
}

fn end_of_slider(tab: BrowserTab, slider: Str, end: Str) -> Int {
  tab.attribute(css(slider), end)?.to_int() else panic("a slider has two ends")
}

test "the move ends with the least patience and the most helpers that the sliders allow" {
  set_time_limit(180s)
  tab = open_paused()
  var world = opening_world()
  world.is_windy = false
  world.temperament = Temperament {
    quorum: Size(end_of_slider(tab, "#quorum", "max")),
    patience: ticks(F32(end_of_slider(tab, "#patience", "min"))),
  }

  world.skip_ahead(ticks(1200))
  expect Census.of(world) == Census { sheltered: 2400 }
}

test "the wind starts a move only while its switch is on" {
  set_time_limit(180s)
  tab = open_paused()
  tab.set_frame_rate(10)
  tab.click("Notebook")
  tab.click("Let the wind start each move")
  tab.click("Start over on new sand")
  tab.click("12×")
  wait(2s)
  expect count_of(tab, "sheltered") == 2400

  tab.click("Notebook")
  tab.click("Let the wind start each move")
  wait(500ms)
  expect count_of(tab, "sheltered") == 0
}

fn headline(tab: BrowserTab) -> Text { tab.texts(css(".masthead p"))[0] }

test "the headline says that it's slow while guides always carry, and some ants have no roof" {
  set_time_limit(180s)
  tab = open_paused()
  tab.type(css("#quorum"), "0")
  expect headline(tab) == "Guides always carry now, so they gain no helpers. That's slow."
  for width in [390, 701, 740, 939, 940, 900] {
    tab.resize(width, 620)
    expect not tab.overflows_horizontally(css(".masthead p"))
  }

  tab.type(css("#quorum"), "8")
  expect headline(tab) == "Guides who have met enough helpers have begun to carry."
  tab.type(css("#quorum"), "0")
  Viewport.of(tab).tap(old_oak)
  expect headline(tab) == "The last ants are on their way in."
}

const nobody_knows = "Nobody knows the way. Scouts need scattered pebbles to learn one."

test "the headline says when a heap has left nobody knowing the way, and the notebook undoes it" {
  set_time_limit(960s)
  (tab, world) = (open_paused(), opening_world())
  seen = Viewport.of(tab)
  for pebble in world.terrain.pebbles.all { seen.drag(pebble.at, vec2(-165, -95)) }
  tab.set_frame_rate(10)
  tab.click("12×")
  expect becomes_true(20s, () => headline(tab) == nobody_knows)

  tab.click("Pause")
  tab.click("Notebook")
  figures = css(".census dd, .sliders b, .notebook td")
  before = tab.texts(figures)
  tab.click("Put the pebbles back")
  expect tab.texts(figures) == before
  tab.click("Close")
  expect roofs_seen(seen) == [false, true, true]
  for pebble in world.terrain.pebbles.all[..10] {
    seen.point_at(pebble.at)
    expect tab.has_text(css(".hint"), "Nudge this pebble")
  }

  tab.click("Play")
  expect becomes_true(2.5s, () => headline(tab) != nobody_knows)
}

// The hint tells whether the middle of the view is over the old nest.
fn is_over_old_oak(tab: BrowserTab) -> Bool {
  Viewport.of(tab).point_at(Vec2.zero())
  tab.has_text(css(".hint"), "Tap to put the roof back.")
}

test "the arrow keys pan the view after a button has zoomed it" {
  set_time_limit(180s)
  tab = open_paused()
  for _ in 0..2 { tab.click("Zoom in") }
  expect not is_over_old_oak(tab)
  for _ in 0..14 { tab.press("left") }
  expect is_over_old_oak(tab)
}

test "the keys move the view wherever the focus is, except that a slider keeps its arrows" {
  set_time_limit(180s)
  tab = open_paused()
  for button in ["Play", "1×", "4×", "12×", "Watch a lesson", "Gust", "Notebook", "Zoom in"] {
    tab.focus(button)
    for key in ["+", "+"] { tab.press(key) }
    expect tab.is_enabled("Zoom out") and not is_over_old_oak(tab)
    for _ in 0..14 { tab.press("left") }
    expect is_over_old_oak(tab)
    tab.press("0")
    expect tab.is_disabled("Zoom out")
  }

  for slider in ["#quorum", "#patience"] {
    tab.focus(css(slider))
    for key in ["+", "+"] { tab.press(key) }
    for _ in 0..14 { tab.press("left") }
    expect tab.is_enabled("Zoom out") and not is_over_old_oak(tab)
    tab.press("0")
  }

  expect tab.texts(css(".sliders b")) == ["0 helpers", "2 s"]
}

test "the keys work, and the page fits a phone" {
  set_time_limit(180s)
  tab = open_paused(390, 800)
  tab.press("w")
  expect tab.has_text(css(".ant-card"), "Remembers")
  tab.press("escape")
  expect not tab.is_visible(css(".ant-card"))
  tab.press("f")
  expect tab.attribute("4×", "aria-pressed") == "true" and tab.is_visible("Pause")
  expect not tab.overflows_horizontally(css("main"))
    and tab.bounding_box(css("canvas")).height > 560
}

fn is_card_on_stage(tab: BrowserTab) -> Bool {
  (card, stage) = (tab.bounding_box(css(".ant-card")), tab.bounding_box(css(".stage")))
  card.y + card.height <= stage.y + stage.height and card.x + card.width <= stage.x + stage.width
}

test "a guide's card isn't cut off on a phone that's on its side" {
  set_time_limit(180s)
  (tab, world) = (open_paused(), opening_world())
  Viewport.of(tab).tap(world.bodies[lone_leader(world)].at)
  tab.resize(740, 360)
  expect is_card_on_stage(tab)
}

test "in a window of any shape, a guide's card stays on the stage, and scrolls to its button" {
  set_time_limit(180s)
  (tab, world) = (open_paused(), opening_world())
  Viewport.of(tab).tap(world.bodies[lone_leader(world)].at)
  for width in [320, 568, 700, 701, 844, 1280] {
    for height in [320, 390, 568, 800] {
      tab.resize(width, height)
      expect is_card_on_stage(tab)
      tab.scroll_by(css(".ant-card"), 0.0, 1000.0)
      (card, button) = (tab.bounding_box(css(".ant-card")), tab.bounding_box("Separate them"))
      expect button.y + button.height <= card.y + card.height
    }
  }
}

// Each message that shows is whole, in the window, and over nothing that the viewer needs.
fn check_messages(tab: BrowserTab, width: Int, height: Int) {
  needed =
    tab.bounding_boxes(css("button:not(.toast *), .controls label, .census div, .hint, .ant-card"))
  for message in tab.bounding_boxes(css(".toast")) {
    expect needed.filter(box => box.overlaps(message)) == []
    expect message.x >= 0.0 and message.x + message.width <= F64(width)
    expect message.y >= 0.0 and message.y + message.height <= F64(height)
  }

  expect not tab.overflows_horizontally(css(".toast"))
}

test "three of Gust's messages cover no control, on a wide screen or a phone" {
  set_time_limit(180s)
  (width, height) = each((1100, 700), (390, 760), (740, 360))
  tab = open_paused(width, height)
  tab.click("Watch a lesson")

  // The first may find a roof to blow off.
  tab.click("Gust")
  for _ in 0..3 {
    tab.click("Gust")
    wait(300ms)
    expect tab.is_visible(no_roof_to_blow)
    check_messages(tab, width, height)
  }
}

test "in a window of any shape, any number of messages leave the controls and a tall card clear" {
  set_time_limit(240s)
  (tab, world) = (open_paused(), opening_world())
  tab.set_frame_rate(10)
  seen = Viewport.of(tab)
  seen.tap(world.bodies[lone_leader(world)].at)
  tab.press("s")
  for width in [320, 390, 568, 700, 701, 844, 1280] {
    for height in [320, 390, 568, 800] {
      tab.resize(width, height)
      for key in ["s", "g", "s", "g", "g"] { tab.press(key) }
      wait(300ms)
      expect tab.is_visible(no_roof_to_blow)
      check_messages(tab, width, height)
    }
  }
}

test "a message doesn't cover the notebook" {
  set_time_limit(180s)
  (width, height) = each((1100, 700), (390, 760), (740, 360))
  tab = open_paused(width, height)
  tab.focus("Notebook")
  for key in ["g", "g", "g"] { tab.press(key) }
  expect tab.is_visible(no_roof_to_blow)
  tab.press("enter")
  expect tab.is_visible("Close") and not tab.is_visible(css(".toast"))
}
