// A viewer meddles at random, while the observer checks the rules at every tick.
import shading { Vec2, direction, vec2 }
import /site/src/draw/ants
import /site/src/draw/lessons { Lessons }
import /site/src/draw/marks { Marks }
import /site/src/rules/units { AntId, head_count }
import /site/src/viewer/following
import /site/src/viewer/meddling
import /site/src/viewer/picking { Subject }
import /site/src/viewer/session { Session, session_on }
import /site/src/viewer/story { Story, name_of }
import ./body { ticks }
import ./brushing
import ./census { Census }
import ./dice { Dice }
import ./moves
import ./nests { NestId }
import ./observer {
  Tally, check_meddling, check_stroke, check_switch, roofs_after_gust, roofs_of, tallies_on_arrival,
  watch,
}
import ./places { far_corner }
import ./world { Temperament, World, hurried_world, moving_world, run_for }

type Meddling =
  | sweep_across(x: i8)
  | sweep_along(y: i8)
  | separate_from_card(nth: u16)
  | switch_from_cards(first: u16)
  | move_pebbles(first: u8, x: i8, y: i8)
  | nudge_pebbles(first: u8, angle: u8)
  | put_pebbles_back
  | toggle_roof(NestId)
  | gust
  | toggle_wind
  | set_quorum(u8)
  | set_patience(u8)

type Meddlings = List<Meddling> where it.size <= 8

fn meddle(edit world: World, edit tallies: List<Tally>, meddling: Meddling) {
  before = copy world
  match meddling {
    :sweep_across(x) => brush(edit world, vec2(F32(x), -99), vec2(F32(x), 99))
    :sweep_along(y) => brush(edit world, vec2(-171, F32(y)), vec2(171, F32(y)))
    :separate_from_card(nth) => {
      busy = world.busy_ants()
      separate_from_card(edit world, busy.get(nth % max(busy.size, 1)) else AntId(nth % head_count))
    }
    :switch_from_cards(first) => {
      busy = world.busy_ants()
      for k in 0..min(busy.size, 20) {
        switch_from_card(edit world, edit tallies, busy[(first + k) % busy.size])
      }

      return
    }
    :move_pebbles(first, x, y) => for k in 0..20 {
      world.move_pebble((Int(first) + k) % 100, vec2(F32(x) * 1.5, F32(y) + F32(k)))
    }
    :nudge_pebbles(first, angle) => for k in 0..20 {
      pebble = world.terrain.pebbles.all[(Int(first) + k) % 100]
      world.move_pebble(pebble.id, pebble.at + direction(F32(angle)) * F32(k))
    }
    :put_pebbles_back => world.put_pebbles_back()
    :toggle_roof(id) => if world.terrain.nest(id).has_roof {
      _ = world.lift_roof(id)
    } else {
      world.replace_roof(id)
    }
    :gust => {
      expect moves.gust(edit world) == (roofs_after_gust(before) != roofs_of(before))
      expect roofs_of(world) == roofs_after_gust(before)
    }
    :toggle_wind => world.is_windy = not world.is_windy
    :set_quorum(quorum) => world.temperament.quorum = quorum % 31
    :set_patience(patience) => world.temperament.patience = patience
  }

  check_meddling(before, world, edit tallies)
}

fn brush(edit world: World, from: Vec2, to: Vec2) {
  before = copy world
  brushing.sweep(edit world, from, to)
  check_stroke(before, world, from, to)
}

fn stands_beside(world: World, pupil: AntId, leader: AntId) -> Bool {
  world.bodies[pupil].tumble is none and world.bodies[pupil].is_near(world.bodies[leader].at, 6)
}

fn thrown_by_separate(world: World, id: AntId) -> AntId? {
  match world.colony.ants[id].tie {
    :alone => none
    :carrying(passenger, _) => some(passenger)
    :carried(_) => some(id)
    :leading(pupil, _) => if stands_beside(world, pupil, id) { some(pupil) } else { none }
    :following(leader) => if stands_beside(world, id, leader) { some(id) } else { none }
  }
}

// The card may be either partner's, and the S key works on an ant who has none too.
fn separate_from_card(edit world: World, id: AntId) {
  var session = Session { ..session_on(world), followed: Subject { ant: id } }
  thrown = thrown_by_separate(world, id)
  expect meddling.separate_followed(edit session) == (thrown is not none)
  for other, one in session.world.bodies {
    if thrown == AntId.of(other) {
      expect one.tumble is not none and session.world.colony.ants[other].tie is not :carried(_)
    } else {
      expect one.tumble == world.bodies[other].tumble
    }
  }

  world = session.world
}

// It works on just the pairs that Separate does.
fn switch_from_card(edit world: World, edit tallies: List<Tally>, id: AntId) {
  var session = Session { ..session_on(world), followed: Subject { ant: id } }
  nestmate = thrown_by_separate(world, id)
  expect meddling.switch_followed(edit session) == (nestmate is not none)
  if nestmate is some(switched) {
    check_switch(world, session.world, switched, edit tallies)
  } else {
    expect session.world == world
  }

  world = session.world
}

// Moments in the life of a colony that's left to the wind. Its second move is from two nests to
// one.
type Stage =
  | first_carries
  | most_pairs
  | last_ants
  | calm
  | second_move_begins
  | second_move_at_height
  | third_move_at_height

fn has_reached(world: World, stage: Stage) -> Bool {
  (move, census) = (world.record.current, Census.of(world))
  is_at_height = census.in_lessons > 100 and census.in_carries > 200
  match stage {
    :first_carries => census.in_carries > 20
    :most_pairs => is_at_height
    :last_ants => census.waiting < 100
    :calm => move.ended is some(ended) and world.now - ended >= ticks(8)
    :second_move_begins => move.number == 2 and census.in_lessons > 10
    :second_move_at_height => move.number == 2 and is_at_height
    :third_move_at_height => move.number == 3 and is_at_height
  }
}

fn world_at(stage: Stage) -> World {
  var world = moving_world(seconds: 0)
  world.is_windy = true
  for _ in 0..1500 {
    if has_reached(world, stage) { return world }
    world.skip_ahead(ticks(1))
  }

  panic("the colony never got to {stage.name}")
}

test "at each stage, the rules hold while every pair on the sand is brushed and the wind gusts" {
  set_time_limit(240s)
  var world = world_at(each(Stage.all)), tallies = tallies_on_arrival(world)
  watch(edit world, edit tallies, 10)
  for y in -96..=96 by 8 { meddle(edit world, edit tallies, :sweep_along(i8(y))) }
  watch(edit world, edit tallies, 10)
  meddle(edit world, edit tallies, :gust)
  watch(edit world, edit tallies, 40)
}

test "at each stage, the rules hold while pairs are switched to and fro, and pebbles go missing" {
  set_time_limit(240s)
  var world = world_at(each(Stage.all)), tallies = tallies_on_arrival(world), dice = Dice(1)
  for round in 0..60 {
    meddle(edit world, edit tallies, :switch_from_cards(u16(roll(edit dice, 1000))))
    if round == 20 {
      meddle(edit world, edit tallies, :move_pebbles(0, -110, -100))
    }

    if round % 10 == 5 { meddle(edit world, edit tallies, :sweep_across(i8(round))) }
    watch(edit world, edit tallies, 0.7)
  }
}

test "at each stage, the rules hold when every roof is put back" {
  set_time_limit(240s)
  var world = world_at(each(Stage.all)), tallies = tallies_on_arrival(world)
  for nest in NestId.all { world.replace_roof(nest) }
  watch(edit world, edit tallies, 10)
}

test "the rules hold at every stage of three moves, whatever the viewer does" (
  stage: Stage,
  meddlings: Meddlings,
) {
  set_time_limit(240s)
  var world = world_at(stage), tallies = tallies_on_arrival(world)
  for meddling in meddlings {
    meddle(edit world, edit tallies, meddling)
    watch(edit world, edit tallies, 5)
  }

  watch(edit world, edit tallies, 5)
}

test "a brush that's scrubbed along any line moves just the ants that it reaches" (
  from: (i8, i8),
  to: (i8, i8),
  is_roof_back: Bool,
) {
  set_time_limit(120s)
  var world = hurried_world(seconds: 80)
  if is_roof_back { world.replace_roof(:old_oak) }
  for _ in 0..20 {
    brush(edit world, vec2(F32(from.0), F32(from.1)), vec2(F32(to.0), F32(to.1)))
    run_for(edit world, 0.2)
  }
}

test "Separate, pressed at any pace, throws only a partner who's with her guide" (
  nth: u16,
  gaps: [u8; 8],
) {
  set_time_limit(120s)
  var world = hurried_world(seconds: 80)
  busy = world.busy_ants()
  for gap in gaps {
    separate_from_card(edit world, busy[nth % busy.size])
    world.skip_ahead(gap % 60)
  }
}

test "the rules hold at every tick, whatever the viewer does" (meddlings: Meddlings) {
  set_time_limit(120s)
  var world = moving_world(seconds: 0), tallies = List.filled(head_count, Tally {})
  watch(edit world, edit tallies, 30)
  for meddling in meddlings {
    meddle(edit world, edit tallies, meddling)
    watch(edit world, edit tallies, 5)
  }
}

test "a colony that's meddled with at the height of its move keeps the rules, and gets under a roof" {
  set_time_limit(240s)
  var world = moving_world(seconds: 0), tallies = List.filled(head_count, Tally {})
  watch(edit world, edit tallies, 220)
  for meddling in [
    Meddling.sweep_across(-60),
    :sweep_across(40),
    :move_pebbles(0, 0, 0),
    :toggle_roof(:thyme),
    :set_patience(10),
    :set_patience(120),
  ] {
    meddle(edit world, edit tallies, meddling)
    watch(edit world, edit tallies, 8)
  }

  run_for(edit world, 500)
  expect Census.of(world) == Census { sheltered: head_count }
}

test "guides are lost just when they should be, whichever pebbles are taken" (seed: u32) {
  set_time_limit(240s)
  var world = hurried_world(seconds: 70, quorum: seed % 4), dice = Dice(seed)
  var tallies = tallies_on_arrival(world)

  // Pebbles go one at a time and all over the sand, so that some misses are in a row and some not.
  for _ in 0..20 {
    for _ in 0..3 {
      world.move_pebble(dice.between(0, 100).to_int_clamped(0, 99), far_corner)
    }

    meddle(
      edit world,
      edit tallies,
      :sweep_across(i8(dice.between(-100, 100).to_int_clamped(-100, 100))),
    )
    watch(edit world, edit tallies, 2)
  }
}

fn roll(edit dice: Dice, sides: Int) -> Int {
  dice.between(0, F32(sides)).to_int_clamped(0, sides - 1)
}

// This leaves the pebbles spread out, since a colony that has no landmarks takes an hour to move.
fn any_meddling(edit dice: Dice) -> Meddling {
  number = u8(roll(edit dice, 256))
  match roll(edit dice, 14) {
    0 | 1 => :sweep_across(i8.wrap(number))
    2 | 3 => :sweep_along(i8.wrap(number))
    4 | 5 => :separate_from_card(number)
    6 => :nudge_pebbles(number, number)
    7 => :toggle_roof(NestId.all[number % 3])
    8 => :gust
    9 => :toggle_wind
    10 => :set_quorum(number % 12)
    11 | 12 => :switch_from_cards(number)
    else => :set_patience(30 + number % 200)
  }
}

// A panic in any of these would stop the page's frames, or blank the card.
fn show(world: World) {
  expect ants.figures(world, 0.5).size == head_count
  expect Lessons.of(world, 0.5).tandems.size * 2 == Census.of(world).in_lessons
  var session = session_on(world)
  for id in world.busy_ants() {
    expect Story.of(world, id).is_pair_together == (thrown_by_separate(world, id) is not none)
    session.followed = Subject { ant: id }
  }

  expect Marks.of(session).rings.all(ring => ring.at.length() < 220)
}

// Whatever has become of a bud's ant, tapping it tells of that branch, and spotlights its family.
fn tap_every_bud(world: World) {
  var session = Session(world, vec2(4000, 4000))
  walkers = world.busy_ants().map(id => world.bodies[id].at)
  var spots = List<Vec2>()
  for family in world.tree.families.values().reversed() {
    if family.retired is not none { continue }
    for branch in family.branches.reversed() {
      // Of the buds that share a spot, only the last to be drawn can be seen.
      if spots.has(branch.bud) { continue }
      spots.push(branch.bud)

      // An ant who's walking over a bud would be tapped first.
      if walkers.any(at => (at - branch.bud).length() < 3) { continue }
      _ = meddling.tap(edit session, vec2(2000, 2000) + branch.bud * session.camera.scale())
      card = following.card(session) else panic("a tapped bud shows no card")
      expect card.name == name_of(branch.ant) and following.spotlit_family(session) == family.id
      expect card.kin is some(kin)
        and kin.family == family.name
        and (kin.pigment, kin.pupils, kin.heirs) == (family.pigment, branch.pupils, branch.heirs)
        and kin.teachers.first() == branch.teacher.map(elder => name_of(family.branches[elder].ant))
    }
  }
}

fn live_through_three_moves(seed: u32, is_tall: Bool) {
  var world = World.new(seed, is_tall), dice = Dice(seed), tallies = tallies_on_arrival(world)
  for move in 1..=3 {
    meddle(edit world, edit tallies, :gust)
    for _ in 0..40 {
      watch(edit world, edit tallies, 6)
      meddle(edit world, edit tallies, any_meddling(edit dice))
      show(world)
    }

    tap_every_bud(world)

    // Left alone, the colony always gets under a roof.
    (world.is_windy, world.temperament) = (false, Temperament {})
    for _ in 0..200 {
      if world.record.current.ended is none { watch(edit world, edit tallies, 5) }
    }

    expect world.record.current.number >= move and world.record.current.ended is not none
    watch(edit world, edit tallies, 20)
    expect world.bodies.all(one => world.terrain.is_under_roof(one.at))
  }
}

test "a colony that's meddled with all through three moves keeps the rules, and ends each one" {
  set_time_limit(240s)
  live_through_three_moves(each(2, 3), each(false, true))
}
