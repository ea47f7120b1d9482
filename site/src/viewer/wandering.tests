// A viewer plays, meddles and goes back at random. A slow model keeps a copy of everything, and
// tells meddling by comparing whole worlds.
import random { Rng }
import shading { Vec2, vec2 }
import /site/src/draw/marks { Marks }
import /site/src/sim/body { tick_seconds }
import /site/src/sim/brushing
import /site/src/sim/census { Census }
import /site/src/sim/moves { Move }
import /site/src/sim/nests { NestId }
import /site/src/sim/world { Temperament, World }
import ./cursor { put_cursor_on }
import ./following
import ./hand { drag }
import ./logbook { Sample }
import ./meddling
import ./report { Row, rows_of }
import ./session { Session, pixel_at, session_on }

// `quorums` and `patiences` have the settings of every tick that was played.
data Attempt {
  number: Int,
  nth: Int,
  start: World,
  move: Move,
  curve: List<Sample>,
  quorums: List<Int> = [],
  patiences: List<Int> = [],
  is_meddled: Bool = false,
}

// `rows` has the newest last. `stops` has the current try and its world as they were on reaching
// each.
data Model {
  rows: List<Attempt> = [],
  numbers_used: List<Int> = [],
  stops: List<(Attempt, World)> = [],
  has_left_last_stop: Bool = true,
  chosen: Int? = none,
}

fn sample_of(world: World) -> Sample {
  Sample {
    time: world.now - world.record.current.began,
    sheltered: Census.of(world).sheltered,
    knowing: world.colony.ants.filter(ant => ant.knows_way).size,
  }
}

fn Model.add_row(edit self, row: Attempt, parent: Int?) {
  @numbers_used.push(row.number)
  @rows.push(Attempt { ..row, nth: @numbers_used.count(number => number == row.number) })
  if @rows.size > 6 {
    _ = @rows.remove(if parent == 0 { 1 } else { 0 })
  }
}

fn Model.start_at(edit self, number: Int, start: World, parent: Int?) {
  row = Attempt { number, nth: 0, start, move: start.record.current, curve: [sample_of(start)] }
  @add_row(row, parent)
  (@stops, @has_left_last_stop, @chosen) = ([(row, start)], false, none)
}

// The world has had a tick, or else the viewer has changed it.
fn Model.see_change(edit self, world: World, is_tick: Bool) {
  if @chosen.take() is some(stop) {
    @stops.truncate(Size(stop + 1))
    @add_row(copy @stops[stop].0, parent: @rows.size - 1)
  }

  @has_left_last_stop = true
  if @rows.is_empty() or @rows[@rows.size - 1].move.ended is not none {
    if world.record.current.ended is none {
      @start_at((@numbers_used.max() else 0) + 1, world, none)
    }

    return
  }

  edit row = @rows[@rows.size - 1]
  row.move = world.record.current
  if not is_tick {
    row.is_meddled = true
    return
  }

  row.quorums.push(world.temperament.quorum)
  row.patiences.push(world.temperament.patience / 30)
  has_ended = world.record.current.ended is not none
  if has_ended or row.quorums.size % 30 == 0 { row.curve.push(sample_of(world)) }
  if not has_ended and row.quorums.size % 450 == 0 {
    @stops.push((row, world))
    @has_left_last_stop = false
  }
}

fn Model.earlier_stops(self) -> Int {
  @stops.size - (if @has_left_last_stop { 0 } else { 1 })
}

fn range_of(settings: [Int], unit: Str) -> Text {
  (some(least), some(most)) = (settings.min(), settings.max()) else return "–"
  (if least == most { "{least}" } else { "{least}–{most}" }) + unit
}

fn Attempt.as_row(self, index: Int) -> Row {
  (move, seconds) = (@move, @quorums.size / 30)
  time = "{seconds / 60}:{(seconds % 60).zero_pad(2)}"
  Row {
    index,
    name: "{@number}" + (if @nth > 1 { " try {@nth}" } else { "" }),
    time: if move.ended is not none {
      time
    } else if index > 0 {
      "left at {time}"
    } else {
      "{time} so far"
    },
    taught: move.taught,
    carried: move.carried,
    quorum: range_of(@quorums, ""),
    patience: range_of(@patiences, " s"),
    meddled: if @is_meddled { "Yes" } else { "No" },
  }
}

fn are_alike(a: World, b: World) -> Bool {
  (a.now, a.dice, a.record.current, a.stumped_for)
      == (b.now, b.dice, b.record.current, b.stumped_for)
    and a.bodies == b.bodies
    and a.colony == b.colony
    and a.tree == b.tree
    and a.terrain.pebbles == b.terrain.pebbles
    and a.terrain.nests.map(nest => nest.has_roof) == b.terrain.nests.map(nest => nest.has_roof)
}

fn Model.check(self, session: Session) {
  rows = @rows.reversed()
  expect rows_of(session.history.logbook) == List.filled_by(rows.size, k => rows[k].as_row(k))
  expect session.history.logbook.rows.map(row => row.samples) == rows.map(row => row.curve)
  expect session.history.present_position() == @earlier_stops()
  expect session.history.position() == (@chosen else @earlier_stops())
  if @chosen is some(stop) { expect are_alike(session.world, @stops[stop].1) }

  // A panic in either would stop the page's frames, or blank the card.
  expect (following.card(session) is none) == (session.followed is none)
  expect Marks.of(session).rings.all(ring => ring.at.length() < 220)
}

fn any_place(edit rng: Rng) -> Vec2 { vec2(F32(rng.below(340) - 170), F32(rng.below(196) - 98)) }

// Each of these may or may not change the world.
fn meddle(edit session: Session, edit rng: Rng) {
  match rng.below(8) {
    0 => _ = meddling.tap(edit session, pixel_at(NestId.all[rng.below(3)].center))
    1 => {
      buds = session.world.tree.families.values().flat_map(family => family.branches)
      if not buds.is_empty() {
        _ = meddling.tap(edit session, pixel_at(buds[rng.below(buds.size)].bud))
      }
    }
    2 => drag(edit session, any_place(edit rng), any_place(edit rng))
    3 => {
      put_cursor_on(edit session, any_place(edit rng))
      cursor.toggle_drag(edit session)
    }
    4 => if following.watch_a_lesson(edit session) { meddling.separate_followed(edit session) }
    5 => if following.watch_a_lesson(edit session) { meddling.switch_followed(edit session) }
    6 => _ = meddling.gust(edit session)
    else => meddling.put_pebbles_back(edit session)
  }

  // The view has to stay still for `pixel_at`.
  session.gaze = :free
}

fn play_a_tick(edit session: Session, edit model: Model) {
  for at in session.brushes() {
    var swept = copy session.world
    brushing.sweep(edit swept, at, at)
    if swept != session.world { model.see_change(swept, is_tick: false) }
  }

  session.is_paused = false
  was_under_way = session.world.record.current.ended is none
  has_paused = session.advance(tick_seconds)
  model.see_change(session.world, is_tick: true)
  is_ending = was_under_way and session.world.record.current.ended is not none
  expect has_paused == (is_ending and model.rows[model.rows.size - 1].nth > 1)
  expect session.is_paused == has_paused
}

// With every roof on, the ants who are out soon settle.
fn end_move(edit session: Session, edit model: Model) {
  session.cursor.let_go()
  for nest in copy session.world.terrain.nests {
    if nest.has_roof { continue }
    expect meddling.tap(edit session, pixel_at(nest.center)) is none
    model.see_change(session.world, is_tick: false)
  }

  while session.world.record.current.ended is none { play_a_tick(edit session, edit model) }
}

test "the rows, the curves and the stops are the model's, whatever the viewer does" {
  set_time_limit(240s)
  var rng = random.new(each(0..6)), model = Model {}
  var session = session_on(World.new(1)), present = copy session.world
  session.world.is_windy = true
  for _ in 0..250 {
    before = copy session.world
    if model.chosen is none { present = before }
    match rng.below(13) {
      0..=2 => for _ in 0..rng.below(700) { play_a_tick(edit session, edit model) }
      3..=6 => {
        meddle(edit session, edit rng)
        if session.world != before { model.see_change(session.world, is_tick: false) }
      }
      7..=9 => {
        position = rng.below(model.earlier_stops() + 1)
        session.go_to(position)
        model.chosen = if position < model.earlier_stops() { position } else { none }
        expect model.chosen is not none or are_alike(session.world, present)
        expect session.world.temperament == before.temperament
      }
      10 => if not model.rows.is_empty() {
        row = rng.below(model.rows.size)
        session.run_again(Size(model.rows.size - 1 - row))
        model.start_at(model.rows[row].number, copy model.rows[row].start, parent: row)
        expect are_alike(session.world, model.stops[0].1)
      }
      11 => end_move(edit session, edit model)
      else => session.world.temperament = Temperament {
        quorum: rng.below(4),
        patience: 30 * (2 + rng.below(14)),
      }
    }

    model.check(session)
  }

  expect model.rows.size == 6 and Set.of(model.numbers_used).size > 1
}
