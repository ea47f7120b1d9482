// The latest move's past: the stops that the viewer can go back to, and the tries that start there.
import /site/src/rules/units { ticks_per_second }
import /site/src/sim/world { World }
import ./logbook { Logbook, Try, has_row }

const stop_spacing = 15 * ticks_per_second

// These are kept besides the move's start.
const stops_kept = 40

// The world and its try's row, as they stood on reaching a time.
data Stop { world: Frozen<World>, row: Try }

// The present is put by while an earlier stop is shown.
data Lookback { stop: Size, present: Frozen<World> }

// The last of the `stops` is the present too, until time passes or the viewer meddles.
pub type History {
  pub readonly logbook: Logbook = Logbook(),
  stops: List<Stop> = [],
  is_last_stop_present: Bool = false,
  lookback: Lookback? = none,
}

pub fn History.new() -> History { History {} }

// The timeline's positions run from 0, for the move's start, to this one.
pub fn History.present_position(self) -> Size {
  if @is_last_stop_present { @stops.size - 1 } else { @stops.size }
}

pub fn History.position(self) -> Size { @lookback?.stop else @present_position() }

// Whether two worlds differ in nothing but the viewer's settings and the next move's number.
spec fn is_same_moment(a: World, b: World) -> Bool {
  identical(a.record.current, b.record.current) and identical(a, World {
    ..b,
    temperament: a.temperament,
    is_windy: a.is_windy,
    record: a.record,
  })
}

spec fn present_of(history: History, shown: World) -> World {
  if history.lookback is some(lookback) { lookback.present.value } else { shown }
}

// Puts the world of that position in the place of the one that's shown.
pub fn History.go_to(edit self, position: Size, edit world: World) {
  require position <= @present_position()
  claim @position() == position and (@lookback is none) == (position == @present_position())
  claim position == @present_position() or is_same_moment(world, @stops[position].world.value)
  claim world.temperament == old world.temperament and world.is_windy == old world.is_windy

  // Looking back changes no row and no stop, and loses nothing of the present.
  claim identical(self, History { ..old self, lookback: @lookback })
  claim is_same_moment(present_of(self, world), present_of(old self, old world))

  present = @lookback.take()?.present else Frozen.of(world)
  if position == @present_position() { return world.restore(present.value) }
  @lookback = Lookback { stop: position, present }
  world.restore(@stops[position].world.value)
}

// This is called after each of the world's ticks.
pub fn History.note_tick(edit self, world: World) {
  @move_on()
  @logbook.note_tick(world)
  if @logbook.is_under_way() and world.move_time() % stop_spacing == 0 {
    @add_stop(Frozen.of(world))
  }

  @note_new_move(world)
}

// This is called just when the viewer has changed an ant, a pebble or a roof.
pub fn History.note_meddling(edit self, world: World) {
  @move_on()
  @logbook.note_meddling()
  @note_new_move(world)
}

// The world that's shown has changed. If it was an earlier stop's, a new try has begun there.
fn History.move_on(edit self) {
  // The new try has what the old one had at that stop, and the old one keeps its row.
  claim if old @lookback is some(lookback) {
    identical(@logbook.rows[0], Try {
      ..(old @stops)[lookback.stop].row,
      nth: @logbook.rows[0].nth,
    }) and has_row(@logbook, old @logbook.rows[0])
  } else {
    identical(@logbook, old @logbook)
  }

  @is_last_stop_present = false
  stop = @lookback.take()?.stop else return
  @stops.truncate(stop + 1)
  @logbook.add_try(@stops[stop].row, parent: 0)
}

fn History.note_new_move(edit self, world: World) {
  if @logbook.is_under_way() or world.record.current.ended is not none { return }

  // A roof takes a moment to rise, and the start would otherwise be drawn with it still on.
  var start = world
  start.terrain.finish_moving_roofs()
  @logbook.add_move(Frozen.of(start))
  @begin_stops()
}

// Begins a new try at the start of that row's move, and shows it.
pub fn History.run_again(edit self, row: Size, edit world: World) {
  claim is_same_moment(world, (old @logbook).rows[row].start.value)
  claim world.temperament == old world.temperament and world.is_windy == old world.is_windy

  start = @logbook.rows[row].start
  @logbook.add_try(Try(start), parent: row)
  @begin_stops()
  world.restore(start.value)
}

fn History.begin_stops(edit self) {
  (@stops, @lookback) = ([], none)
  @add_stop(@logbook.rows[0].start)
}

fn History.add_stop(edit self, world: Frozen<World>) {
  if @stops.size > stops_kept { _ = @stops.remove(1) }
  @stops.push(Stop { world, row: @logbook.rows[0] })
  @is_last_stop_present = true
}
