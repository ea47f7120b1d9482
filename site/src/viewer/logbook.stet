// The notebook's rows, with one for each try of a move.
import /site/src/rules/units { Tick, ticks_per_second }
import /site/src/sim/census { Census }
import /site/src/sim/moves { Move }
import /site/src/sim/world { World }

const rows_kept = 6

// The least and the greatest that a slider has been set to.
pub data Span { least: Int, most: Int }

fn widened(span: Span?, setting: Int) -> Span {
  was = span else return Span { least: setting, most: setting }
  Span { least: min(was.least, setting), most: max(was.most, setting) }
}

// A point of the two curves. One is taken in each of a move's seconds, and at its end.
pub data Sample { time: Tick, sheltered: Int, knowing: Int }

fn Sample.of(world: World) -> Sample {
  Sample {
    time: world.move_time(),
    sheltered: Census.of(world).sheltered,
    knowing: world.colony.ants.count(ant => ant.knows_way),
  }
}

// A move's `nth` try has been played for `time`, and has no settings until that's more than 0.
pub data Try {
  move: Move,
  start: Frozen<World>,
  samples: List<Sample>,
  nth: Int = 1,
  time: Tick = 0,
  quorum: Span? = none,
  patience: Span? = none,
  is_meddled: Bool = false,
}

pub fn Try.new(start: Frozen<World>) -> Try {
  Try { move: start.record.current, start, samples: [Sample.of(start.value)] }
}

fn Try.note_tick(edit self, world: World) {
  @move = world.record.current
  @time = world.move_time()
  @quorum = widened(@quorum, world.temperament.quorum)
  @patience = widened(@patience, world.temperament.patience / ticks_per_second)
  if @time % ticks_per_second == 0 or @move.ended is not none { @samples.push(Sample.of(world)) }
}

// The newest row comes first, and is the current try.
pub type Logbook { pub readonly rows: List<Try> = [] }
  claim @rows.size <= 6
  // Only the current try's row is ever altered. Each of the others is just as it was.
  claim every method {
    every index in 1..@rows.size { has_row(old self, @rows[index]) }
  }

pub spec fn has_row(logbook: Logbook, row: Try) -> Bool {
  any kept in logbook.rows { identical(kept, row) }
}

pub fn Logbook.new() -> Logbook { Logbook {} }

pub fn Logbook.is_under_way(self) -> Bool {
  @rows.first() is some(current) and current.move.ended is none
}

pub fn Logbook.note_tick(edit self, world: World) {
  claim old @is_under_way() or identical(self, old self)

  if @is_under_way() { @rows[0].note_tick(world) }
}

pub fn Logbook.note_meddling(edit self) {
  claim old @is_under_way() or identical(self, old self)

  if @is_under_way() { @rows[0].is_meddled = true }
}

pub fn Logbook.add_move(edit self, start: Frozen<World>) { @add(Try(start), parent: none) }

// Begins another try of the move in the row `parent`, with what that had recorded `so_far`.
pub fn Logbook.add_try(edit self, so_far: Try, parent: Size) {
  require parent < @rows.size
  claim identical(@rows[0], Try { ..so_far, nth: @rows[0].nth })
  claim every row in old @rows {
    row.move.number != so_far.move.number or row.nth < @rows[0].nth
  }

  // A row is dropped only from a full notebook, and is never the one that this try came from.
  claim @rows.size == min(old @rows.size + 1, 6)
  claim has_row(self, old @rows[parent])

  latest = @rows.filter(row => row.move.number == so_far.move.number).map(row => row.nth).max()
    else panic("its parent is a try of that move")
  @add(Try { ..so_far, nth: latest + 1 }, parent)
}

fn Logbook.add(edit self, take row: Try, parent: Size?) {
  if @rows.size == rows_kept {
    oldest = rows_kept - 1
    _ = @rows.remove(if parent == oldest { oldest - 1 } else { oldest })
  }

  @rows.insert(0, row)
}
