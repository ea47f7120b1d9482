// The move so far, in words.
import fields { Fields }
import /site/src/rules/units { Tick, ticks_per_second }
import /site/src/sim/body { ticks }
import /site/src/sim/census { Census }
import /site/src/sim/world { World }
import ./logbook { Logbook, Span, Try }

// Scouts who have pebbles to go by find a way well within this time.
const long_search = ticks(30)

pub fn headline(world: World, census: Census) -> Str {
  claim if result == "Guides who have met enough helpers have begun to carry." {
    any ant in world.colony.ants { ant.tie is :carrying(_, :choice) }
  }

  has_chosen_carry = world.colony.ants.any(ant => ant.tie is :carrying(_, :choice))
  why_slow(world, census) else stage_of(census, has_chosen_carry)
}

fn why_slow(world: World, census: Census) -> Str? {
  if census.waiting == 0 {
    none
  } else if world.stumped_for >= long_search {
    "Nobody knows the way. Scouts need scattered pebbles to learn one."
  } else if world.temperament.quorum == 0 and world.colony.ants.any(ant => ant.knows_way) {
    "Guides always carry now, so they gain no helpers. That's slow."
  } else {
    none
  }
}

fn stage_of(census: Census, has_chosen_carry: Bool) -> Str {
  pairs = census.in_lessons + census.in_carries
  if census.waiting + census.running + pairs == 0 {
    "Everyone is under a roof. Lift it, and they'll have to move."
  } else if census.waiting == 0 {
    "The last ants are on their way in."
  } else if pairs == 0 {
    "The roof is off. A few ants are out finding the way."
  } else if census.in_carries >= census.in_lessons {
    "Most guides are carrying. It's quick, but a passenger learns nothing."
  } else if has_chosen_carry {
    "Guides who have met enough helpers have begun to carry."
  } else {
    "The guides are teaching. It's slow, but every pupil becomes a guide."
  }
}

test "the headline follows the move" {
  expect stage_of(Census { sheltered: 9 }, false).starts_with("Everyone is under")
  expect stage_of(Census { waiting: 8, running: 1 }, false).starts_with("The roof is off")
  expect stage_of(Census { waiting: 7, in_lessons: 2 }, false)
    .starts_with("The guides are teaching")
  expect stage_of(Census { waiting: 3, in_lessons: 4, in_carries: 2 }, true)
    .ends_with("begun to carry.")
  expect stage_of(Census { waiting: 3, in_lessons: 2, in_carries: 4 }, true)
    .starts_with("Most guides")
  expect stage_of(Census { sheltered: 8, running: 1 }, false).starts_with("The last ants")
}

pub fn minutes_and_seconds(time: Tick) -> Text {
  seconds = time / ticks_per_second
  "{seconds / 60}:{(seconds % 60).zero_pad(2)}"
}

expect minutes_and_seconds(1979) == "1:05"

pub fn ending_of(row: Try) -> Text { "Move {name_of(row)} took {minutes_and_seconds(row.time)}." }

// One of the notebook's rows. `index` is its place in the logbook.
pub data Row {
  index: Int,
  name: Text,
  time: Text,
  taught: Int,
  carried: Int,
  quorum: Text,
  patience: Text,
  meddled: Text,
}

pub Row is Fields

pub fn rows_of(logbook: Logbook) -> List<Row> {
  List.filled_by(logbook.rows.size, index => row_of(logbook.rows[index], index))
}

fn row_of(row: Try, index: Int) -> Row {
  Row {
    index,
    name: name_of(row),
    time: duration_of(row, is_current: index == 0),
    taught: row.move.taught,
    carried: row.move.carried,
    quorum: settings_of(row.quorum, unit: ""),
    patience: settings_of(row.patience, unit: " s"),
    meddled: if row.is_meddled { "Yes" } else { "No" },
  }
}

pub fn name_of(row: Try) -> Text {
  if row.nth == 1 { "{row.move.number}" } else { "{row.move.number} try {row.nth}" }
}

fn duration_of(row: Try, is_current: Bool) -> Text {
  time = minutes_and_seconds(row.time)
  if row.move.ended is not none {
    time
  } else if is_current {
    "{time} so far"
  } else {
    "left at {time}"
  }
}

fn settings_of(span: Span?, unit: Str) -> Text {
  Span { least, most } = span else return "–"
  if least == most { "{least}{unit}" } else { "{least}–{most}{unit}" }
}
