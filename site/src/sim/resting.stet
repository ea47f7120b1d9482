// Life in a nest. Ants doze under a roof, and mill about in alarm without one.
import ./body { Body, ticks }
import ./dice { Dice }
import ./nests { Nest, nest_radius }

const room: F32 = nest_radius - 2

pub fn new_body(edit dice: Dice, nest: Nest) -> Body {
  at = nest.center + dice.within(room)
  Body {
    at,
    was_at: at,
    goal: at,
    facing: dice.heading(),
    home: nest.id,
    pause: ticks(dice.between(0, 9)),
  }
}

pub fn step(edit body: Body, edit dice: Dice, nest: Nest) {
  if body.keep_pausing() { return }
  if not body.is_near(body.goal, 1) {
    return body.walk(body.way_to(body.goal), if nest.has_roof { 5 } else { 9 })
  }

  nearby = body.at + dice.within(8)
  body.goal = if (nearby - nest.center).length() < room {
    nearby
  } else {
    body.at + body.way_to(nest.center) * 2
  }

  body.pause = ticks(dice.between(0, if nest.has_roof { 14 } else { 3 }))
}
