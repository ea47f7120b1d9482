// What lies on top of the picture, and the room that it leaves. It's all in CSS pixels.
import shading { Vec2, vec2 }

// The card fills the top left corner, as far as `card_end`. The hint and the zoom buttons are in a
// strip along the bottom, which is `footer` high.
pub data Cover { card_end: Vec2 = Vec2.zero(), footer: F32 = 0 }

// The nearest point, beside the card or below it, that has this much room all round. If none has,
// it's the nearest of those that have the most.
pub fn Cover.nearest_clear(self, window: Vec2, point: Vec2, room: F32) -> Vec2 {
  end = window - vec2(0, @footer)
  (beside, below) = (vec2(@card_end.x, 0), vec2(0, @card_end.y))
  inset = min(room, max(most_room(beside, end), most_room(below, end)))
  [beside, below]
      .filter(start => most_room(start, end) >= inset)
      .map(start => point.max(start + inset).min(end - inset))
      .min_by(clear => (clear - point).length_squared())
    else panic("one of the two has the most room")
}

fn most_room(start: Vec2, end: Vec2) -> F32 { min(end.x - start.x, end.y - start.y) / 2 }

test "a point that's covered goes to the nearer side that has room" {
  cover = Cover { card_end: vec2(200, 100), footer: 40 }
  expect cover.nearest_clear(vec2(600, 400), vec2(300, 50), 10) == vec2(300, 50)
  expect cover.nearest_clear(vec2(600, 400), vec2(190, 50), 10) == vec2(210, 50)
  expect cover.nearest_clear(vec2(206, 400), vec2(190, 50), 10) == vec2(190, 110)
  expect cover.nearest_clear(vec2(206, 200), vec2(100, 190), 99) == vec2(100, 130)
}
