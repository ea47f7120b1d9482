import shading { vec2 }
import /site/src/rules/colony { make_guide }

// An ant stands in the middle of a square that's one unit across.
data Stand { x: Int, y: Int, is_guide: Bool = true }

// The helpers whom each ant has met, once they've been introduced where they stand.
fn helpers_met(stands: [Stand]) -> List<List<Int>> {
  var world = World { ..World.new(1), now: 77 }
  ids = List.filled_by(stands.size, id => AntId(id))
  for id in ids {
    world.bodies[id].at = vec2(F32(stands[id].x), F32(stands[id].y)) + 0.5
    if stands[id].is_guide { make_guide(edit world.colony, id) }
  }

  introduce(edit world, ids)
  met = ids.map(id => world.colony.ants[id].helpers.meetings)
  expect met.all(meetings => meetings.all(meeting => meeting.time == 77))
  met.map(meetings => meetings.map(meeting => Int(meeting.helper)).sorted())
}

test "two guides in one square meet each other, and nobody in the next square or farther off" {
  expect helpers_met([Stand { x: 0, y: 0 }, Stand { x: 2, y: 2 }]) == [[1], [0]]
  for (x, y) in [(3, 0), (0, 3), (-1, 0), (0, -1), (3, -3), (169, -98)] {
    expect helpers_met([Stand { x: 0, y: 0 }, Stand { x, y }]) == [[], []]
  }
}

test "an ant who doesn't know the way meets nobody, and doesn't come between two who do" {
  guide = Stand { x: -40, y: 7 }
  expect helpers_met([guide, Stand { ..guide, is_guide: false }, guide]) == [[2], [], [0]]
}

test "in a crowd, each guide meets only the one before her and the one after" {
  expect helpers_met(List.filled(4, Stand { x: 9, y: 9 })) == [[1], [0, 2], [1, 3], [2]]
}

test "guides meet alike all over the sand, wide or tall" {
  for x in [-170, -1, 0, 169] {
    for y in [-170, -1, 0, 169] {
      (here, east, south) = (Stand { x, y }, Stand { x: x + 3, y }, Stand { x, y: y + 3 })
      expect helpers_met([here, east, south, here]) == [[3], [], [], [0]]
    }
  }
}

type Crowd = List<(u8, u8, Bool)> where it.size <= 12

test "who meets whom agrees with a search of every pair" (crowd: Crowd) {
  stands = crowd.map(((x, y, is_guide)) => Stand { x: Int(x % 7) - 3, y: Int(y % 5) - 1, is_guide })
  squares =
    stands.map(one => if one.is_guide { (one.x.floor_div(3), one.y.floor_div(3)) } else { none })
  met = helpers_met(stands)
  for id, square in squares {
    for other in 0..squares.size {
      are_next = id != other
        and square is not none
        and squares[other] == square
        and not squares[min(id, other) + 1..max(id, other)].has(square)
      expect met[id].has(other) == are_next
    }
  }
}
