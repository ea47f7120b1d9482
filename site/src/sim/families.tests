import shading { vec2 }
import /site/src/rules/units { head_count }
import ./world { moving_world }

test "the tree has each guide once, under the ant who really led her" {
  var world = moving_world(seconds: 0), leaders = Map<Int, Int>()
  for _ in 0..160 * 30 {
    world.step()
    for id in 0..head_count {
      if world.colony.ants[id].tie is :following(leader) { leaders[id] = leader }
    }
  }

  var recorded = List<Int>()
  for _, family in world.tree.families {
    expect family.branches[0].heirs == family.branches.size - 1
    for branch in family.branches {
      recorded.push(branch.ant)
      expect branch.teacher.map(index => Int(family.branches[index].ant)) == leaders.get(branch.ant)
      expect branch.route.size == world.colony.ants[branch.ant].landmarks.size + 2
      if branch.teacher is some(index) { expect branch.progress > family.branches[index].progress }
    }
  }

  guides = List.filled_by(head_count, id => Int(id)).filter(id => world.colony.ants[id].knows_way)
  expect guides.size > 60 and recorded.sorted() == guides
}

// Returns the new family's name.
fn found_one(edit tree: Tree) -> Text {
  course = Course { start: vec2(-100, 0), end: vec2(100, 0) }
  place = tree.found(0, [course.start, course.end], :thyme, course, 0)
  tree.families[place.family].name
}

fn fade(edit tree: Tree, names: [Text]) {
  working = tree.families.values().filter(family => not names.has(family.name))
  tree.retire_all_but(Set.of(working.map(family => family.id)), 0)
}

test "a new family skips the colors that are in use, and is numbered only if all of them are" {
  var tree = Tree()
  for pigment in Pigment.all { expect found_one(edit tree) == pigment.title }
  expect found_one(edit tree) == "Madder 2"

  // Madder 2 still has that color.
  fade(edit tree, ["Madder", "Fern", "Saffron"])
  for name in ["Saffron", "Fern", "Indigo 2"] { expect found_one(edit tree) == name }
  for _ in 0..5 { _ = found_one(edit tree) }
  for name in ["Madder 3", "Cobalt 2"] { expect found_one(edit tree) == name }

  fade(edit tree, ["Madder 2"])
  for _ in 0..10 { _ = found_one(edit tree) }
  expect found_one(edit tree) == "Madder 2"
}

// In each round some families are founded, and then the bits of a number choose some to fade.
type Rounds = List<(u8, u64)> where it.size <= 6

test "however families come and go, each is named by the rule, and keeps its color and name" (
  rounds: Rounds,
) {
  var tree = Tree(), given = List<(Pigment, Text)>(), turn = 0
  for (count, fading) in rounds {
    for _ in 0..count % 30 {
      unfaded = copy tree.families.values().filter(family => family.retired is none)
      var skipped = 0, number = 2
      while skipped < 12 and unfaded.any(family => Int(family.pigment) == (turn + skipped) % 12) {
        skipped += 1
      }

      pigment = Pigment.all[(turn + skipped) % 12]
      while unfaded.any(family => family.name == "{pigment.title} {number}") { number += 1 }
      given.push((pigment, if skipped < 12 { pigment.title } else { "{pigment.title} {number}" }))
      turn = Int(pigment) + 1
      _ = found_one(edit tree)
    }

    tree.retire_all_but(
      Set.of(tree.families.keys().filter(id => ((fading >> (id % 64)) & 1) == 0)),
      0,
    )
    expect tree.families.map((_, family) => (family.pigment, family.name)) == given
  }
}
