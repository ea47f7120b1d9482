import /site/src/rules/units { head_count }
import ./world { moving_world }

test "the tree has each guide once, under the ant who really led her" {
  var world = moving_world(seconds: 0), leaders = Map<Int, Int>()
  for _ in 0..160 * 30 {
    world.step()
    for id in 0..head_count {
      if world.colony.ants[id].tie is :following(leader) { leaders[id] = leader }
    }
  }

  var recorded = List<Int>()
  for _, family in world.tree.families {
    expect family.branches[0].heirs == family.branches.size - 1
    for branch in family.branches {
      recorded.push(branch.ant)
      expect branch.teacher.map(index => Int(family.branches[index].ant)) == leaders.get(branch.ant)
      expect branch.route.size == world.colony.ants[branch.ant].landmarks.size + 2
      if branch.teacher is some(index) { expect branch.progress > family.branches[index].progress }
    }
  }

  guides = List.filled_by(head_count, id => Int(id)).filter(id => world.colony.ants[id].knows_way)
  expect guides.size > 60 and recorded.sorted() == guides
}
