// The observer's checks of the family tree. They go by who was seen to lead whom, and not by the
// place in the tree that each ant carries with her.
import /site/src/rules/units { AntId, head_count }
import ./families { Branch, Family, Lineage }
import ./noticing { place_of }
import ./world { World }

// An ant who has just learned a way, and the leader who brought her in, if she had one.
pub data Learner { ant: AntId, leader: AntId? }

// The tree has gained one branch for each of these, and no other.
pub fn check_tree(before: World, world: World, learners: [Learner]) {
  for id in 0..head_count {
    if not world.colony.ants[id].knows_way { continue }
    place = world.bodies[id].lineage else panic("a guide has no place in the tree")
    family = world.tree.family_of(place) else panic("a guide's family has been wiped away")
    expect family.branches[place.branch].ant == id and family.retired is none
    expect family.to == world.bodies[id].trip.to
  }

  if world.tree.families == before.tree.families {
    expect learners.is_empty()
    return
  }

  // The picture is only made again when this changes.
  expect world.tree.revision != before.tree.revision
  check_old_branches(before, world)

  var added = List<AntId>()
  for id, family in world.tree.families {
    check_counts(family)
    old_size = before.tree.families.get(id)?.branches.size else 0
    added.extend(family.branches[old_size..].map(branch => branch.ant))
  }

  expect added.sorted() == learners.map(learner => learner.ant).sorted()
  for learner in learners { check_new_branch(before, world, learner) }
}

// What has been inked stays as it is, until its family has faded for a minute.
fn check_old_branches(before: World, world: World) {
  for id, was in before.tree.families {
    family = world.tree.families.get(id) else {
      expect was.retired is some(since) and world.now - since >= 60 * 30
      continue
    }

    for index, branch in was.branches {
      kept = family.branches[index]
      expect Branch { ..branch, pupils: kept.pupils, heirs: kept.heirs } == kept
    }
  }
}

// These are the figures on an ant's card.
fn check_counts(family: Family) {
  var pupils = List.filled(family.branches.size, 0), heirs = List.filled(family.branches.size, 0)
  for index, branch in reverse family.branches {
    expect branch.pupils == pupils[index] and branch.heirs == heirs[index]
    teacher = branch.teacher else continue
    pupils[teacher] += 1
    heirs[teacher] += 1 + heirs[index]
  }
}

// An ant who has helped with several moves has a branch for each.
fn newest_place(world: World, ant: AntId) -> Lineage {
  var newest: Lineage? = none, born = -1
  for id, family in world.tree.families {
    for index, branch in family.branches {
      if branch.ant == ant and branch.born > born {
        (newest, born) = (Lineage { family: id, branch: index }, branch.born)
      }
    }
  }

  newest else panic("she isn't in the tree")
}

// She's under her leader, or founds a family if she had none, and her route is the one she walked.
fn check_new_branch(before: World, world: World, learner: Learner) {
  place = newest_place(world, learner.ant)
  family = world.tree.family_of(place) else panic("it was just found")
  branch = family.branches[place.branch]
  expect world.bodies[learner.ant].lineage == place and branch.born == world.now
  expect branch.teacher.map(index => Lineage { ..place, branch: index })
    == learner.leader.map(leader => newest_place(before, leader))
  expect branch.route[1..branch.route.size - 1]
    == before.colony.ants[learner.ant].landmarks.map(landmark => place_of(landmark.stood))
  expect world.terrain.nest_at(world.bodies[learner.ant].at) == family.to
}
