// The family tree that the ground keeps. A scout who finds a route founds a family, and each ant
// who learns it is a branch on her teacher's.
import shading { Vec2 }
import /site/src/rules/units { AntId, Tick }
import ./body { ticks }
import ./course { Course, Detour }
import ./dice { Dice }
import ./nests { NestId }

pub table Pigment | title: Str  | hex: u32 {
  madder          | "Madder"    | 0xd6283c
  cobalt          | "Cobalt"    | 0x1f62d0
  saffron         | "Saffron"   | 0xe89a00
  verdigris       | "Verdigris" | 0x009e8e
  orchid          | "Orchid"    | 0xc93bb4
  fern            | "Fern"      | 0x4f9e22
  indigo          | "Indigo"    | 0x4b37b8
  ember           | "Ember"     | 0xf2601a
  sky             | "Sky"       | 0x16a2dc
  rose            | "Rose"      | 0xf2578f
  pine            | "Pine"      | 0x11704a
  violet          | "Violet"    | 0x9048e0
}

fn Pigment.plus(self, turns: Size) -> Pigment {
  Pigment.all[(Int(self) + turns) % Pigment.all.size]
}

// A founder's branch ends this far along her course.
const trunk_length: F32 = 0.17

// `route` is the way that `ant` learned, from rim to rim. Her branch is the stretch of it from her
// teacher's `bud` to her own, which is `progress` along the course. `teacher` is a place in the
// family's list, and `heirs` counts all who learned through her.
pub data Branch {
  ant: AntId,
  teacher: Size?,
  route: List<Vec2>,
  progress: F32,
  bud: Vec2,
  heading: Vec2,
  born: Tick,
  pupils: Int = 0,
  heirs: Int = 0,
}

// A family is `retired`, and fades, when a new move begins after its own work is done.
pub data Family {
  id: Int,
  pigment: Pigment,
  name: Text,
  to: NestId,
  course: Course,
  branches: List<Branch> = [],
  retired: Tick? = none,
}

// An ant's place in the tree.
pub data Lineage { family: Int, branch: Size }

// `revision` counts the changes, so that the picture is only made again when there's been one.
pub type Tree {
  pub readonly families: Map<Int, Family> = Map(),
  next_id: Int = 0,
  pigment_in_turn: Pigment = :madder,
  pub readonly revision: Int = 0,
}
  // A new family never takes the place of an old one.
  claim every id, _ in @families { id < @next_id }
  claim every _, family in @families { descends_from_founder(family.branches) }
  // No two unfaded families have the same name.
  claim every id, one in @families {
    every other_id, other in @families {
      id == other_id
        or one.retired is not none
        or other.retired is not none
        or one.name != other.name
    }
  }

// Only the first branch has no teacher, and each of the others grows from an earlier one. So every
// line leads back to the scout who found the route.
spec fn descends_from_founder(branches: [Branch]) -> Bool {
  every index, branch in branches {
    if branch.teacher is some(teacher) { teacher < index } else { index == 0 }
  }
}

// Whether this place in the tree is that ant's, and grows from that teacher's.
pub spec fn has_branch(tree: Tree, place: Lineage, ant: AntId, teacher: Lineage?) -> Bool {
  family = tree.families.get(place.family) else return false
  branch = family.branches.get(place.branch) else return false
  branch.ant == ant
    and teacher
      == if branch.teacher is some(elder) { Lineage { ..place, branch: elder } } else { none }
}

pub fn Tree.new() -> Tree { Tree {} }

pub fn Tree.family_of(self, lineage: Lineage?) -> read Family? {
  @families.get((try lineage).family)
}

pub fn Tree.found(
  edit self,
  scout: AntId,
  route: [Vec2],
  to: NestId,
  course: Course,
  now: Tick,
) -> Lineage {
  claim has_branch(self, result, scout, none)

  id = @next_id
  (pigment, name) = @next_pigment_and_name()
  var family = Family { id, pigment, name, to, course }
  family.sprout(scout, none, route, trunk_length, now)
  @families[id] = family
  @next_id += 1
  @pigment_in_turn = pigment.plus(1)
  @revision += 1
  Lineage { family: id, branch: 0 }
}

// The next color in turn that no unfaded family has. If they have them all, it's the next in turn,
// and the name gets a number.
fn Tree.next_pigment_and_name(self) -> (Pigment, Text) {
  claim every _, family in @families { family.retired is not none or family.name != result.1 }

  free = List
    .filled_by(Pigment.all.size, turns => @pigment_in_turn.plus(turns))
    .first_where(pigment => not @has_unfaded(family => family.pigment == pigment))
  pigment = free else @pigment_in_turn
  var number = if free is none { 2 } else { 1 }
  loop {
    name: Text = if number == 1 { pigment.title } else { "{pigment.title} {number}" }
    if not @has_unfaded(family => family.name == name) { return (pigment, name) }
    number += 1
  }
}

fn Tree.has_unfaded(self, is_wanted: fn(Family) -> Bool) -> Bool {
  @families.any((_, family) => family.retired is none and is_wanted(family))
}

pub fn Tree.record_lesson(
  edit self,
  teacher: Lineage,
  pupil: AntId,
  route: [Vec2],
  detour: Detour,
  now: Tick,
) -> Lineage {
  require @family_of(teacher) is some(known) and teacher.branch < known.branches.size
  claim has_branch(self, result, pupil, teacher)

  edit family = @families.get(teacher.family) else panic("a family is kept while it has a guide")
  family.sprout(pupil, teacher.branch, route, detour.bud, now)
  family.branches[teacher.branch].pupils += 1
  for elder in family.ancestry(teacher.branch) { family.branches[elder].heirs += 1 }
  @revision += 1
  Lineage { family: teacher.family, branch: family.branches.size - 1 }
}

// Families that faded a while ago are wiped away, which keeps the tree from growing forever.
pub fn Tree.retire_all_but(edit self, working: Set<Int>, now: Tick) {
  @families.retain((_, family) => now - (family.retired else now) < ticks(60))
  for id, edit family in @families {
    if family.retired is none and not working.has(id) { family.retired = now }
  }

  @revision += 1
}

fn Family.sprout(edit self, ant: AntId, teacher: Size?, route: [Vec2], progress: F32, now: Tick) {
  (bud, heading) = @course.crossing(route, progress)
  @branches.push(Branch { ant, teacher, route, progress, bud, heading, born: now })
}

// A branch, then its teacher's, and so on back to the founder's.
pub fn Family.ancestry(self, branch: Size) -> List<Size> {
  var line: List<Size> = [branch]
  while @branches[line[line.size - 1]].teacher is some(teacher) { line.push(teacher) }
  line
}

// A teacher takes her pupils to left and right by turns, and each generation buds farther along.
pub fn Tree.plan_detour(self, teacher: Lineage, edit dice: Dice) -> Detour {
  family = @family_of(teacher) else panic("a family is kept while it has a guide")
  branch = family.branches[teacher.branch]
  hand: F32 = if (branch.pupils + teacher.branch + teacher.family) % 2 == 0 { 1 } else { -1 }
  Detour {
    fork: branch.progress,
    bud: branch.progress + (0.98 - branch.progress) * dice.between(0.17, 0.36),
    side: hand * dice.between(4, 13),
  }
}
