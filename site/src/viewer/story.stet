// One ant's story, in words.
import /site/src/rules/units { AntId }
import /site/src/sim/body { Body }
import /site/src/sim/families { Lineage, Pigment }
import /site/src/sim/pairs
import /site/src/sim/world { World }

const beginnings: List<Text> = [
  "Ad", "Bel", "Cor", "Del", "El", "Fen", "Gal", "Hes", "Id", "Jun", "Kes", "Lil", "Mar", "Nor",
  "Od", "Pim", "Ros", "Sel", "Tam", "Viv",
]

const middles: List<Text> = ["", "an", "el", "in", "or", "ad", "es", "il", "ov", "ar", "et", "um"]
const endings: List<Text> = ["a", "ie", "ia", "ette", "y", "issa", "o", "is", "e", "ith"]

// Ants who are taken one after another often have close ids, so the ids are shuffled first.
pub fn name_of(id: AntId) -> Text {
  shuffled = id * 373 % 2400
  beginnings[shuffled % 20] + middles[shuffled / 20 % 12] + endings[shuffled / 240]
}

test "no two ants have the same name" {
  expect Set.of(List.filled_by(2400, id => name_of(AntId(id)))).size == 2400
}

// `teachers` runs from her own back to the scout who found the route.
pub data Kin { family: Text, pigment: Pigment, teachers: List<Text>, pupils: Int, heirs: Int }

// `helpers` is none unless she's a guide. A pair who are together can be separated or switched.
pub data Story {
  name: Text,
  doing: Text,
  landmarks: Int,
  helpers: Int?,
  is_pair_together: Bool,
  is_in_carry: Bool,
  kin: Kin?,
}

// Her kin are those of her latest place in the tree, unless another `bud` of hers is asked for.
pub fn Story.of(world: World, id: AntId, bud: Lineage? = none) -> Story {
  ant = world.colony.ants[id]
  Story {
    name: name_of(id),
    doing: doing(world, id),
    landmarks: ant.landmarks.size,
    helpers: if ant.knows_way { ant.helpers.met_lately(world.now) } else { none },
    is_pair_together: pairs.nestmate_if_together(world, id) is not none,
    is_in_carry: ant.tie is :carrying(_, _) | :carried(_),
    kin: kin_of(world, bud else world.bodies[id].lineage),
  }
}

fn kin_of(world: World, place: Lineage?) -> Kin? {
  lineage = try place
  family = try world.tree.family_of(lineage)
  branch = family.branches[lineage.branch]
  teachers = family.ancestry(lineage.branch)[1..].map(elder => name_of(family.branches[elder].ant))
  Kin {
    family: family.name,
    pigment: family.pigment,
    teachers,
    pupils: branch.pupils,
    heirs: branch.heirs,
  }
}

fn doing(world: World, id: AntId) -> Text {
  one = world.bodies[id]
  if one.tumble is not none { return "Tumbling head over heels." }
  if one.is_missing_a_pebble() { return "Looking for a pebble that used to be here." }

  match world.colony.ants[id].tie {
    :leading(pupil, waited) if waited > 2 => "Waiting for {name_of(pupil)}."
    :leading(pupil, _) => "Leading {name_of(pupil)}."
    :following(_) if one.pause > 0 => "Studying a pebble."
    :following(leader) if not pairs.is_beside(world, id, leader) =>
      "Searching for {name_of(leader)}."
    :following(leader) => "Following {name_of(leader)}."
    :carrying(passenger, _) => "Carrying {name_of(passenger)}."
    :carried(carrier) => "Being carried by {name_of(carrier)}, and learning nothing."
    :alone => doing_alone(one, has_roof: world.terrain.nest(one.home).has_roof)
  }
}

fn doing_alone(one: Body, has_roof: Bool) -> Text {
  match one.task {
    :resting => if has_roof { "Resting under a roof." } else { "Waiting to be shown the way." }
    :scouting(_) => "Scouting for a new nest."
    :straying(_) => "Lost."
    :returning => "Running back for a nestmate."
    :fetching(nestmate) => "Going up to {name_of(nestmate)}."
    :outbound | :accompanying => "Going to the new nest, with nobody left to fetch."
  }
}
