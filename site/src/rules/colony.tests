import ./landmark { Spot }

const guide = 0
const nestmate = 1
const bystander = 2

fn landmark_at(x: i16) -> Landmark {
  Landmark.sighted(Size(x), Spot { x, y: 3 }, Spot { x, y: 0 }) else panic("it's in sight")
}

pub fn make_guide(edit colony: Colony, id: AntId) {
  colony.notice(id, landmark_at(10))
  colony.notice(id, landmark_at(30))
  colony.find_way(id)
}

fn colony_with_pair(quorum: Size) -> Colony {
  var colony = Colony()
  make_guide(edit colony, guide)
  expect colony.recruit(guide, nestmate, quorum, 0)
  colony
}

test "a pupil learns the landmarks that she noticed, and not her leader's" {
  var colony = colony_with_pair(quorum: 1)
  colony.notice(nestmate, landmark_at(20))
  colony.notice(nestmate, landmark_at(40))
  colony.finish_lesson(guide)
  expect colony.ants[nestmate].landmarks.map(seen => seen.pebble) == [20, 40]
  expect colony.recruit(nestmate, bystander, 1, 0)
}

test "a passenger learns nothing, and can't guide anyone" {
  var colony = colony_with_pair(quorum: 0)
  colony.notice(nestmate, landmark_at(20))
  colony.notice(nestmate, landmark_at(40))
  colony.put_down(guide)
  colony.find_way(nestmate)
  expect not colony.recruit(nestmate, bystander, 1, 0)
}

test "a guide carries once she has met enough ants who know the way" (helper_count: u8) {
  var colony = Colony()
  make_guide(edit colony, guide)
  colony.meet(guide, bystander, 0)
  colony.meet(guide, guide, 0)
  for helper in 10..10 + Int(helper_count % 6) {
    make_guide(edit colony, helper)
    colony.meet(guide, helper, 0)
  }

  expect colony.recruit(guide, nestmate, 3, 5)
  expect (colony.ants[guide].tie is :carrying(_, _)) == (helper_count % 6 >= 3)
}

test "a touch renews a leader's patience" {
  var colony = colony_with_pair(quorum: 1), paces = List<Pace?>()
  for is_touched in [false, false, true, false, false, false, true] {
    paces.push(colony.keep_pace(guide, is_touched, 2))
  }

  expect paces == [:wait, :wait, :walk, :wait, :wait, :give_up, none]
}

test "an ant who has a partner can't take another, or be taken" {
  var colony = colony_with_pair(quorum: 1)
  make_guide(edit colony, 3)
  expect not colony.recruit(guide, bystander, 1, 0)
  expect not colony.recruit(3, nestmate, 1, 0)
}

test "a guide who has missed two pebbles in a row can recruit again only by learning afresh" {
  quorum: Size = each(0, 1)
  var colony = colony_with_pair(quorum)
  colony.notice(guide, landmark_at(50))
  colony.look_again(guide, 0, none)
  colony.look_again(guide, 0, none)
  colony.look_again(guide, 0, landmark_at(50))
  expect colony.ants[guide].tie.partner() == nestmate

  if quorum == 0 { colony.put_down(guide) } else { colony.finish_lesson(guide) }
  expect not colony.recruit(guide, bystander, quorum, 0)

  make_guide(edit colony, guide)
  colony.look_again(guide, 0, none)
  expect colony.recruit(guide, bystander, quorum, 0)
}

test "a pupil who's picked up loses her landmarks, and learns only those after she's set down" {
  var colony = colony_with_pair(quorum: 1)
  colony.notice(nestmate, landmark_at(20))
  colony.switch_pair(guide)
  var carrying = copy colony_with_pair(quorum: 0).ants
  carrying[guide].tie = :carrying(nestmate, :switch)
  expect colony.ants == carrying

  colony.notice(nestmate, landmark_at(40))
  colony.switch_pair(guide)
  expect colony == colony_with_pair(quorum: 1)

  colony.notice(nestmate, landmark_at(60))
  colony.notice(nestmate, landmark_at(80))
  colony.finish_lesson(guide)
  expect colony.ants[nestmate].landmarks.map(seen => seen.pebble) == [60, 80]
}

test "a guide who has missed two pebbles in a row can be switched, but that doesn't save her" {
  var colony = colony_with_pair(quorum: 0)
  for _ in 0..2 { colony.look_again(guide, 0, none) }
  colony.switch_pair(guide)
  expect colony.ants[guide].tie == :leading(nestmate, 0)
  colony.finish_lesson(guide)
  expect not colony.ants[guide].knows_way
}
