// Everything that's simulated. It knows nothing of the page or the GPU.
import shading { Vec2 }
import /site/src/rules/colony { Colony }
import /site/src/rules/units { AntId, Tick, head_count }
import ./accompanying
import ./body { Body, ticks }
import ./dice { Dice }
import ./families { Lineage, Tree }
import ./guiding
import ./meeting
import ./moves { Record }
import ./nests { NestId }
import ./resting
import ./scouting
import ./straying
import ./terrain { Terrain }

// A guide carries once she has lately met `quorum` helpers, and waits for a pupil for `patience`.
pub data Temperament { quorum: Size = 8, patience: Tick = ticks(5) }

// The least patience that the viewer can set. It has to outlast a pupil's study and her catching
// up, which take up to 1.7 seconds, or the slowest could never be taught.
pub const least_patience_seconds = 2

// Each ant has one body.
pub type Bodies = List<Body> where it.size == head_count

// An ant's id is her place both in `bodies` and in the colony. `stumped_for` is how long on end
// some ants have had no roof, with nobody knowing a way.
pub data World {
  dice: Dice,
  terrain: Terrain,
  colony: Colony,
  bodies: Bodies,
  tree: Tree = Tree(),
  record: Record = Record {},
  is_windy: Bool = false,
  temperament: Temperament = Temperament {},
  now: Tick = 0,
  stumped_for: Tick = 0,
}

pub fn World.new(seed: u32, is_tall: Bool = false) -> World {
  var dice = Dice(seed)
  ground = Terrain.new(edit dice, is_tall)
  bodies = List.filled_by(head_count, _ => resting.new_body(edit dice, ground.nest(:old_oak)))
  World { dice, terrain: ground, colony: Colony(), bodies }
}

pub fn World.step(edit self) {
  resting.step(edit @bodies, edit @dice, @terrain)
  @step_busy_ants()
}

// Lets time pass quickly in a test, by leaving the resting ants where they are.
pub fn World.skip_ahead(edit self, time: Tick) {
  for _ in 0..time { @step_busy_ants() }
}

fn World.step_busy_ants(edit self) {
  @now += 1
  @terrain.step()
  if @now % 30 == 0 { moves.review(edit self) }
  if @now % 10 == 0 { scouting.send_scouts(edit self) }

  busy = @busy_ants()
  for id in busy { @bodies[id].was_at = @bodies[id].at }
  for id in busy { @step_ant(id) }

  // Pupils and passengers go last, so that they keep up with where their guides are now.
  for id in busy {
    :leading(partner, _) | :carrying(partner, _) = @colony.ants[id].tie else continue
    if @bodies[partner].tumble is none { accompanying.step(edit self, partner) }
  }

  if @now % 3 == 0 { meeting.introduce(edit self, busy) }

  // An ant forgets the way as she settles, so only the busy ones can know it.
  is_stumped = not busy.any(id => @colony.ants[id].knows_way)
    and @bodies.any(one => one.task is :resting and not @terrain.nest(one.home).has_roof)
  @stumped_for = if is_stumped { @stumped_for + 1 } else { 0 }
}

// Becomes as it was at another time, but keeps the viewer's settings, and uses no move's number
// twice.
pub fn World.restore(edit self, other: World) {
  self = World {
    ..other,
    temperament: @temperament,
    is_windy: @is_windy,
    record: Record { ..other.record, moves_begun: @record.moves_begun },
  }
}

// How long ago the latest move began.
pub fn World.move_time(self) -> Tick { @now - @record.current.began }

// Everyone who isn't resting.
pub fn World.busy_ants(self) -> List<AntId> {
  claim result.is_empty() == every id in 0..head_count { @bodies[id].task is :resting }

  var busy = List<AntId>()
  for id, one in @bodies {
    if one.task is not :resting { busy.push(AntId(id)) }
  }

  busy
}

fn World.step_ant(edit self, id: AntId) {
  if @bodies[id].keep_tumbling(@terrain) { return }
  match @bodies[id].task {
    :scouting(search) => scouting.step(edit self, id, search)
    :straying(since) => straying.step(edit self, id, since)
    :returning => guiding.go_back(edit self, id)
    :fetching(nestmate) => guiding.fetch(edit self, id, nestmate)
    :outbound => guiding.go_out(edit self, id)
    :resting | :accompanying => {}
  }
}

// Returns false, and leaves the roof on, if the ants would have nowhere to go.
pub fn World.lift_roof(edit self, id: NestId) -> Bool {
  if not @terrain.nests.any(nest => nest.has_roof and nest.id != id) { return false }
  if not replace(edit @terrain.nests[Int(id)].has_roof, false) { return true }
  if @bodies.any(one => one.is_resting_in(id)) {
    @record.begin(@now)
    @tree.retire_all_but(@working_families(), @now)
  }

  // The light wakes everyone within a second.
  for edit one in @bodies {
    if one.is_resting_in(id) { one.pause /= 14 }
  }

  true
}

// Returns false if it hasn't moved.
pub fn World.move_pebble(edit self, id: Size, to: Vec2) -> ignorable Bool {
  // No ant who's near it has approached it yet, wherever she has walked. From 15.5 units off, she
  // has to gain a unit on it anyway before it's in her sight, which is 13 and 1.5 for rounding.
  claim if result {
    every one in @bodies {
      if (@terrain.pebbles.all[id].at - one.at).length() < 15.5 {
        not one.footing.has_approached(id)
      }
    }
  }

  if not @terrain.move_pebble(id, to) { return false }
  @note_moved(id)
  true
}

// Returns false if none had been moved.
pub fn World.put_pebbles_back(edit self) -> ignorable Bool {
  moved = @terrain.pebbles.all.filter(pebble => pebble != @terrain.scattered.all[pebble.id])
  @terrain.put_pebbles_back()
  for pebble in moved { @note_moved(pebble.id) }
  not moved.is_empty()
}

fn World.note_moved(edit self, pebble: Size) {
  for edit one in @bodies { one.footing.note_moved(@terrain.pebbles.all[pebble], one.at) }
}

// A pupil or a passenger has no place in the tree, so she's shown with her guide's.
pub fn World.lineage_shown(self, id: AntId) -> Lineage? {
  guide = if @colony.ants[id].tie is :following(other) | :carried(other) { other } else { id }
  @bodies[guide].lineage
}

fn World.working_families(self) -> Set<Int> {
  Set.of(@bodies.filter_map(one => if one.task is :resting { none } else { one.lineage?.family }))
}

pub fn World.replace_roof(edit self, id: NestId) { @terrain.nests[Int(id)].has_roof = true }
