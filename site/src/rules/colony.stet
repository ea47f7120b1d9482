// Who is with whom, and who knows what. Other modules can only change a Colony through these
// methods, so the rules here hold however the ants move and whatever the viewer does.
import ./ant { Ant, fewest_landmarks, is_fit_for_her_part, is_tied_back }
import ./helpers { adds_only }
import ./landmark { Landmark }
import ./units { AntId, Tick, head_count }

pub type Colony { pub readonly ants: List<Ant> }
  // The head count never changes.
  claim @ants.size == head_count
  // Every ant has at most one partner, whose only partner she is.
  claim every id in 0..head_count { is_tied_back(@ants, id) }
  claim every id in 0..head_count { is_fit_for_her_part(@ants[id]) }
  // A guide who has missed two pebbles in a row is never free to take another partner.
  claim every id in 0..head_count { @ants[id].misses < 2 or @ants[id].tie is not :alone }
  // Misses are forgotten with the way, so one who learns it afresh starts with none.
  claim every id in 0..head_count { @ants[id].knows_way or @ants[id].misses == 0 }
  // Nobody counts herself as one of her own helpers.
  claim every id in 0..head_count {
    every meeting in @ants[id].helpers.meetings { meeting.helper != id }
  }
  // Only `meet` gives an ant a helper. Any other change leaves her meetings alone, or wipes them.
  claim every method except [meet] { gains_no_helper(old self, self) }
  // Nor does any change but these two give her a landmark.
  claim every method except [notice, look_again] { gains_no_landmark(old self, self) }
  // The way is learned only by finding it or by being led.
  claim every method except [find_way, finish_lesson] { gains_no_guide(old self, self) }
  // A carry counts as its guide's choice only if it began as she took her nestmate.
  claim every method except [recruit] { gains_no_chosen_carry(old self, self) }
  // Nothing else ends a lesson, or uses up any of a leader's patience.
  claim every method except [keep_pace, finish_lesson, switch_pair] {
    keeps_every_lesson(old self, self)
  }

spec fn gains_no_landmark(before: Colony, after: Colony) -> Bool {
  every id in 0..head_count {
    after.ants[id].landmarks.is_empty() or after.ants[id].landmarks == before.ants[id].landmarks
  }
}

spec fn gains_no_helper(before: Colony, after: Colony) -> Bool {
  every id in 0..head_count {
    after.ants[id].helpers.meetings.is_empty()
      or identical(after.ants[id].helpers, before.ants[id].helpers)
  }
}

spec fn gains_no_guide(before: Colony, after: Colony) -> Bool {
  every id in 0..head_count { before.ants[id].knows_way or not after.ants[id].knows_way }
}

spec fn gains_no_chosen_carry(before: Colony, after: Colony) -> Bool {
  every id in 0..head_count {
    after.ants[id].tie is not :carrying(_, :choice) or after.ants[id].tie == before.ants[id].tie
  }
}

spec fn keeps_every_lesson(before: Colony, after: Colony) -> Bool {
  every id in 0..head_count {
    before.ants[id].tie is not :leading(_, _) or after.ants[id].tie == before.ants[id].tie
  }
}

pub fn Colony.new() -> Colony {
  claim every one in result.ants {
    one.tie is :alone and one.landmarks.is_empty() and not one.knows_way
  }

  Colony { ants: List.filled(head_count, Ant {}) }
}

// No two ants have the same partner, and nobody is her own.
pub proof fn nobody_is_shared(colony: Colony, first: AntId, second: AntId) {
  spec partner = colony.ants[first].tie.partner()
  claim partner != some(first)
  claim partner is none or first == second or partner != colony.ants[second].tie.partner()
}

spec fn others_are_unchanged(before: Colony, after: Colony, first: Int, second: Int) -> Bool {
  every id in 0..head_count {
    id == first or id == second or identical(after.ants[id], before.ants[id])
  }
}

// A guide whose pair has ended is as she was, unless she has missed two pebbles in a row. Then she
// has forgotten everything.
spec fn once_parted(guide: Ant) -> Ant {
  if guide.misses >= 2 { Ant {} } else { Ant { ..guide, tie: :alone } }
}

// ## Learning

// Adds a landmark that an ant is passing, unless she's being carried past it.
pub fn Colony.notice(edit self, id: AntId, seen: Landmark) {
  spec before = old @ants[id]
  claim @ants[id].landmarks
    == if before.tie is :carried(_) { before.landmarks } else { before.landmarks + [seen] }
  claim identical(@ants[id], Ant { ..before, landmarks: @ants[id].landmarks })
  claim others_are_unchanged(old self, self, id, id)

  if @ants[id].tie is not :carried(_) { @ants[id].landmarks.push(seen) }
}

// An ant who has got to a new nest by herself knows the way, if she has enough landmarks.
pub fn Colony.find_way(edit self, id: AntId) {
  spec before = old @ants[id]
  spec has_found = before.tie is :alone and before.landmarks.size >= fewest_landmarks
  claim identical(@ants[id], Ant { ..before, knows_way: before.knows_way or has_found })
  claim others_are_unchanged(old self, self, id, id)

  if @ants[id].tie is :alone and @ants[id].landmarks.size >= fewest_landmarks {
    @ants[id].knows_way = true
  }
}

// An ant passes another, and counts her as a helper only if she knows the way.
pub fn Colony.meet(edit self, id: AntId, other: AntId, now: Tick) {
  spec is_helper = id != other and old @ants[other].knows_way
  claim if is_helper {
    adds_only(old @ants[id].helpers, @ants[id].helpers, other, now)
  } else {
    identical(self, old self)
  }

  claim identical(@ants[id], Ant { ..old @ants[id], helpers: @ants[id].helpers })
  claim others_are_unchanged(old self, self, id, id)

  if id != other and @ants[other].knows_way { @ants[id].helpers.meet(other, now) }
}

// ## Pairing and parting

// A guide takes a nestmate along. She carries her if she has lately met at least `quorum` helpers,
// and otherwise leads her. Returns false if either has a partner, or if they aren't one who knows
// the way and one who doesn't.
pub fn Colony.recruit(edit self, guide: AntId, nestmate: AntId, quorum: Size, now: Tick) -> Bool {
  spec asker = old @ants[guide]
  spec asked = old @ants[nestmate]
  spec has_quorum = asker.helpers.met_lately(now) >= quorum
  claim result
    == (asker.tie is :alone and asked.tie is :alone and asker.knows_way and not asked.knows_way)
  claim if not result { identical(self, old self) }
  claim if result {
    identical(@ants[guide], Ant {
      ..asker,
      tie: if has_quorum { :carrying(nestmate, :choice) } else { :leading(nestmate, 0) },
    })
  }

  // Nothing is copied from the guide's memory.
  claim if result { @ants[nestmate].landmarks.is_empty() }
  claim others_are_unchanged(old self, self, guide, nestmate)

  if @ants[guide].tie is not :alone or @ants[nestmate].tie is not :alone { return false }
  if not @ants[guide].knows_way or @ants[nestmate].knows_way { return false }

  if @ants[guide].helpers.met_lately(now) >= quorum {
    @ants[guide].tie = :carrying(nestmate, :choice)
    @ants[nestmate] = Ant { tie: :carried(guide) }
  } else {
    @ants[guide].tie = :leading(nestmate, 0)
    @ants[nestmate] = Ant { tie: :following(guide) }
  }

  true
}

pub type Pace = walk | wait | give_up

// Decides what a leader does for one tick. She walks only while her pupil touches her, and gives up
// only once she has waited for `patience` ticks in a row. Returns none if she isn't leading.
pub fn Colony.keep_pace(edit self, leader: AntId, is_touched: Bool, patience: Tick) -> Pace? {
  spec before = old @ants[leader]
  claim match before.tie {
    :leading(pupil, waited) => {
      (pace, after) = if is_touched {
        (Pace.walk, Ant { ..before, tie: :leading(pupil, 0) })
      } else if waited < patience {
        (Pace.wait, Ant { ..before, tie: :leading(pupil, waited + 1) })
      } else {
        (Pace.give_up, once_parted(before))
      }

      result == pace
        and identical(@ants[leader], after)
        and identical(@ants[pupil], Ant { ..old @ants[pupil], tie: @ants[pupil].tie })
        and others_are_unchanged(old self, self, leader, pupil)
    }
    else => result is none and identical(self, old self)
  }

  :leading(pupil, waited) = @ants[leader].tie else return none
  if is_touched {
    @ants[leader].tie = :leading(pupil, 0)
    return :walk
  }

  if waited < patience {
    @ants[leader].tie = :leading(pupil, waited + 1)
    return :wait
  }

  @ants[leader].go_alone()
  @ants[pupil].tie = :alone
  :give_up
}

// Ends a lesson at the new nest. The pupil then knows the way, if she noticed enough landmarks. A
// leader who is waiting can't end one, so this is no way around her patience.
pub fn Colony.finish_lesson(edit self, leader: AntId) {
  claim match old @ants[leader].tie {
    :leading(pupil, 0) => {
      knows_way = (old @ants[pupil]).landmarks.size >= fewest_landmarks
      identical(@ants[leader], once_parted(old @ants[leader]))
        and identical(@ants[pupil], Ant { ..old @ants[pupil], tie: :alone, knows_way })
        and others_are_unchanged(old self, self, leader, pupil)
    }
    else => identical(self, old self)
  }

  :leading(pupil, 0) = @ants[leader].tie else return
  @ants[leader].go_alone()
  @ants[pupil].tie = :alone
  @ants[pupil].knows_way = @ants[pupil].landmarks.size >= fewest_landmarks
}

// Wherever a passenger is put down, she has learned nothing, and so can't guide anyone.
pub fn Colony.put_down(edit self, carrier: AntId) {
  claim match old @ants[carrier].tie {
    :carrying(passenger, _) => identical(@ants[carrier], once_parted(old @ants[carrier]))
      and @ants[passenger].tie is :alone
      and @ants[passenger].landmarks.is_empty()
      and not @ants[passenger].knows_way
      and others_are_unchanged(old self, self, carrier, passenger)
    else => identical(self, old self)
  }

  :carrying(passenger, _) = @ants[carrier].tie else return
  @ants[carrier].go_alone()
  @ants[passenger].tie = :alone
}

// A leader picks her pupil up, or a carrier sets her passenger down to lead her. Either way the
// nestmate starts with no landmarks, and her guide remembers all that she did.
pub fn Colony.switch_pair(edit self, guide: AntId) {
  spec before = old @ants[guide]
  claim match before.tie {
    :leading(pupil, _) => identical(@ants[guide], Ant { ..before, tie: :carrying(pupil, :switch) })
      and @ants[pupil].landmarks.is_empty()
      and others_are_unchanged(old self, self, guide, pupil)
    :carrying(passenger, _) => identical(@ants[guide], Ant {
      ..before,
      tie: :leading(passenger, 0),
    })
      and @ants[passenger].landmarks.is_empty()
      and others_are_unchanged(old self, self, guide, passenger)
    else => identical(self, old self)
  }

  match @ants[guide].tie {
    :leading(pupil, _) => {
      @ants[guide].tie = :carrying(pupil, :switch)
      @ants[pupil] = Ant { tie: :carried(guide) }
    }
    :carrying(passenger, _) => {
      @ants[guide].tie = :leading(passenger, 0)
      @ants[passenger].tie = :following(guide)
    }
    else => {}
  }
}

// ## Forgetting

// An ant forgets the way once she has settled, or is lost. One who has a partner can't.
pub fn Colony.forget_way(edit self, id: AntId) {
  claim identical(@ants[id], if old @ants[id].tie is :alone { Ant {} } else { old @ants[id] })
  claim others_are_unchanged(old self, self, id, id)

  if @ants[id].tie is :alone { @ants[id] = Ant {} }
}

// A guide has come back to one of her landmarks. She remembers it as she now sees it, or crosses it
// off if it's gone. A passenger has none, so this can't teach her any. If she's alone, her second
// miss in a row makes her forget the way.
pub fn Colony.look_again(edit self, id: AntId, index: Size, seen: Landmark?) {
  require @ants[id].knows_way and index < @ants[id].landmarks.size
  spec before = old @ants[id]
  spec misses = if before.misses >= 2 {
    before.misses
  } else if seen is none {
    before.misses + 1
  } else {
    0
  }

  spec is_lost = misses >= 2 and before.tie is :alone
  claim is_lost
    or @ants[id].landmarks
      == before.landmarks[..index]
        + (if seen is some(landmark) { [landmark] } else { [] })
        + before.landmarks[index + 1..]
  claim identical(
    @ants[id],
    if is_lost { Ant {} } else { Ant { ..before, landmarks: @ants[id].landmarks, misses } },
  )

  // A missing pebble never parts a pair, or uses up any of a leader's patience.
  claim @ants[id].tie == before.tie
  claim others_are_unchanged(old self, self, id, id)

  if seen is some(landmark) {
    @ants[id].landmarks[index] = landmark
  } else {
    _ = @ants[id].landmarks.remove(index)
  }

  if not @ants[id].has_missed_two() {
    @ants[id].misses = if seen is none { @ants[id].misses + 1 } else { 0 }
  }

  if @ants[id].tie is :alone { @ants[id].go_alone() }
}
