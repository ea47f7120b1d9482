// One ant as the rules see her: whom she's with, and what she knows.
import ./helpers { Helpers }
import ./landmark { Landmark }
import ./units { AntId, Tick }

// A way isn't learned until it has this many landmarks.
pub const fewest_landmarks = 2

// A carry begins by its guide's own choice, or by the viewer's switch.
pub type Cause = choice | switch

// `waited` is how long it's been since the pupil last touched her leader.
pub type Tie =
  | alone
  | leading(pupil: AntId, waited: Tick)
  | following(leader: AntId)
  | carrying(passenger: AntId, cause: Cause)
  | carried(carrier: AntId)

pub fn Tie.partner(self) -> AntId? {
  claim (result is none) == (self is :alone)

  match self {
    :alone => none
    :leading(other, _) | :following(other) | :carrying(other, _) | :carried(other) => other
  }
}

// `landmarks` run from the old nest toward the new one. `misses` is how many of them she has found
// gone in a row. Once it gets to two it stays there, until she forgets the way.
pub data Ant {
  tie: Tie = :alone,
  landmarks: List<Landmark> = [],
  knows_way: Bool = false,
  misses: Size = 0,
  helpers: Helpers = Helpers(),
}

pub fn Ant.has_missed_two(self) -> Bool { @misses >= 2 }

// Only a partner keeps a guide going once she has missed two pebbles in a row.
pub fn Ant.go_alone(edit self) {
  if @has_missed_two() { self = Ant {} } else { @tie = :alone }
}

// Only an ant who knows the way leads or carries, and only one who doesn't is led or carried. A
// passenger has no landmarks at all.
pub spec fn is_fit_for_her_part(ant: Ant) -> Bool {
  match ant.tie {
    :alone => true
    :leading(_, _) | :carrying(_, _) => ant.knows_way
    :following(_) => not ant.knows_way
    :carried(_) => not ant.knows_way and ant.landmarks.is_empty()
  }
}

// Whether this ant's partner, if she has one, has the other half of the same tie.
pub spec fn is_tied_back(ants: [Ant], id: Int) -> Bool {
  match ants[id].tie {
    :alone => true
    :leading(pupil, _) => ants[pupil].tie is :following(back) and back == id
    :following(leader) => ants[leader].tie is :leading(back, _) and back == id
    :carrying(passenger, _) => ants[passenger].tie is :carried(back) and back == id
    :carried(carrier) => ants[carrier].tie is :carrying(back, _) and back == id
  }
}
