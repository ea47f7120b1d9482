// The capable helpers that one ant has lately met, which is all she knows of how the move is going.
import ./units { AntId, Tick, ticks_per_second }

// A meeting counts for this long.
pub const lately = 20 * ticks_per_second

pub data Meeting { helper: AntId, time: Tick }

pub type Helpers { pub readonly meetings: List<Meeting> }
  // Meeting the same helper again doesn't make two of her.
  claim every later in 0..@meetings.size {
    every earlier in 0..later { @meetings[earlier].helper != @meetings[later].helper }
  }

pub fn Helpers.new() -> Helpers {
  claim result.meetings.is_empty()

  Helpers { meetings: [] }
}

pub fn Helpers.meet(edit self, helper: AntId, now: Tick) {
  claim @meetings.has(Meeting { helper, time: now })
  claim every meeting in @meetings { meeting.helper == helper or (old @meetings).has(meeting) }
  claim every meeting in old @meetings {
    meeting.helper == helper or now - meeting.time >= lately or @meetings.has(meeting)
  }

  @meetings.retain(meeting => meeting.helper != helper and now - meeting.time < lately)
  @meetings.push(Meeting { helper, time: now })
}

pub fn Helpers.met_lately(self, now: Tick) -> Int {
  claim result == @meetings.count(meeting => meeting.time > now - lately)

  @meetings.count(meeting => now - meeting.time < lately)
}

test "a helper counts once, and for twenty seconds after she was last met" {
  var helpers = Helpers()
  helpers.meet(7, 0)
  helpers.meet(8, 0)
  helpers.meet(7, 300)
  expect [300, 599, 600, 899, 900].map(now => helpers.met_lately(Tick(now))) == [2, 2, 1, 1, 0]
}
