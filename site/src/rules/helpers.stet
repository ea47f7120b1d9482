// The capable helpers that one ant has lately met, which is all she knows of how the move is going.
import ./units { AntId, Tick, ticks_per_second }

// A meeting counts for this long.
pub const lately = 20 * ticks_per_second

pub data Meeting { helper: AntId, time: Tick }

pub type Helpers { pub readonly meetings: List<Meeting> }
  // Meeting the same helper again doesn't make two of her.
  claim every later in 0..@meetings.size {
    every earlier in 0..later { @meetings[earlier].helper != @meetings[later].helper }
  }

pub fn Helpers.new() -> Helpers {
  claim result.meetings.is_empty()

  Helpers { meetings: [] }
}

// Whether `after` is `before` with this one meeting added. Nobody else has come in, and no meeting
// with anyone else has gone while it still counts.
pub spec fn adds_only(before: Helpers, after: Helpers, helper: AntId, now: Tick) -> Bool {
  after.meetings.has(Meeting { helper, time: now })
    and (every meeting in after.meetings {
      meeting.helper == helper or before.meetings.has(meeting)
    })
    and every meeting in before.meetings {
      meeting.helper == helper or now - meeting.time >= lately or after.meetings.has(meeting)
    }
}

pub fn Helpers.meet(edit self, helper: AntId, now: Tick) {
  claim adds_only(old self, self, helper, now)

  // A meeting brings her no more than one helper nearer to a quorum.
  claim @met_lately(now) <= (old self).met_lately(now) + 1

  @meetings.retain(meeting => meeting.helper != helper and now - meeting.time < lately)
  @meetings.push(Meeting { helper, time: now })
}

pub fn Helpers.met_lately(self, now: Tick) -> Int {
  claim result == @meetings.count(meeting => meeting.time > now - 20 * ticks_per_second)

  @meetings.count(meeting => now - meeting.time < lately)
}

test "a helper counts once, and for twenty seconds after she was last met" {
  var helpers = Helpers()
  helpers.meet(7, 0)
  helpers.meet(8, 0)
  helpers.meet(7, 300)
  expect [300, 599, 600, 899, 900].map(now => helpers.met_lately(Tick(now))) == [2, 2, 1, 1, 0]
}
