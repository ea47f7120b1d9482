// An ant is followed in windows of all shapes, and looked for at every frame.
import /site/src/rules/units { AntId }
import /site/src/sim/world { hurried_world }
import ./following
import ./gaze
import ./meddling
import ./picking { Subject }
import ./session { Session, Speed }

// The sand's size in each window, the width of the card's right edge, how far down its bottom edge
// may reach, and the height of the hint's strip.
table Layout        | window: Vec2     | card_right: F32 | lowest_card: F32 | footer: F32 {
  phone             | vec2(390, 513)   | 384             | 407              | 41
  short_phone       | vec2(390, 417)   | 384             | 311              | 41
  least_upright     | vec2(320, 186)   | 314             | 80               | 56
  on_its_side       | vec2(740, 193)   | 277             | 180              | 40
  least_on_its_side | vec2(480, 116)   | 246             | 110              | 41
  wide              | vec2(1100, 535)  | 277             | 522              | 40
  huge              | vec2(3840, 2000) | 277             | 400              | 40
}

// `hidden_for` is how long on end she has been out of sight.
data Watcher { session: Session, layout: Layout, card_bottom: F32 = 60, hidden_for: F32 = 0 }

fn watcher(layout: Layout, is_tall: Bool, nth: Int) -> Watcher {
  world = hurried_world(seconds: 45, is_tall: is_tall)
  busy = world.busy_ants()
  session = Session {
    ..Session(world, layout.window),
    followed: Subject { ant: busy[nth % busy.size] },
    gaze: :tracking(1),
  }

  Watcher { session, layout }
}

fn Watcher.ant(self) -> AntId { @session.followed?.ant else panic("she's followed") }

// Where she's drawn, going by the rectangle that the GPU is given.
fn Watcher.point(self) -> Vec2 {
  shown = @session.camera.rectangle()
  (@session.world.bodies[@ant()].place(@session.between) - shown.top_left).over(shown.size)
    .times(@layout.window)
}

fn Watcher.is_in_sight(self) -> Bool {
  (point, window) = (@point(), @layout.window)
  2 < point.x < window.x - 2
    and 2 < point.y < window.y - @layout.footer - 2
    and (point.x > @layout.card_right + 2 or point.y > @card_bottom + 2)
}

fn Watcher.watch(edit self, frames: Int, frame_rate: Int) {
  seconds = 1 / F32(frame_rate)
  for _ in 0..frames {
    @session.advance(seconds)
    @session.camera.cover = Cover {
      card_end: vec2(@layout.card_right, @card_bottom),
      footer: @layout.footer,
    }

    @hidden_for = if @is_in_sight() { 0 } else { @hidden_for + seconds }
    expect @hidden_for < 1
  }
}

type Change =
  | set_speed(Speed)
  | pause
  | zoom(x: u8, y: u8, tenths: u8)
  | resize_card(share: u8)
  | jump_to_edge(x: i8, y: i8)

type Changes = List<Change> where it.size <= 5

fn Watcher.change(edit self, change: Change) {
  match change {
    :set_speed(speed) => (@session.speed, @session.is_paused) = (speed, false)
    :pause => @session.is_paused = true
    :zoom(x, y, tenths) => gaze.move_view(edit @session, Motion {
      x: F64(@layout.window.x) * F64(x) / 255.0,
      y: F64(@layout.window.y) * F64(y) / 255.0,
      scale: F64(tenths) / 10.0 + 0.01,
    })
    :resize_card(share) => @card_bottom = max(@layout.lowest_card * F32(255 - share) / 255, 60)

    // Choosing a stop can put her anywhere. Most of these places are on the sand's edge.
    :jump_to_edge(x, y) => {
      at = @session.world.terrain.keep_inside(vec2(F32(x), F32(y)) * 9)
      edit one = @session.world.bodies[@ant()]
      (one.at, one.was_at) = (at, at)
    }
  }
}

test "at any speed and zoom, an ant who's followed is never out of sight for a second" (
  layout: Layout,
  is_tall: Bool,
  nth: u8,
  is_smooth: Bool,
  changes: Changes,
) {
  set_time_limit(120s)
  var seen = watcher(layout, is_tall, nth)
  frame_rate = if is_smooth { 60 } else { 10 }
  for change in changes {
    seen.change(change)
    seen.watch(frames: frame_rate * 2, frame_rate)
  }
}

test "she's in sight in each corner of the sand, under the tallest card, zoomed right in or out" {
  var seen = watcher(each(Layout.all), is_tall: each(false, true), nth: 0)
  for change in [Change.pause, :resize_card(0), :zoom(0, 0, each(0, 255))] { seen.change(change) }
  for corner in [
    Change.jump_to_edge(-99, -99), :jump_to_edge(99, 99), :jump_to_edge(99, -99),
    :jump_to_edge(-99, 99),
  ] {
    seen.change(corner)
    seen.watch(frames: 90, frame_rate: 60)
  }
}

test "on a phone, Pimetette stays in sight for a minute, as her card grows" {
  set_time_limit(120s)
  layout = each(Layout.phone, Layout.short_phone, Layout.on_its_side)
  var seen = Watcher { session: Session.opening(vec2(390, 760)), layout }
  seen.session.camera.window = layout.window
  expect following.watch_a_lesson(edit seen.session)
    and following.card(seen.session)?.name == "Pimetette"
  for _ in 0..60 {
    seen.card_bottom =
      min(if following.card(seen.session)?.kin is none { 147 } else { 250 }, layout.lowest_card)
    seen.watch(frames: 60, frame_rate: 60)
  }
}

// She's paused in the top left corner, and the view has gone past its edges to show her.
fn past_the_edge(layout: Layout) -> Watcher {
  var seen = watcher(layout, is_tall: false, nth: 0)
  for change in [Change.pause, :resize_card(0), :jump_to_edge(-99, -99)] { seen.change(change) }
  seen.watch(frames: 180, frame_rate: 60)
  expect seen.session.camera.center.length() > 10
  seen
}

test "a view that's past an edge stays where it's panned to, and can't be panned farther out" {
  var seen = past_the_edge(each(Layout.phone, Layout.wide))
  before = seen.point()
  gaze.move_view(edit seen.session, Motion { x: 0.0, y: 0.0, dx: 50.0, dy: 50.0 })
  expect (seen.point() - before).length() < 0.01

  gaze.move_view(edit seen.session, Motion { x: 0.0, y: 0.0, dx: -5.0, dy: -5.0 })
  seen.session.advance(3)
  expect 4.99 < (seen.point() - before).length() < 7.1
}

test "all of the sand shows again once she's let go, or the view is zoomed right out" {
  var seen = past_the_edge(each(Layout.phone, Layout.wide))
  match each(0, 1, 2) {
    0 => following.stop(edit seen.session)
    1 => _ = meddling.tap(edit seen.session, seen.point() + vec2(25, 5))
    else => for motion in [Motion { x: 0.0, y: 0.0 }, Motion { x: 0.0, y: 0.0, scale: 0.0 }] {
      gaze.move_view(edit seen.session, motion)
    }
  }

  seen.session.advance(3)
  expect seen.session.camera.center.length() < 0.01
}

test "the view gives way only as far as it has to" {
  var seen = watcher(:wide, is_tall: false, nth: 0)
  for change in [Change.pause, :resize_card(128), :jump_to_edge(-99, 5)] { seen.change(change) }
  seen.watch(frames: 180, frame_rate: 60)
  expect seen.session.camera.center == Vec2.zero()

  for change in [Change.jump_to_edge(0, 0), :zoom(0, 0, 60)] { seen.change(change) }
  seen.watch(frames: 300, frame_rate: 60)
  expect (seen.point() - seen.layout.window / 2).length() < 0.1
}
