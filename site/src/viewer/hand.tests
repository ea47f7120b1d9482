// Drags, and whole touches that are drawn at random, as the page would report them.
import /site/src/sim/places { old_oak, thyme }
import /site/src/sim/world { World, moving_world }
import ./cursor
import ./following
import ./hints
import ./session { pixel_at, session_on }

// One step of a mouse's drag, however short.
pub fn drag_by(edit session: Session, motion: Motion) {
  session.pointer.move_to(end_of(motion))
  drag_along(edit session, leg_of(session, motion, session.pointer.grip))
}

// These places are in the world's units, and the view has to show all of the sand.
pub fn drag_and_hold(edit session: Session, from: Vec2, to: Vec2) {
  (end, moved) = (pixel_at(to), (to - from) * 2)
  drag_by(edit session, Motion { x: F64(end.x), y: F64(end.y), dx: F64(moved.x), dy: F64(moved.y) })
}

pub fn drag(edit session: Session, from: Vec2, to: Vec2) {
  drag_and_hold(edit session, from, to)
  session.pointer.let_go()
}

test "a drag that begins on a pebble moves it, and sweeps nobody" {
  var session = session_on(moving_world(seconds: 5))
  from = session.world.terrain.pebbles.all[3].at + vec2(1, 0)
  drag_and_hold(edit session, from, old_oak)
  drag_and_hold(edit session, old_oak, vec2(21, 30))
  expect (session.world.terrain.pebbles.all[3].at - vec2(20, 30)).length() < 0.01
  expect session.world.bodies.all(one => one.tumble is none)
}

test "a brush that's held still keeps ants off its spot, until it's let go" {
  var session = session_on(moving_world(seconds: 5))
  drag_and_hold(edit session, old_oak, old_oak)
  for _ in 0..300 { session.advance(1.0 / 30.0) }
  expect not session.world.bodies.any(one => one.is_near(old_oak, 4))

  session.pointer.let_go()
  for _ in 0..300 { session.advance(1.0 / 30.0) }
  expect session.world.bodies.count(one => one.is_near(old_oak, 4)) > 10
}

// `now` is in milliseconds, and `points` has the fingers that are down.
data Screen {
  session: Session,
  hand: Hand = Hand(),
  is_touch: Bool = true,
  now: F64 = 0.0,
  points: Map<Int, Vec2> = Map(),
}

// Paused at the start of a move that has since gone on, so that any meddling would begin a try.
fn looking_back() -> Screen {
  var session = session_on(World.new(1))
  expect meddling.gust(edit session)
  session.advance(1)
  session.go_to(0)
  Screen { session }
}

fn Screen.event(self, id: Int) -> PointerEvent {
  point = @points[id]
  PointerEvent { id, x: F64(point.x), y: F64(point.y), touch: @is_touch, time_stamp: @now }
}

fn Screen.press(edit self, id: Int, point: Vec2) {
  @points[id] = point
  @hand.press(edit @session, @event(id))
}

fn Screen.slide(edit self, id: Int, shift: Vec2) {
  @points[id] += shift
  @hand.move(edit @session, @event(id))
}

fn Screen.lift(edit self, id: Int) {
  _ = @hand.lift(edit @session, @event(id))
  _ = @points.swap_remove(id)
}

fn Screen.cancel(edit self, id: Int) {
  @hand.cancel(edit @session, @event(id))
  _ = @points.swap_remove(id)
}

// One frame comes at the end of that time.
fn Screen.wait(edit self, milliseconds: Int) {
  @now += F64(milliseconds)
  @hand.catch_up(edit @session, @now)
  @session.advance(F32(milliseconds) / 1000)
}

test "one finger sweeps the ants, but two move the view" {
  var screen = Screen { session: session_on(moving_world(seconds: 5)) }
  is_alone = each(true, false)
  screen.press(1, pixel_at(vec2(-140, 10)))
  if not is_alone { screen.press(2, pixel_at(vec2(-120, 40))) }
  screen.slide(1, vec2(0, -40))
  screen.lift(1)
  expect screen.session.world.bodies.any(one => one.tumble is not none) == is_alone
  expect (screen.session.camera.zoom == 1) == is_alone
}

test "the hint stays with fingers that are moving the view, though the cursor's keys are pressed" {
  var screen = Screen { session: session_on(World.new(1)) }
  screen.press(1, pixel_at(thyme))
  screen.press(2, pixel_at(thyme) + vec2(0, 30))
  screen.slide(1, vec2(0, 12))
  cursor.start_pushing(edit screen.session, "key", vec2(1, 0), 0.0)
  expect hints.hint_for(screen.session) is :roof

  for id in [1, 2] { screen.lift(id) }
  cursor.start_pushing(edit screen.session, "key", vec2(1, 0), 0.0)
  expect hints.hint_for(screen.session) is not :roof
}

type Start = crowd | pebble | roof | sand

fn Screen.point_on(self, start: Start) -> Vec2 {
  pixel_at(match start {
    :crowd => old_oak
    :pebble => @session.world.terrain.pebbles.all[3].at
    :roof => thyme
    :sand => vec2(-90, 10)
  })
}

type Shift = (i8, i8)
type Shifts = List<Shift> where it.size <= 5

fn pixels(shift: Shift) -> Vec2 { vec2(F32(shift.0), F32(shift.1)) }

// The first finger lands, and makes these slides over this many milliseconds.
fn Screen.stroke(edit self, start: Start, shifts: [Shift], time: Int) {
  @press(1, @point_on(start))
  for shift in shifts {
    @wait(time / shifts.size)
    @slide(1, pixels(shift))
  }

  @wait(time - time / max(shifts.size, 1) * shifts.size)
}

type Fingering = slide(nth: u8, Shift) | lift(nth: u8) | cancel(nth: u8) | add(Start) | wait(u8)
type Fingerings = List<Fingering> where it.size <= 12

// It stops early if the touch ends.
fn Screen.go_on(edit self, fingerings: Fingerings) {
  for k, fingering in fingerings {
    ids = @points.keys()
    if ids.is_empty() { return }
    match fingering {
      :slide(nth, shift) => @slide(ids[nth % ids.size], pixels(shift))
      :lift(nth) => @lift(ids[nth % ids.size])
      :cancel(nth) => @cancel(ids[nth % ids.size])
      :add(start) => @press(10 + k, @point_on(start))
      :wait(time) => @wait(Int(time) * 4)
    }
  }

  for id in @points.keys() { @lift(id) }
}

type Soon = Int where 0 <= it <= 300

test "a touch whose second finger lands within 0.3 s changes no ant, pebble, roof, stop or try" (
  starts: (Start, Start),
  shifts: Shifts,
  gap: Soon,
  fingerings: Fingerings,
) {
  var screen = looking_back()
  before = copy screen.session
  screen.stroke(starts.0, shifts, gap)
  screen.press(2, screen.point_on(starts.1) + vec2(0, 9))
  screen.go_on(fingerings)
  screen.wait(1000)
  expect screen.session.world == before.world and screen.session.history == before.history
  expect screen.session.followed is none and screen.session.pointer.grip is none
}

type Ending = lifted(Soon) | held(longer: u8) | joined(later: u8)

test "a finger that's lifted, or is alone for over 0.3 s, has done all that a mouse would have" (
  start: Start,
  shifts: Shifts,
  ending: Ending,
) {
  var finger = looking_back(), mouse = Screen { ..finger, is_touch: false }
  time = match ending {
    :lifted(soon) => Int(soon)
    :held(longer) => 301 + Int(longer)
    :joined(_) => 300
  }

  // A finger may slide farther than a mouse and still tap, so a stroke begins with 12 pixels.
  var slides = List<Shift>()
  if not shifts.is_empty() { slides.push((12, 0)) }
  slides.extend(shifts)
  finger.stroke(start, slides, time)
  mouse.stroke(start, slides, time)
  match ending {
    :lifted(_) => {
      finger.lift(1)
      mouse.lift(1)
    }
    :held(_) => expect finger.session.pointer.grip == mouse.session.pointer.grip

    // On a busy page, there may have been no frame since the time ran out.
    :joined(later) => {
      finger.now += 1.0 + F64(later)
      finger.press(2, vec2(300, 300))
    }
  }

  expect finger.session.world == mouse.session.world
  expect finger.session.history == mouse.session.history
  expect finger.session.followed == mouse.session.followed
}

test "a stroke that's held back is where the finger made it, though the view has since moved" {
  var finger = looking_back(), mouse = Screen { ..finger, is_touch: false }
  start = each(Start.crowd, Start.pebble)
  finger.stroke(start, [(12, 0), (5, 9)], 100)
  mouse.stroke(start, [(12, 0), (5, 9)], 100)
  expect finger.session.world != mouse.session.world

  finger.session.camera.glide(vec2(90, 40), 6, 1)
  finger.lift(1)
  expect finger.session.world == mouse.session.world
}

test "a stroke that's canceled while it's held back changes nothing" {
  var screen = looking_back()
  before = copy screen.session.world
  screen.stroke(:crowd, [(12, 0)], 100)
  screen.cancel(1)
  screen.wait(1000)
  expect screen.session.world == before and screen.session.pointer.grip is none
}

fn following_an_ant() -> Screen {
  var screen = looking_back()
  screen.session.go_to(1)
  expect following.watch_a_lesson(edit screen.session)
  screen.wait(4000)
  screen
}

// Each has a slide of one finger or the other, and the time until the next.
type Slides = List<(Bool, Shift, u8)> where it.size <= 8

test "two fingers take the view from an ant just when they've moved more than they've pinched" (
  apart: Shift,
  slides: Slides,
  last_slide: Shift,
) {
  var screen = following_an_ant(), is_pan = false
  followed = copy screen.session.followed
  (first, second) = (vec2(364, 220), vec2(364.5, 220) + pixels(apart))
  screen.press(1, first)
  screen.press(2, second)
  for (is_first, shift, time) in slides {
    screen.slide(if is_first { 1 } else { 2 }, pixels(shift))
    (one, other) = (screen.points[1], screen.points[2])
    moved = ((one + other) / 2 - (first + second) / 2).length()
    pinched = ((one - other).length() - (first - second).length()).abs()

    // Rounding could decide a tie either way.
    if (moved - pinched).abs() < 0.001 and moved > 30 { return }
    if moved > 30 and moved > pinched { is_pan = true }
    expect (screen.session.gaze is :free) == is_pan
    screen.wait(time)
  }

  // Fingers seldom leave together, and the last may slip a little.
  screen.lift(1)
  screen.slide(2, pixels(last_slide) / 8)
  screen.lift(2)
  left = copy screen.session.camera
  screen.wait(3000)
  expect screen.session.followed == followed
  expect (screen.session.camera.zoom - left.zoom).abs() < 0.01
  expect if is_pan { screen.session.camera == left } else { screen.session.gaze is :tracking(_) }
}
