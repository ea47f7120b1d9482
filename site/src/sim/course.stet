// The straight line from one nest to another, by which a place on a route is measured.
import shading { Vec2, smoothstep }
import ./nests { Nest }

pub data Course { start: Vec2, end: Vec2 }

pub fn Course.between(from: Nest, to: Nest) -> Course {
  Course { start: from.rim_toward(to.center), end: to.rim_toward(from.center) }
}

// This is 0 level with the start, and 1 level with the end.
pub fn Course.progress(self, at: Vec2) -> F32 {
  (at - @start).dot(@end - @start) / (@end - @start).length_squared()
}

// The first place where a path has made this much progress, and its heading there.
pub fn Course.crossing(self, path: [Vec2], progress: F32) -> (Vec2, Vec2) {
  require path.size >= 2

  next = max(path.find_where(at => @progress(at) >= progress) else path.size - 1, 1)
  (before, after) = (path[next - 1], path[next])
  share = (progress - @progress(before)) / max(@progress(after) - @progress(before), 0.001)
  (before.mix(after, share.clamp(0, 1)), (after - before).normalize_or_zero())
}

// No two lessons take quite the same line. This one leaves the leader's own route at the progress
// `fork`, and is `side` units to the right of it by `bud`. That's what makes the routes branch.
pub data Detour { fork: F32 = 0, bud: F32 = 1, side: F32 = 0 }

pub fn Detour.shift(self, course: Course, at: Vec2) -> Vec2 {
  progress = course.progress(at)
  share = smoothstep(@fork, @bud, progress) * smoothstep(1.15, 0.75, progress)
  (course.end - course.start).normalize_or_zero().perpendicular() * (@side * share)
}
