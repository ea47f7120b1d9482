// The family tree, as it's inked on the ground. Each route is a faint thread, and the stretch of it
// where it left the teacher's is a bold branch, which ends in a bud.
import gpu
import graphics { RenderPass }
import shading { Quad, Rgb, Rgba, Vec2, sqrt, srgb, transparent, white }
import /site/src/sim/body { tick_seconds }
import /site/src/sim/families { Branch, Family, Pigment, Tree }
import ./curves { Curve }
import ./paint { Lens, over }

const pigments: List<Rgb> = Pigment.all.map(pigment => srgb(pigment.hex))

pub fn color_of(pigment: Pigment) -> Rgb { pigments[Int(pigment)] }

pub data Bud { at: Vec2, radius: F32, color: Rgba, born: F32, retired: F32 }

// This is kept from frame to frame, until the tree's `revision` or the spotlit family changes.
pub data Ink { revision: Int, spotlit: Int?, strokes: gpu.Buffer<Curve>, buds: gpu.Buffer<Bud> }

pub fn Ink.of(tree: Tree, spotlit: Int?) -> Ink {
  var threads = List<Curve>(), limbs = List<Curve>(), buds = List<Bud>()
  for id, family in tree.families {
    is_dimmed = spotlit is not none and spotlit != id
    color = color_of(family.pigment).with_alpha(if is_dimmed { 0.3 } else { 1 })
    for branch in family.branches {
      limb = limb_of(family, branch, color)
      curves.add_path(
        edit threads,
        branch.route,
        0.12,
        color.rgb().with_alpha(color.a * 0.2),
        retired: limb.retired,
      )
      limbs.push(limb)
      buds.push(Bud {
        at: limb.end,
        radius: limb.end_radius + 0.6,
        color,
        born: limb.born,
        retired: limb.retired,
      })
    }
  }

  Ink {
    revision: tree.revision,
    spotlit,
    strokes: gpu.Buffer.of(threads + limbs),
    buds: gpu.Buffer.of(buds),
  }
}

pub fn Ink.refresh(edit self, tree: Tree, spotlit: Int?) {
  if @revision != tree.revision or @spotlit != spotlit { self = Ink.of(tree, spotlit) }
}

// A limb is thicker the more ants have learned through it.
pub fn limb_of(family: Family, branch: Branch, color: Rgba) -> Curve {
  (start, heading) = if branch.teacher is some(teacher) {
    (family.branches[teacher].bud, family.branches[teacher].heading)
  } else {
    (branch.route[0], (branch.route[1] - branch.route[0]).normalize_or_zero())
  }

  length = (branch.bud - start).length()
  radius = 0.17 + 0.125 * sqrt(F32(branch.heirs))
  Curve {
    start,
    leaving: heading * length,
    end: branch.bud,
    arriving: branch.heading * length,
    start_radius: if branch.teacher is none { radius * 0.3 } else { radius * 1.2 },
    end_radius: radius,
    color: color.rgb().mix(white, 0.05).with_alpha(color.a),
    born: F32(branch.born) * tick_seconds,
    retired: family.retired.map(tick => F32(tick) * tick_seconds) else curves.not_yet,
  }
}

pub fn Ink.draw(self, edit pass: RenderPass, lens: Lens) {
  curves.draw(edit pass, @strokes, lens)
  pass.draw_quads(
    @buds,
    :premultiplied,
    bud => Quad.square(bud.at, bud.radius * lens.line_weight + lens.pixel),
    (pixel, bud) => bud.color_at(pixel.position_2d(), lens),
  )
}

// A bud opens as its limb reaches it.
fn Bud.color_at(self, at: Vec2, lens: Lens) -> Rgba {
  opened = sqrt(curves.growth(@born + 1.3, lens))
  outside = (at - @at).length() - @radius * lens.line_weight * opened
  heart = lens.coverage(outside + 0.38 * lens.line_weight)
  alpha = @color.a * opened * curves.strength(@retired, lens)
  over(transparent, @color.rgb().mix(white, heart * 0.7), alpha * lens.coverage(outside))
}
