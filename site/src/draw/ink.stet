// The family tree, as it's inked on the ground. Each route is a faint thread, and the stretch of it
// where it left the teacher's is a bold branch, which ends in a bud.
import gpu
import graphics { RenderPass }
import shading { Quad, Rgb, Rgba, Vec2, sqrt, srgb, transparent, white }
import /site/src/sim/body { tick_seconds }
import /site/src/sim/families { Branch, Family, Pigment, Tree }
import ./curves { Curve }
import ./paint { Lens, over }

const pigments: List<Rgb> = Pigment.all.map(pigment => srgb(pigment.hex))

pub fn color_of(pigment: Pigment) -> Rgb { pigments[Int(pigment)] }

pub data Bud { at: Vec2, radius: F32, color: Rgb, born: F32, retired: F32 }

// This is kept from frame to frame, until the tree's `revision` changes.
pub data Ink { revision: Int, strokes: gpu.Buffer<Curve>, buds: gpu.Buffer<Bud> }

pub fn Ink.of(tree: Tree) -> Ink {
  var threads = List<Curve>(), limbs = List<Curve>(), buds = List<Bud>()
  for _, family in tree.families {
    color = color_of(family.pigment)
    for branch in family.branches {
      limb = limb_of(family, branch, color)
      curves.add_path(
        edit threads,
        branch.route,
        0.12,
        color.with_alpha(0.2),
        retired: limb.retired,
      )
      limbs.push(limb)
      buds.push(Bud {
        at: branch.bud,
        radius: limb.end_radius + 0.6,
        color,
        born: limb.born,
        retired: limb.retired,
      })
    }
  }

  Ink {
    revision: tree.revision,
    strokes: gpu.Buffer.of(threads + limbs),
    buds: gpu.Buffer.of(buds),
  }
}

// A limb is thicker the more ants have learned through it.
pub fn limb_of(family: Family, branch: Branch, color: Rgb) -> Curve {
  (start, heading) = if branch.teacher is some(teacher) {
    (family.branches[teacher].bud, family.branches[teacher].heading)
  } else {
    (branch.route[0], (branch.route[1] - branch.route[0]).normalize_or_zero())
  }

  length = (branch.bud - start).length()
  radius = 0.19 + 0.135 * sqrt(F32(branch.heirs))
  Curve {
    start,
    leaving: heading * length,
    end: branch.bud,
    arriving: branch.heading * length,
    start_radius: if branch.teacher is none { radius * 0.3 } else { radius * 1.2 },
    end_radius: radius,
    color: color.mix(white, 0.06).opaque(),
    born: F32(branch.born) * tick_seconds,
    retired: family.retired.map(tick => F32(tick) * tick_seconds) else curves.not_yet,
  }
}

pub fn Ink.draw(self, edit pass: RenderPass, lens: Lens) {
  curves.draw(edit pass, @strokes, lens)
  pass.draw_quads(
    @buds,
    :premultiplied,
    bud => Quad.square(bud.at, bud.radius + lens.pixel),
    (pixel, bud) => bud.color_at(pixel.position_2d(), lens),
  )
}

// A bud opens as its limb reaches it.
fn Bud.color_at(self, at: Vec2, lens: Lens) -> Rgba {
  opened = curves.growth(@born + 1.3, lens)
  outside = (at - @at).length() - @radius * sqrt(opened)
  over(
    transparent,
    @color.mix(white, lens.coverage(outside + 0.38) * 0.7),
    lens.coverage(outside) * sqrt(opened) * curves.strength(@retired, lens),
  )
}
