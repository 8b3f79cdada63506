// Horn, painted in its tint. These are views because a `fill` can't take a style from a function.
import ../shapes/dome { Terrace }
import ../shapes/tints { Tint }

// One plate's rings, from the newest to the oldest. Each outline is painted over the next year's,
// which leaves just that year's band showing. A finger points at none, since it may have come down
// to drag. A view for each ring would be slower, with thousands of them on a shell.
pub view Rings(
  terraces: List<Terrace>,
  tints: List<Tint>,
  lean: List<Bool>,
  lit: Int?,
  on.point: Int,
  on.press: Int,
) {
  for terrace in terraces key terrace.ring {
    tint = tints[terrace.ring]
    <path
      class="ring"
      class.lean={lean[terrace.ring]}
      class.lit={lit == terrace.ring}
      data-ring={terrace.ring}
      d={terrace.path}
      fill="hsl({tint.hue} {tint.saturation}% {tint.lightness}%)"
      on.pointerenter={if not event.touch { on.point(terrace.ring) }}
      on.pointerdown={on.press(terrace.ring)}
    />
  }
}

pub view HornSpan(tint: Tint, ...span) {
  <span ... style.background-color="hsl({tint.hue} {tint.saturation}% {tint.lightness}%)"></span>
}
