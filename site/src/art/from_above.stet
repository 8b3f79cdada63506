// The tortoise from above, with every ring of every plate.
import ../rules/growth { Growth }
import ../rules/life { ring_sizes }
import ../rules/plates { Site }
import ../rules/year { Year }
import ../shapes/dome { Terrace }
import ../shapes/points { closed_path }
import ../shapes/shell { Extent, extent, heart_of, outline, plate_sites }
import ../shapes/tints { Coloring, Tint, lean_rings, ring_tints }
import ./horn { Rings }

// Ring 0 is the hatchling's plate, and ring n is the band from the nth year.
pub view FromAbove(
  years: List<Year>,
  coloring: Coloring,
  marked: Int?,
  on.point: Int?,
  on.press: Int,
) {
  live sizes = ring_sizes(years)
  live tints = ring_tints(years, coloring)
  live lean = lean_rings(years)
  live shell = extent(@sizes[@sizes.size - 1])

  // The frame grows more slowly than the tortoise, so that it's seen to grow but never too small.
  live room = max(@shell.length(), @shell.aside * 2.6)
  live scale = 760.0 / (@room + 6.0)
  live middle = (@shell.ahead - @shell.behind) / 2.0

  <svg class="tortoise" viewBox="-460 -350 1000 700" role="img" aria-label="The shell from above">
    <defs>
      <radialGradient id="plate-shine" cx="42%" cy="36%" r="68%">
        <stop offset="0" stop-color="#fff6d8" stop-opacity="0.22"/>
        <stop offset="0.5" stop-color="#fff6d8" stop-opacity="0"/>
        <stop offset="0.6" stop-color="#2a1405" stop-opacity="0.04"/>
        <stop offset="1" stop-color="#2a1405" stop-opacity="0.5"/>
      </radialGradient>
    </defs>
    <g transform="scale({@scale}) translate({-@middle} 0)">
      <Body shell={@shell}/>
      <g on.pointerleave={on.point(none)}>
        for i, site in plate_sites key i {
          <Plate
            site={site}
            sizes={@sizes}
            tints={@tints}
            lean={@lean}
            marked={marked}
            on.point={on.point(value)}
            on.press={on.press(value)}
          />
        }
      </g>
    </g>
  </svg>
}

view Plate(
  site: Site,
  sizes: List<Growth>,
  tints: List<Tint>,
  lean: List<Bool>,
  marked: Int?,
  on.point: Int,
  on.press: Int,
) {
  live paths = sizes.map(size => closed_path(outline(size, site)))
  live terraces =
    List.filled_by(@paths.size, ring => Terrace { ring, path: @paths[ring] }).reversed()
  live heart = heart_of(sizes[sizes.size - 1], site)

  <g class="plate" transform="translate({@heart.x} {@heart.y})">
    <Rings
      terraces={@terraces}
      tints={tints}
      lean={lean}
      lit={none}
      on.point={on.point(value)}
      on.press={on.press(value)}
    />
    <path class="seam" d={@paths[@paths.size - 1]} fill="url(#plate-shine)"/>
    if marked is some(ring) and ring < @paths.size {
      <path class="marked" d={@paths[max(ring - 1, 0)..=ring].join("")}/>
    }
  </g>
}

view Body(shell: Extent) {
  live unit = shell.length() / 200.0

  <g class="skin">
    for side in [-1, 1] {
      <g transform="scale(1 {side})">
        <g transform="translate({shell.ahead * 0.62} {shell.aside * 0.66}) scale({@unit}) rotate(42)">
          <Leg/>
        </g>
        <g transform="translate({shell.behind * -0.64} {shell.aside * 0.6}) scale({@unit}) rotate(138)">
          <Leg/>
        </g>
      </g>
    }
    <path transform="translate({-shell.behind} 0) scale({@unit})" d="M8 -7Q-6 -6 -13 2Q-4 6 8 7Z"/>
    <g transform="translate({shell.ahead} 0) scale({@unit})">
      <g class="head">
        <path d="M-12 -13Q0 -10 6 -12C16 -17 33 -12 35 0C33 12 16 17 6 12Q0 10 -12 13Z"/>
        <path class="crease" d="M1 -9Q3 0 1 9M5 -9Q7 0 5 9M12 0l3 -4h7l3 4l-3 4h-7zM25 0h5"/>
        <ellipse class="eye" cx="24" cy="-9" rx="2.8" ry="1.9" transform="rotate(22 24 -9)"/>
        <ellipse class="eye" cx="24" cy="9" rx="2.8" ry="1.9" transform="rotate(-22 24 9)"/>
      </g>
    </g>
  </g>
}

view Leg() {
  <path class="claws" d="M33 -8l6 -1M35 -3l6 0M35 3l6 0M33 8l6 1"/>
  <path d="M-6 -12Q14 -15 28 -12Q37 -9 37 0Q37 9 28 12Q14 15 -6 12Z"/>
  <path
    class="crease"
    d="M28 -8q4 2.5 0 5q4 3 0 6q4 2.5 0 5M22 -11q4 3 0 5.5q4 3 0 5.5q4 3 0 5.5q4 3 0 5.5M16 -8q4 2.5 0 5q4 3 0 6q4 2.5 0 5"
  />
}
