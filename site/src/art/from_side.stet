// The tortoise from the side, where the shape of its dome shows.
import ../rules/life { ring_sizes }
import ../rules/year { Year }
import ../shapes/dome { terraces }
import ../shapes/shell { extent }
import ../shapes/tints { Coloring, lean_rings, ring_tints }
import ./horn { Rings }

pub view FromSide(
  years: List<Year>,
  coloring: Coloring,
  marked: Int?,
  on.point: Int?,
  on.press: Int,
) {
  <svg class="tortoise" viewBox="-122 -137 280 196" role="img" aria-label="The shell from the side">
    <Profile
      years={years}
      stride={1}
      coloring={coloring}
      marked={marked}
      on.point={on.point(value)}
      on.press={on.press(value)}
    />
  </svg>
}

// A small tortoise for a scene, facing right with its feet at the origin. It's about 85 units long
// when full grown, and a hatchling is drawn larger than life so that it can be found.
pub view Figurine(years: List<Year>, most_rings: Int = 8) {
  live millimeters = extent(ring_sizes(years)[years.size]).length()

  <g class="figurine" transform="scale({0.23 + @millimeters / 2400.0}) translate(0 -32)">
    <Profile
      years={years}
      stride={max(years.size.ceil_div(most_rings), 1)}
      coloring={:horn}
      marked={none}
      on.point={}
      on.press={}
    />
  </g>
}

// The shell is drawn 200 units long, whatever its size.
view Profile(
  years: List<Year>,
  stride: Int,
  coloring: Coloring,
  marked: Int?,
  on.point: Int?,
  on.press: Int,
) {
  live shell = extent(ring_sizes(years)[years.size])
  live plates = terraces(years, stride)
  live tints = ring_tints(years, coloring)
  live lean = lean_rings(years)

  <ellipse cx="8" cy="31" rx="112" ry="12" fill="#0003"/>
  <Limbs/>
  <g
    transform="scale({200.0 / @shell.length()}) translate({(@shell.behind - @shell.ahead) / 2.0} 0)"
    on.pointerleave={on.point(none)}
  >
    for i, plate in @plates key i {
      <g class="peak">
        <Rings
          terraces={plate}
          tints={@tints}
          lean={@lean}
          lit={marked}
          on.point={on.point(value)}
          on.press={on.press(value)}
        />
      </g>
    }
  </g>
}

view Limbs() {
  <g class="skin">
    <g class="far">
      <g transform="translate(36 -7)"><Leg/></g>
      <g class="offbeat" transform="translate(-38 -7)"><Leg/></g>
    </g>
    <path d="M-90 -10Q-102 0 -113 3Q-100 8 -84 2Z"/>
    <g class="head">
      <path d="M80 -20Q102 -18 110 -34C116 -50 140 -50 147 -34Q150 -22 134 -19Q125 -18 120 -10Q108 8 76 6Z"/>
      <path
        class="crease"
        d="M147 -29Q138 -25 131 -29M104 -22q7 5 9 15M98 -18q6 6 7 16M143 -37h0.5"
      />
      <circle class="eye" cx="132" cy="-37" r="3.1"/>
      <circle cx="133" cy="-38.2" r="1" fill="#fff" stroke="none"/>
    </g>
    <path d="M-70 -30L-88 -2Q0 44 88 -2L70 -30Z" fill="#b98f48"/>
    <g class="offbeat" transform="translate(62 0)"><Leg/></g>
    <g transform="translate(-62 0)"><Leg/></g>
  </g>
}

view Leg() {
  <g class="leg">
    <path d="M-14 -6Q-11 16 -14 32Q-14 37 0 37Q17 37 16 31Q11 16 14 -6Z"/>
    <path
      class="crease"
      d="M-8 17q2.5 4 5 0q2.5 4 5 0q2.5 4 5 0M-6 23q2.5 4 5 0q2.5 4 5 0q2.5 4 5 0"
    />
    <path class="claws" d="M2 33.5v2M8 33l0.5 2M13 32l1 2"/>
  </g>
}
