// What the keepers plant and build.
import ../rules/paths { Crossing }
import ../rules/plants { Bed, Plant }
import ../shapes/map { middle_of, site_of }
import ./sprigs { Sprig }

pub view BedPicture(bed: Bed, plant: Plant?, is_in_flower: Bool) {
  <g transform="translate({middle_of(bed).text()})">
    <ellipse rx="50" ry="19" fill="#7a5638" stroke="#5e4028" stroke-width="2"/>
    <path d="M-32 -7H32M-40 0H40M-32 7H32" stroke="#5e4028" stroke-dasharray="7 4"/>
    if plant is some(grown) {
      for root in ["-14 -5", "17 -5", "-31 6", "2 10", "33 6"] {
        <g transform="translate({root})"><Sprig plant={grown} is_in_flower={is_in_flower}/></g>
      }
    }
  </g>
}

pub view CrossingPicture(crossing: Crossing) {
  <g
    class="crossing {crossing.name}"
    transform="translate({site_of(crossing).text()})"
    fill="#d3a262"
    stroke="#5e4028"
    stroke-width="1.5"
    stroke-linejoin="round"
  >
    match crossing {
      :ramp => <path d="M-32 2L18 -16V4L-32 20ZM-22 -2v19M-12 -5v18M-2 -9v19M8 -12v19"/>
      :plank => <path d="M-30 -14L32 -4L29 12L-33 2ZM-20 -6l22 3M0 3l20 3"/>
      :footbridge => {
        <path d="M-36 -8Q0 -18 36 -2V16Q0 2 -36 10ZM-24 -10v18M-12 -11v18M0 -11v18M12 -9v18M24 -6v18"/>
        <path d="M-34 -8v-16Q0 -34 34 -18v16M0 -11v-16" fill="none" stroke-width="3"/>
      }
      :tunnel => {
        <path d="M-10 -18L14 20" stroke="#0002" stroke-width="24"/>
        <path
          d="M-25 -16a16 13 0 0 1 32 0ZM-4 28a18 20 0 0 1 36 0Z"
          fill="#2f261c"
          stroke="#b8714f"
          stroke-width="5"
        />
      }
    }
  </g>
}
