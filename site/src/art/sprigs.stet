import ../rules/plants { Plant }

// One plant, about 40 units tall, with its root at the origin.
pub view Sprig(plant: Plant, is_in_flower: Bool) {
  <g fill="#4f8a3d" stroke="#35632b" stroke-width="0.8" stroke-linejoin="round">
    <path d="M0 0Q-16 -2 -15 -14Q-3 -13 0 0Q3 -13 15 -14Q16 -2 0 0Q-7 -9 0 -17Q7 -9 0 0Z"/>
    if is_in_flower {
      <path d="M0 0Q-2 -14 -8 -21M0 0Q1 -18 6 -28" fill="none" stroke-width="1.6"/>
      <g transform="translate(-8 -21) scale(0.85)"><Bloom plant={plant}/></g>
      <g transform="translate(6 -28)"><Bloom plant={plant}/></g>
    }
  </g>
}

view Bloom(plant: Plant) {
  match plant {
    :violets => <Petals count={5} breadth={3.0} color="#7d58c2" eye="#ffe27a"/>
    :dandelions => <Petals count={12} breadth={1.5} color="#fbd029" eye="#eda312"/>
    :mallow => <Petals count={5} breadth={4.2} color="#f2a3cb" eye="#a62c70"/>
    :clover => <circle
      r="5"
      fill="#fbf3ee"
      stroke="#e9c3d2"
      stroke-width="4"
      stroke-dasharray="2 1.2"
    />
    :sedum => <path
      d="M-6 1h0.1M-3 -3h0.1M3 -3h0.1M6 1h0.1M0 1h0.1"
      stroke="#cf5a66"
      stroke-width="6.5"
      stroke-linecap="round"
    />
    :strawberries => {
      <path d="M0 9C-10 1 -7 -6 0 -5C7 -6 10 1 0 9Z" fill="#dd3434" stroke="#9c1f1f"/>
      <path d="M-3 0v1M3 0v1M0 3v1" stroke="#ffe9a8"/>
      <path d="M-5 -6L0 -2L5 -6L0 -7Z"/>
    }
  }
}

view Petals(count: Int, breadth: F64, color: Literal, eye: Literal) {
  <g stroke="#0003" stroke-width="0.4">
    for petal in 0..count {
      <ellipse
        cy="-4.5"
        rx={breadth}
        ry="4"
        fill={color}
        transform="rotate({petal * 360 / count})"
      />
    }
    <circle r="2.2" fill={eye}/>
  </g>
}
