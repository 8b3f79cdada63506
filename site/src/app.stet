import ./art/from_above { FromAbove }
import ./art/from_side { FromSide }
import ./rules/habits { century_by_habit }

const elder = century_by_habit("Tansy", 2)

view Page() {
  var marked: Int? = none

  <main class="light">
    <FromAbove
      years={elder.years}
      coloring={:horn}
      marked={@marked}
      on.point={@marked = value}
      on.touch={@marked = value}
    />
    <FromSide
      years={elder.years}
      coloring={:horn}
      marked={@marked}
      on.point={@marked = value}
      on.touch={@marked = value}
    />
  </main>
}
