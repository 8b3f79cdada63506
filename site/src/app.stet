import ./rules/habits { century_by_habit }
import ./views/reader { Reader }

const elder = century_by_habit("Old Mab", 2)

view Page() {
  <main class="book light">
    <h1>"Written on the Shell"</h1>
    <Reader name={elder.name} years={elder.years}/>
  </main>
}
