import widgets/toasts
import ./keeping
import ./rules/habits { century_by_habit }
import ./views/cover { Cover }
import ./views/reader { Reader }
import ./views/visit { Visit }

// She's on the cover, so that there's a whole shell to read before one's own has grown.
const elder = century_by_habit("Old Mab", 2)

view Page() {
  <main class="book light">
    if keeping.life is some(life) {
      <div class="left-page">
        <header class="running-head"><h1>"Written on the Shell"</h1></header>
        if not life.is_complete() { <Visit life={life}/> }
      </div>
      <Reader name={life.name} years={life.years}/>
    } else {
      <Cover elder_name={elder.name}/>
      <Reader name={elder.name} years={elder.years}/>
    }
    <toasts.ToastList/>
  </main>
}
