import widgets/dialog
import widgets/toasts
import ./keeping
import ./rules/habits { century_by_habit }
import ./views/cover { Cover }
import ./views/ending { Ending }
import ./views/letters { Handover }
import ./views/offer { Offer }
import ./views/reader { Reader }
import ./views/running_head { RunningHead }
import ./views/visit { Visit }

// Nothing on the page can lose a year of hers, unless someone has agreed to part with her.
claim never uses Storage.set except [
  keeping.save,
  keeping.save_again,
  keeping.part_with,
  keeping.part_with_offered,
]

claim before keeping.save(change) {
  change is not :for_tortoise(_, :part) or dialog.confirm returned true
}

claim before keeping.part_with(_) { dialog.confirm returned true }
claim before keeping.part_with_offered(_) { dialog.confirm returned true }

// She's on the cover, so that there's a whole shell to read before one's own has grown.
const elder = century_by_habit("Old Mab", 2)

view Page() {
  <main class="book light">
    if keeping.life is some(life) {
      <div class="left-page">
        <RunningHead name={life.name} seed={life.seed}/>
        if keeping.offered is some(offered) { <Offer offered={offered}/> }
        if life.is_complete() { <Ending life={life}/> } else { <Visit life={life}/> }
      </div>
      <Reader name={life.name} years={life.years}/>
      if keeping.has_new_keeper {
        <Handover keeper={life.keeper()} name={life.name} on.close={keeping.greet(life)}/>
      }
    } else {
      <Cover elder_name={elder.name}/>
      <Reader name={elder.name} years={elder.years}/>
    }
    <dialog.ConfirmDialog/>
    <toasts.ToastList/>
  </main>
}
