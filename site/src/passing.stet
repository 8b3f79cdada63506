// Time as it passes on the screen. A year is saved only once it has played out, or been skipped.
import ./keeping
import ./rules/habits { would_fetch }
import ./rules/life { Life }
import ./rules/weather { Season }

const walk_ms = 1100.0
const mealtime = 400ms
const winter_time = 900ms
const time_per_hurried_year = 450ms
const settling_time = 750ms

// The season that the garden shows, where none is winter.
pub var season: Season? = :spring

// The share of her walk that's behind her.
pub var walked = 1.0

pub live is_busy = watch_year.running or leave_to_keeper.running

// The buttons that stop time turn back into the ones that start it, and no year can be taken back.
// So they rest for a moment, in case of a double click or a press that comes too late.
var is_ready = true
pub live is_settling = not @is_ready and not @is_busy

task settle {
  restart on @is_busy

  if not @is_busy { await sleep(settling_time) }
  @is_ready = not @is_busy
}

live showing = (keeping.life?.seed, keeping.life?.date())

// Which tortoise's keeper last fetched you, and in which year.
var fetched: (Int?, Int?)? = none
pub live is_fetched = @fetched == some(@showing)

// However a new year comes, even from another tab, it starts with a still garden in spring.
task greet_each_year {
  restart on @showing

  watch_year.stop()
  show(:spring)
}

pub fn show(season: Season?) { (@season, @walked) = (season, 1.0) }

pub action watch_year(life: Life) {
  skip if running

  if not @is_ready { return }
  for season in Season.all {
    show(season)
    if not Window.matches_media("(prefers-reduced-motion: reduce)") { await walk() }
    await sleep(mealtime)
  }

  show(none)
  await sleep(winter_time)
  keeping.live_year(life)
}

fn walk() {
  @walked = 0.0
  start = await Window.next_frame()
  while @walked < 1.0 {
    now = await Window.next_frame()
    @walked = min((now - start) / walk_ms, 1.0)
  }
}

pub action leave_to_keeper(life: Life) {
  skip if running

  if not @is_ready { return }
  loop {
    await sleep(time_per_hurried_year)
    if not keeping.leave_year_to_keeper(life) { return }
    if keeping.life is some(now) and would_fetch(now, life.date()) {
      @fetched = some(@showing)
      return
    }
  }
}

// Goes back to planning. A year that was still playing out hasn't happened.
pub fn take_over() {
  watch_year.stop()
  leave_to_keeper.stop()
  show(:spring)
}
