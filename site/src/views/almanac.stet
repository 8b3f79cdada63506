// The year ahead, season by season, as it would go with the present plan.
import ../art/skies { SkyIcon, WinterIcon }
import ../rules/garden { Day, Meal }
import ../rules/life { Life }
import ../rules/weather { Season }
import ../rules/year { Year }
import ../story/telling { tell_meal }

pub view Almanac(life: Life, outlook: Year, shown: Season?, on.show: Season?) {
  <div class="almanac">
    for season in Season.all {
      <SeasonCard
        day={life.day(season)}
        meal={outlook.meals.during(season)}
        aria-current={shown == season}
        on.click={on.show(season)}
      />
    }
    <WinterCard outlook={outlook} aria-current={shown is none} on.click={on.show(none)}/>
  </div>
}

view SeasonCard(day: Day, meal: Meal?, ...button) {
  live goodness = meal?.goodness else 0

  <button class="plain season {day.season.name}" ...>
    <strong><SkyIcon sky={day.sky}/>"{day.sky.name} {day.season.name}"</strong>
    <small>"She can walk {day.range()} yards"</small>
    <span class="outcome">{tell_meal(meal)}</span>
    <Gauge percent={@goodness * 10} reading="{@goodness}/10"/>
  </button>
}

view WinterCard(outlook: Year, ...button) {
  live sleep = outlook.sleep()

  <button class="plain season winter" ...>
    <strong>
      <WinterIcon winter={outlook.weather.winter}/>"{outlook.weather.winter.name} winter"
    </strong>
    <small>
      if outlook.weather.floods() { <b>"The stream will flood"</b> } else { "Choose her shelter" }
    </small>
    <span class="outcome">"Sleeps {@sleep.name} in the {outlook.shelter.label}"</span>
    <Gauge percent={@sleep.quarters_kept * 25} reading="{@sleep.quarters_kept * 25}%"/>
  </button>
}

view Gauge(percent: Int, reading: Str) {
  <span class="gauge" class.poor={percent <= 50}>
    <span class="track"><span style.width="{percent}%"></span></span>
    {reading}
  </span>
}
