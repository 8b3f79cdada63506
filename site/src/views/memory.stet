// What a ring brings back.
import ../art/from_side { Figurine }
import ../art/portraits { Bust }
import ../art/skies { SkyIcon, WinterIcon }
import ../rules/keepers { Keeper }
import ../rules/weather { Season }
import ../rules/year { Year }
import ../story/cast { calling, diary_entry }
import ../story/telling { tell_band, tell_deeds, tell_meal, tell_sleep }

// `years` ends with the one that's remembered.
pub view Memory(name: Str, years: List<Year>) {
  <article class="memory" aria-label="The year in this ring">
    <Snapshot years={years}/>
    if years.last() is some(year) {
      <div>
        <h3>"{year.date} · {year.keeper.full_name()}" <small>", {calling(year.keeper)}"</small></h3>
        <blockquote>"“{diary_entry(year.date, name)}”"</blockquote>
        <p class="deeds">"{tell_deeds(year)} " <b>"{tell_band(year)}."</b></p>
      </div>
      <Seasons year={year}/>
    } else {
      <div>
        <h3>"The egg"</h3>
        <blockquote>
          "At the heart of each plate is the scrap of horn that {name} hatched with, in Edith Marlowe's airing cupboard."
        </blockquote>
        <p>"Each year adds one band around it. Touch a band to bring back its year."</p>
      </div>
    }
  </article>
}

view Seasons(year: Year) {
  <ul>
    for season in Season.all {
      sky = year.weather.sky(season)
      <li>
        <span><SkyIcon sky={sky}/>"{sky.name} {season.name}: "</span>
        {tell_meal(year.meals.during(season))}
      </li>
    }
    <li>
      <span><WinterIcon winter={year.weather.winter}/>"{year.weather.winter.name} winter: "</span>
      {tell_sleep(year)}
    </li>
  </ul>
}

// The keeper with the tortoise, at the size that it was then.
view Snapshot(years: List<Year>) {
  live sky = years.last()?.weather.summer else :fair

  <svg class="snapshot sky-{@sky.name}" viewBox="0 0 170 130" aria-hidden="true">
    <rect class="air" width="170" height="130"/>
    <circle class="sun" cx="140" cy="24" r="13"/>
    <path class="cloud" d="M96 40a9 9 0 0 1 4 -17a13 13 0 0 1 24 0a9 9 0 0 1 6 17Z"/>
    <path
      fill="#5d8149"
      d="M0 90V66q12 -12 26 -2q16 -12 30 0q16 -10 30 0q14 -12 28 0q16 -10 30 0q14 -8 26 0V90Z"
    />
    <rect class="lawn" y="82" width="170" height="48"/>
    <g transform="translate(38 74) scale(0.95)">
      <Bust keeper={years.last()?.keeper else Keeper.edith}/>
    </g>
    <g transform="translate(126 116) scale(-0.88 0.88)"><Figurine years={years}/></g>
  </svg>
}
