// A tortoise's whole life: the years that it has lived, and the plan for the next.
import json { Json }
import ./garden { Chore, Day, Garden }
import ./growth { Growth, hatchling }
import ./keepers { Keeper, afternoons_in, keeper_in }
import ./lines { Line, has_one_line_per_subject }
import ./orders { orders_for }
import ./plates { Site, reach }
import ./shelters { sleep_in }
import ./weather { Season, Weather, first_year, weather_in }
import ./year { Meals, Year, band_from, steepness_of }

pub const century = 100

// A save that breaks one of these claims isn't read.
pub type Life {
  pub readonly name: Text,
  pub readonly seed: Int,
  pub readonly years: List<Year> = [],
  pub readonly plan: List<Chore> = [],  // Only your own chores. The rest are worked out afresh.
  pub readonly lines: List<Line> = [],
  pub readonly skipped: List<Line> = [],  // For this year only.
  pub readonly wants_fetching: Bool = false,
}
  claim @years.size <= century
  claim every age, year in @years { year.date == first_year + age }
  claim every year in @years { year.keeper.from <= year.date <= year.keeper.until }
  claim every year in @years {
    could_have_been_planned(year.chores, year.date) and year.could_have_grown()
  }
  claim could_have_been_planned(@plan, first_year + @years.size)
  claim @years.size < century or @plan.is_empty()
  claim has_one_line_per_subject(@lines)
  claim every year in @years {
    every chore in year.instructed { year.chores.has(chore) }
  }
  // Later care never rewrites a year.
  claim every method {
    @years.size >= old @years.size and @years[..old @years.size] == old @years
  }
  // No chore is added to a plan unless its year has the afternoons for the whole of it.
  claim every method {
    cost_of(@plan, @keeper()) <= @afternoons()
      or (@years.size == old @years.size and every chore in @plan { (old @plan).has(chore) })
  }

pub Life is Json

pub fn Life.new(name: Str, seed: Int) -> Life { Life { name, seed } }

pub fn Life.age(self) -> Int { @years.size }

pub fn Life.is_complete(self) -> Bool { @age() == century }

pub fn Life.date(self) -> Int { first_year + @age() }

pub fn Life.keeper(self) -> Keeper { keeper_in(@date()) }

pub fn Life.afternoons(self) -> Int { afternoons_in(@date()) }

pub fn Life.is_kept_by(self, keeper: Keeper) -> Bool { @keeper() == keeper and not @is_complete() }

pub fn Life.weather(self) -> Weather { weather_in(@date(), @seed) }

pub fn Life.day(self, season: Season) -> Day {
  claim result.season == season and result.age == @years.size
  claim result.sky == [@weather().spring, @weather().summer, @weather().autumn][Int(season)]

  Day { season, sky: @weather().sky(season), age: @age() }
}

// The garden as the past years have left it, before any of this year's plan.
pub fn Life.inherited_garden(self) -> Garden { garden_after(@years) }

pub fn garden_after(years: [Year]) -> Garden {
  var garden = Garden.as_found()
  for year in years { garden = garden.after(year.chores).aged(year.weather) }
  garden
}

pub fn Life.instructed(self) -> List<Chore> {
  claim every chore in result { not @plan.has(chore) }

  orders_for(self).chores
}

// All that's planned: your own chores, and then the instructed ones.
pub fn Life.chores(self) -> List<Chore> { @plan + @instructed() }

pub fn Life.garden(self) -> Garden { @inherited_garden().after(@chores()) }

pub fn cost_of(chores: [Chore], keeper: Keeper) -> Int { chores.sum(chore => keeper.cost(chore)) }

fn fit_in(chores: [Chore], keeper: Keeper, afternoons: Int) -> Bool {
  cost_of(chores, keeper) <= afternoons and every later in 0..chores.size {
    every earlier in 0..later { chores[earlier].subject() != chores[later].subject() }
  }
}

pub fn Life.can_do(self, chores: [Chore]) -> Bool { fit_in(chores, @keeper(), @afternoons()) }

// Earlier versions gave every year its keeper's usual afternoons, and what they saved still stands.
// So a ring or a plan may be fuller than its year now allows, though nothing can be added to it.
fn could_have_been_planned(chores: [Chore], date: Int) -> Bool {
  keeper = keeper_in(date)
  fit_in(chores, keeper, max(afternoons_in(date), keeper.usual_afternoons))
}

pub fn Life.afternoons_left(self) -> Int {
  claim result == 0 or 0 < result <= @afternoons() - @chores().size
  claim if @can_do(@plan) { result == @afternoons() - cost_of(@chores(), @keeper()) }

  // Only a plan that an earlier version saved can take more than there are.
  if not @can_do(@plan) { return 0 }
  @afternoons() - cost_of(@chores(), @keeper())
}

pub fn Life.has_line_for(self, chore: Chore) -> Bool {
  @lines.any(line => line.subject() == chore.subject())
}

// A new choice replaces the old one for the same subject.
fn Life.plan_with(self, chore: Chore) -> List<Chore> {
  @plan.filter(other => chore.subject() != other.subject()) + [chore]
}

// Your own chores may use every afternoon, so the instructed ones don't count here.
pub fn Life.has_time_for(self, chore: Chore) -> Bool {
  not @is_complete() and cost_of(@plan_with(chore), @keeper()) <= @afternoons()
}

// Returns false if the keeper hasn't the time.
pub fn Life.add_chore(edit self, chore: Chore) -> Bool {
  claim result == old @has_time_for(chore)
  claim if result { @plan.has(chore) and @can_do(@chores()) } else { identical(self, old self) }

  claim @years == old @years
  claim every other in old @plan { chore.subject() == other.subject() or @plan.has(other) }

  if not @has_time_for(chore) { return false }
  @plan = @plan_with(chore)
  true
}

// Takes this chore off the plan, or the one that it would replace.
pub fn Life.drop_chore(edit self, chore: Chore) {
  claim @years == old @years
  claim not @plan.has(chore)
  claim every other in old @plan { chore.subject() == other.subject() or @plan.has(other) }

  @plan.retain(other => chore.subject() != other.subject())
}

// A new line goes last, or takes the place of the old one for the same thing.
pub fn Life.write_line(edit self, line: Line) {
  claim @years == old @years and @plan == old @plan
  claim @lines
    == if (old @lines).any(other => other.subject() == line.subject()) {
      (old @lines).map(other => if other.subject() == line.subject() { line } else { other })
    } else {
      old @lines + [line]
    }

  if @lines.find_where(other => other.subject() == line.subject()) is some(place) {
    @lines[place] = line
  } else {
    @lines.push(line)
  }

  @skipped.retain(other => other.subject() != line.subject())
}

pub fn Life.strike_line(edit self, line: Line) {
  claim @years == old @years and @plan == old @plan
  claim @lines == (old @lines).filter(other => other != line)

  @lines.retain(other => other != line)
  @skipped.retain(other => other != line)
}

// Puts a line just above another, or last. Nothing moves if either has been struck out.
pub fn Life.move_line(edit self, line: Line, above: Line?) {
  claim @years == old @years and @plan == old @plan
  claim every other: Line { @lines.has(other) == (old @lines).has(other) }

  from = @lines.find(line) else return
  var moved = copy @lines
  _ = moved.remove(from)
  to = if above is some(next) { moved.find(next) else return } else { moved.size }
  moved.insert(to, line)
  @lines = moved
}

// Passes over the line for the same thing as this chore, if there is one, for this year only.
pub fn Life.skip_line_for(edit self, chore: Chore) {
  claim @years == old @years and @plan == old @plan and @lines == old @lines
  claim not @instructed().has(chore)

  @skipped = @lines.filter(line => line.subject() == chore.subject() or @skipped.has(line))
}

pub fn Life.set_fetching(edit self, is_on: Bool) { @wants_fetching = is_on }

pub fn Life.instructed_like(self, other: Life) -> Life {
  Life { ..self, lines: other.lines, wants_fetching: other.wants_fetching }
}

pub fn Life.meals_in(self, garden: Garden) -> Meals {
  claim every season: Season { result.during(season) == garden.meal(@day(season)) }

  Meals {
    spring: garden.meal(@day(:spring)),
    summer: garden.meal(@day(:summer)),
    autumn: garden.meal(@day(:autumn)),
  }
}

// How this year would go, with any ideas of the keeper's own added to the plan.
pub fn Life.outlook(self, ideas: [Chore] = []) -> Year {
  spec tended = @inherited_garden().after(result.chores)
  claim every season: Season { result.meals.during(season) == tended.meal(@day(season)) }
  claim result.chores == @plan + @instructed() + ideas and result.instructed == @instructed()
  claim result.weather == @weather() and result.shelter == tended.shelter
  claim result.band == band_from(result.meals, result.sleep())

  // Care is compared with the year just before, and with no other.
  claim if @years.is_empty() { result.steepness == steepness_of(result.meals, none) }
  claim every earlier in @years {
    if earlier.date == result.date - 1 {
      result.steepness == steepness_of(result.meals, earlier.meals)
    }
  }

  instructed = @instructed()
  chores = @plan + instructed + ideas
  garden = @inherited_garden().after(chores)
  meals = @meals_in(garden)
  weather = @weather()
  Year {
    date: @date(),
    keeper: @keeper(),
    chores,
    weather,
    meals,
    shelter: garden.shelter,
    band: band_from(meals, sleep_in(garden.shelter, weather.winter)),
    steepness: steepness_of(meals, @years.last()?.meals),
    instructed,
  }
}

pub fn Life.live_year(edit self, ideas: [Chore] = []) {
  proved require ideas.is_empty() or @can_do(@chores() + ideas)
  claim @years
    == if old @is_complete() { old @years } else { old @years + [old @outlook(ideas: ideas)] }

  // The chores that a year names are the ones that fed and sheltered her, and none is done twice.
  claim if not old @is_complete() {
    year = @years[old @years.size]
    tended = garden_after(old @years).after(year.chores)
    year.chores == old @plan + old @instructed() + ideas
      and year.instructed == old @instructed()
      and year.shelter == tended.shelter
      and every season: Season { year.meals.during(season) == tended.meal(old @day(season)) }
  }

  // A ring is fuller than its year allows only if your own plan already was, and then has no more.
  claim if not old @is_complete() {
    year = @years[old @years.size]
    cost_of(year.chores, year.keeper) <= old @afternoons() or year.chores == old @plan
  }

  claim @plan.is_empty() and @skipped.is_empty() and @lines == old @lines

  prove could_have_been_planned(@chores() + ideas, @date())
  prove @can_do(@chores() + ideas) or (ideas.is_empty() and @instructed().is_empty())
  if not @is_complete() { @years.push(@outlook(ideas: ideas)) }
  (@plan, @skipped) = ([], [])
}

// The shell's size at hatching, and then after each year. Ring n of every plate is drawn from the
// nth of these alone.
pub fn ring_sizes(years: [Year]) -> List<Growth> {
  claim result.size == years.size + 1 and result[0] == hatchling
  claim every age, year in years { result[age + 1] == result[age].plus(year.band) }

  var sizes: List<Growth> = [hatchling]
  for age, year in years { sizes.push(sizes[age].plus(year.band)) }
  sizes
}

pub proof fn each_year_widens_every_plate(years: [Year], age: Int, plate: Site, other: Site) {
  require 0 <= age < years.size and plate != other

  spec sizes = ring_sizes(years)
  claim reach(sizes[age + 1], plate, other) > reach(sizes[age], plate, other)

  plates.a_band_widens_every_edge(sizes[age], years[age].band, plate, other)
}

pub proof fn later_years_leave_a_ring_alone(early: [Year], all: [Year], ring: Int) {
  require 0 <= ring <= early.size <= all.size and all[..early.size] == early
  claim ring_sizes(all)[ring] == ring_sizes(early)[ring]

  if ring > 0 { later_years_leave_a_ring_alone(early, all, ring - 1) }
}
