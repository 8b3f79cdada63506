// A slow, plain model of a whole life. It has its own copy of every figure and calls none of the
// rules but the weather, so that a slip in them can't be in both. Where the rules age a garden year
// by year, this looks back for the last time that something was planted or built.
import random
import ./garden { Chore, Meal }
import ./growth { Growth }
import ./keepers { Keeper, afternoons_in }
import ./life { Life, ring_sizes }
import ./lines { Line }
import ./orders { Verdict, orders_for }
import ./paths { Crossing }
import ./plants { Bed, Plant }
import ./shelters { Shelter }
import ./weather { Season, Sky, Weather, Winter, weather_in }
import ./year { Meals, Year }

type Model {
  seed: Int,
  years: List<Year> = [],
  plan: List<Chore> = [],
  lines: List<Line> = [],
  skipped: Set<Text> = Set(),
}

table keeper_and_afternoons(date: Int) -> (Keeper, Int) {
  1968        => (:dolly, 1)
  2001        => (:gareth, 3)
  2023        => (:wren, 1)
  1927..=1939 => (:edith, 3)
  1940..=1945 => (:wilf, 1)
  1946..=1962 => (:arthur, 2)
  1963..=1974 => (:dolly, 2)
  1975..=1993 => (:nirmala, 3)
  1994..=2002 => (:gareth, 1)
  2003..=2016 => (:ife, 2)
  else        => (:wren, 3)
}

test "every year has the afternoons that the model gives it" {
  for date in 1927..=2026 { expect afternoons_in(date) == keeper_and_afternoons(date).1 }
}

table yields_and_years(plant: Plant) -> (List<Int>, Int) {
  :violets      => ([7, 1, 0], 4)
  :dandelions   => ([5, 2, 3], 7)
  :strawberries => ([0, 7, 0], 4)
  :mallow       => ([0, 5, 4], 7)
  :sedum        => ([0, 1, 7], 4)
  :clover       => ([3, 3, 3], 12)
}

table bonus(bed: Bed, sky: Sky) -> Int {
  :doorstep or :sundial | :dry => -2
  :doorstep or :sundial | _    => 0
  :rockery              | :dry => -1
  :rockery              | :wet => 3
  :pondside             | :dry => 3
  :pondside             | :wet => -1
  :rockery or :pondside | _    => 1
  :orchard              | :dry => 0
  :orchard              | _    => 2
  :meadow               | :dry => 1
  :meadow               | _    => 3
}

table quarters_kept(shelter: Shelter, winter: Winter) -> Int {
  :leaves | :mild => 4
  :shed   | :wet  => 4
  :cellar | :hard => 4
  :shed   | _     => 3
  :cellar | :wet  => 3
  _       | _     => 2
}

// A plan has at most one chore about each of these.
fn subject(chore: Chore) -> Text {
  match chore {
    :plant(bed, _) => bed.name
    :build(crossing) => crossing.name
    :move_to(_) => "shelter"
  }
}

fn Model.date(self) -> Int { 1927 + @years.size }

fn Model.add_chore(edit self, chore: Chore) -> Bool {
  (keeper, afternoons) = keeper_and_afternoons(@date())
  wanted = @plan.filter(other => subject(other) != subject(chore)) + [chore]
  slow_jobs = if keeper == :arthur { 0 } else { wanted.count(it => it is :build(_)) }
  if wanted.size + slow_jobs > afternoons { return false }
  @plan = wanted
  true
}

// The latest chore about this, and her age when it was done.
fn Model.latest(self, about: Str) -> (Chore, Int)? {
  for age in reverse 0..=@years.size {
    for chore in if age == @years.size { @plan } else { @years[age].chores } {
      if subject(chore) == about { return (chore, age) }
    }
  }

  if about == "doorstep" { (Chore.plant(:doorstep, :dandelions), 0) } else { none }
}

fn Model.stands(self, crossing: Crossing, lasts: Int, is_over_water: Bool = false) -> Bool {
  (_, built) = @latest(crossing.name) else return false
  has_flooded = @years[built..].any(it => it.weather.autumn == :wet and it.weather.winter == :wet)
  @years.size - built < lasts and not (is_over_water and has_flooded)
}

// Every way to a bed that doesn't double back, from the shortest to the longest.
fn Model.walks(self) -> List<(Bed, Int)> {
  (ramp, tunnel) = (@stands(:ramp, 16), @stands(:tunnel, 22))
  bridge = @stands(:footbridge, 14, is_over_water: true)
  plank = @stands(:plank, 10, is_over_water: true)
  var walks: List<(Bed, Int)> = [(:doorstep, 8), (:sundial, 14)]
  if ramp { walks.push((:rockery, 24)) }
  if bridge { walks.push((:pondside, 28)) }
  if tunnel { walks.push((:orchard, 32)) }
  if ramp and plank { walks.push((:meadow, 40)) }
  if bridge { walks.push((:meadow, 46)) }
  if ramp and plank { walks.push((:pondside, 58)) }
  if bridge and plank { walks.push((:rockery, 62)) }
  walks
}

fn Model.meal(self, season: Season, sky: Sky) -> Meal? {
  age = @years.size
  pace = if age < 5 { 4 } else if 12 <= age < 85 { 6 } else { 5 }
  (usual_hours, summer_hours) = match sky {
    :dry => (8, 9)
    :fair => (7, 8)
    :wet => (5, 6)
    :cold => (3, 5)
  }

  range = pace * if season == :summer { summer_hours } else { usual_hours }
  var best: Meal? = none
  for (bed, yards) in @walks() {
    some((:plant(_, plant), sown)) = @latest(bed.name) else continue
    (yields, lasts) = yields_and_years(plant)
    if yards > range or age - sown >= lasts or yields[Int(season)] == 0 { continue }
    goodness = min(yields[Int(season)] + bonus(bed, sky), 10)
    if goodness > (best?.goodness else 0) { best = Meal { bed, plant, goodness, yards } }
  }

  best
}

fn topic(line: Line) -> Text {
  match line {
    :keep_planted(bed, _) => bed.name
    :keep_standing(crossing) => crossing.name
    :sleep_soundly => "shelter"
  }
}

fn Model.write_line(edit self, line: Line) {
  if not @lines.any(other => topic(other) == topic(line)) { @lines.push(line) }
  @lines = @lines.map(other => if topic(other) == topic(line) { line } else { other })
  _ = @skipped.swap_remove(topic(line))
}

fn Model.shelter(self) -> Shelter {
  if @latest("shelter") is some((:move_to(it), _)) { it } else { Shelter.leaves }
}

// The chore that a line calls for, if it calls for one.
fn Model.need(self, line: Line) -> Chore? {
  match line {
    :keep_planted(bed, plant) => {
      is_alive = @latest(bed.name) is some((:plant(_, crop), sown))
        and @years.size - sown < yields_and_years(crop).1
      if is_alive { none } else { Chore.plant(bed, plant) }
    }
    :keep_standing(crossing) => {
      is_standing = match crossing {
        :ramp => @stands(:ramp, 16)
        :tunnel => @stands(:tunnel, 22)
        :footbridge => @stands(:footbridge, 14, is_over_water: true)
        :plank => @stands(:plank, 10, is_over_water: true)
      }

      if is_standing { none } else { Chore.build(crossing) }
    }
    :sleep_soundly => {
      winter = weather_in(@date(), @seed).winter
      best = try Shelter.all.max_by(it => quarters_kept(it, winter))
      if best == @shelter() { none } else { Chore.move_to(best) }
    }
  }
}

// Where the rules keep the two kinds of chore apart, this puts each straight into the plan.
fn Model.follow(edit self, line: Line) -> Verdict {
  if @plan.any(chore => subject(chore) == topic(line)) { return :yours }
  chore = @need(line) else return :not_due
  if @skipped.has(topic(line)) { return :skipped }
  if chore is :plant(bed, _) and not @walks().any(walk => walk.0 == bed) { return :cut_off }
  if @add_chore(chore) { :planned } else { :no_time }
}

fn marks_for(meals: Meals) -> List<Int> {
  [meals.spring, meals.summer, meals.autumn].map(meal => Int(meal?.goodness else 0))
}

fn Model.live_year(edit self) -> List<Verdict> {
  own = @plan.size
  var verdicts = List<Verdict>()
  for line in copy @lines { verdicts.push(@follow(line)) }
  weather = weather_in(@date(), @seed)
  meals = Meals {
    spring: @meal(:spring, weather.spring),
    summer: @meal(:summer, weather.summer),
    autumn: @meal(:autumn, weather.autumn),
  }

  marks = marks_for(meals)
  shelter = @shelter()
  horn = marks.map(mark => 2 + mark * quarters_kept(shelter, weather.winter))
  last_total = @years.last().map(year => marks_for(year.meals).sum()) else marks.sum()
  unevenness = marks.sorted()[2] - marks.sorted()[0] + (marks.sum() - last_total).abs() / 2
  @years.push(Year {
    date: @date(),
    keeper: keeper_and_afternoons(@date()).0,
    chores: @plan,
    weather,
    meals,
    shelter,
    band: Growth { front: horn[0], flank: horn[1], back: horn[2] },
    steepness: max(unevenness - 3, 0),
    instructed: @plan[own..],
  })

  (@plan, @skipped) = ([], Set())
  verdicts
}

fn any_chore(edit rng: random.Rng) -> Chore {
  match rng.below(6) {
    0 => :move_to(Shelter.all[rng.below(3)])
    1 | 2 => :build(Crossing.all[rng.below(4)])
    else => :plant(Bed.all[rng.below(6)], Plant.all[rng.below(6)])
  }
}

// The most chores that are thought of in a year. With few, things have time to wear out.
type Zeal = Int where 1 <= it <= 6

test "a century of random care goes just as the plain model says" (seed: Int, zeal: Zeal) {
  set_time_limit(120s)
  var life = Life("Tansy", seed), model = Model { seed }, rng = random.new(seed)
  for age in 0..100 {
    for _ in 0..rng.below(zeal + 1) {
      chore = any_chore(edit rng)
      if rng.below(6) == 0 {
        life.drop_chore(chore)
        model.plan.retain(other => subject(other) != subject(chore))
      } else {
        expect life.add_chore(chore) == model.add_chore(chore)
      }
    }

    life.live_year()
    _ = model.live_year()
    expect life.years[age] == model.years[age]
  }

  for ring, size in ring_sizes(life.years) {
    bands = model.years[..ring].map(year => year.band)
    expect size.front == 120 + bands.sum(band => band.front)
    expect size.flank == 120 + bands.sum(band => band.flank)
    expect size.back == 120 + bands.sum(band => band.back)
  }
}

fn any_line(edit rng: random.Rng) -> Line {
  match any_chore(edit rng) {
    :plant(bed, plant) => :keep_planted(bed, plant)
    :build(crossing) => :keep_standing(crossing)
    :move_to(_) => :sleep_soundly
  }
}

test "so does a century in which the list is rewritten at random too" (seed: Int, zeal: Zeal) {
  set_time_limit(120s)
  var life = Life("Tansy", seed), model = Model { seed }, rng = random.new(seed)
  for age in 0..100 {
    for _ in 0..rng.below(zeal + 1) {
      (chore, line) = (any_chore(edit rng), any_line(edit rng))
      match rng.below(8) {
        0 => expect life.add_chore(chore) == model.add_chore(chore)
        1 | 2 => {
          life.skip_line_for(chore)
          model.skipped.add(subject(chore))
        }
        3 | 4 if not model.lines.is_empty() => {
          taken = model.lines.remove(rng.below(model.lines.size))
          if rng.below(2) == 0 {
            life.strike_line(taken)
          } else {
            place = rng.below(model.lines.size + 1)
            life.move_line(taken, model.lines.get(place))
            model.lines.insert(place, taken)
          }
        }
        else => {
          life.write_line(line)
          model.write_line(line)
        }
      }
    }

    expect orders_for(life).verdicts == model.live_year()
    life.live_year()
    expect life.years[age] == model.years[age] and life.lines == model.lines
  }
}
