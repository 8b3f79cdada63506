// How a keeper goes down the list, and which of its lines become this year's chores.
import ./garden { Chore, Garden }
import ./life { Life, cost_of }
import ./lines { Line }
import ./shelters { sleep_in }

// Whether a line is planned, or why not.
pub type Verdict = planned | yours | not_due | skipped | cut_off | no_time

// There's a verdict for each line, and a chore for each that's planned.
pub data Orders { verdicts: List<Verdict> = [], chores: List<Chore> = [] }

pub fn orders_for(life: Life) -> Orders {
  claim result.verdicts.size == life.lines.size

  // They never displace a chore of your own, or take an afternoon that the year hasn't got.
  claim result.chores.is_empty() or life.can_do(life.plan + result.chores)

  // Each comes from a line that hasn't been skipped.
  claim every chore in result.chores {
    any line in life.lines {
      chore == line.chore(life.weather().winter) and not life.skipped.has(line)
    }
  }

  // None digs up a living crop, rebuilds a crossing that stands, or disturbs a sound sleep.
  claim every chore in result.chores {
    match chore {
      :plant(bed, _) => not life.inherited_garden().crops.has(bed)
      :build(crossing) => not life.inherited_garden().crossings.has(crossing)
      :move_to(shelter) => sleep_in(life.inherited_garden().shelter, life.weather().winter)
          != :soundly
        and sleep_in(shelter, life.weather().winter) == :soundly
    }
  }

  // What the list says of a line is so, and none is passed over for time while it would still fit.
  claim every i, line in life.lines { is_true_of(result.verdicts[i], line, life, result.chores) }

  var orders = Orders {}
  if life.lines.is_empty() { return orders }
  inherited = life.inherited_garden()
  for at, line in life.lines {
    invariant orders.verdicts.size == at
    invariant orders.chores.is_empty() or life.can_do(life.plan + orders.chores)
    invariant every chore in orders.chores {
      any i in 0..at { chore == life.lines[i].chore(life.weather().winter) }
    }

    invariant every i in 0..at {
      is_true_of(orders.verdicts[i], life.lines[i], life, orders.chores)
    }

    verdict = verdict_on(line, life, inherited, orders.chores)
    prove if verdict == :planned {
      (every chore in life.plan + orders.chores { line.subject() != chore.subject() })
        and life.can_do(life.plan + orders.chores)
    }

    if verdict == :planned { orders.chores.push(line.chore(life.weather().winter)) }
    orders.verdicts.push(verdict)
  }

  orders
}

spec fn is_true_of(verdict: Verdict, line: Line, life: Life, chores: [Chore]) -> Bool {
  (keeper, winter) = (life.keeper(), life.weather().winter)
  (verdict == :planned) == chores.has(line.chore(winter)) and match verdict {
    :planned => true
    :yours => life.plan.any(own => line.subject() == own.subject())
    :not_due => not line.is_due(life.inherited_garden(), winter)
    :skipped => life.skipped.has(line)
    :cut_off => line is :keep_planted(_, _)
    :no_time => cost_of(life.plan, keeper)
        + cost_of(chores, keeper)
        + keeper.cost(line.chore(winter))
      > life.afternoons()
  }
}

fn verdict_on(line: Line, life: Life, inherited: Garden, earlier: [Chore]) -> Verdict {
  so_far = life.plan + earlier
  (keeper, winter) = (life.keeper(), life.weather().winter)
  if life.plan.any(own => line.subject() == own.subject()) { return :yours }
  if not line.is_due(inherited, winter) { return :not_due }
  if life.skipped.has(line) { return :skipped }
  if line is :keep_planted(bed, _) and inherited.after(so_far).route_to(bed) is none {
    return :cut_off
  }

  if cost_of(so_far, keeper) + keeper.cost(line.chore(winter)) > life.afternoons() {
    return :no_time
  }

  :planned
}
