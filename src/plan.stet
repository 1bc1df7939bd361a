// The plan for one storage area, and what one more load would do to it.
import ./days { Day }
import ./food { Area, Cases, Lot, Route }
import ./projection { Delivery, Outcome }
import ./space { Overflow }

// Its outcomes start from the area's count, which may be before today.
pub type Plan {
  pub readonly area: Area,
  pub readonly today: Day,
  pub readonly outcomes: List<Outcome>,
}
  claim is_by_date(@outcomes)
  // No plan overfills its area from today on, or sends a pantry more than it can take.
  claim space.always_fits(@outcomes, @area.pallets, @today)
  claim projection.keeps_to_routes(@outcomes, @area.routes)
  // No load goes out on the day that it arrives, and no pantry gets food too near its date.
  claim every outcome in @outcomes { projection.is_sent_in_time(outcome, @area.routes) }
  // No food waits or is wasted while a delivery that could take it has room.
  claim projection.serves_in_order(@outcomes, @area.routes)

spec fn is_by_date(outcomes: [Outcome]) -> Bool {
  every j in 0..outcomes.size {
    every i in 0..j { outcomes[i].lot.use_by <= outcomes[j].lot.use_by }
  }
}

// The outcomes are of just these lots, by date, and on the same date in the order given.
pub spec fn is_in_turn(outcomes: [Outcome], lots: [Lot]) -> Bool {
  is_by_date(outcomes)
    and keeps_ties(outcomes.map(outcome => outcome.lot), lots, (a, b) => a.use_by < b.use_by)
}

// No delivery takes later-dated food while it leaves behind earlier-dated food that it could take.
pub proof fn sends_earliest_first(plan: Plan, delivery: Delivery, left: Size, other: Size) {
  require left < plan.outcomes.size, other < plan.outcomes.size
  require projection.leaves_behind(plan.area.routes, delivery, plan.outcomes[left])
  require plan.outcomes[left].lot.use_by < plan.outcomes[other].lot.use_by
  claim projection.share_of(plan.outcomes[other], delivery) == 0
}

// Food is wasted only if every delivery that could have taken it is full.
pub proof fn wastes_only_for_lack_of_room(plan: Plan, delivery: Delivery) {
  spec routes = plan.area.routes
  claim every outcome in plan.outcomes {
    if outcome.wasted > 0 and projection.may_carry(routes, delivery, outcome.lot) {
      projection.carried(plan.outcomes, delivery) == projection.limit_of(routes, delivery)
    }
  }
}

// Lots with the same date go out in the order given. Fails if they'd overfill the area.
pub fn Plan.new(take area: Area, today: Day, lots: [Lot]) -> Plan {
  claim if succeeds { result.area == old area and result.today == today }
  claim if succeeds { is_in_turn(result.outcomes, lots) }
  claim if fails over { would_overfill(old area, today, lots, over) }

  outcomes = project_in_turn(lots, area.routes)
  if space.first_overflow(outcomes, area.pallets, today) is some(overflow) { fail overflow }
  Plan.of(area, today, outcomes)
}

pub fn Plan.of(take area: Area, today: Day, take outcomes: List<Outcome>) -> Plan {
  proved require is_by_date(outcomes) and projection.is_projection(outcomes, area.routes)
  proved require space.always_fits(outcomes, area.pallets, today)

  Plan { area, today, outcomes }
}

// What would become of the lots if there were room for them all.
pub fn project_in_turn(lots: [Lot], routes: [Route]) -> List<Outcome> {
  claim is_in_turn(result, lots) and projection.is_projection(result, routes)

  projection.project(lots.sorted_by(lot => lot.use_by), routes)
}

pub spec fn would_overfill(area: Area, today: Day, lots: [Lot], over: Overflow) -> Bool {
  any outcomes: List<Outcome> {
    is_in_turn(outcomes, lots)
      and projection.is_projection(outcomes, area.routes)
      and space.overfills(outcomes, area.pallets, today, over)
  }
}

pub fn Plan.lots(self) -> List<Lot> { @outcomes.map(outcome => outcome.lot) }

// One line of a day's delivery list.
pub data Pick { pantry: Text, food: Text, use_by: Day, cases: Cases }

pub fn Plan.picks_on(self, day: Day) -> List<Pick> {
  // It gives each pantry just the cases of each food and date that the plan sends it that day.
  claim every line: Pick {
    listed_cases(result, line) == planned_cases(@outcomes, @area.routes, day, line)
  }

  // No line sends a truck to a pantry that isn't expecting one, or with food that it can't use.
  claim every pick in result {
    any route in @area.routes { is_welcome(pick, route, day) }
  }

  var picks = List<Pick>()
  for outcome in @outcomes {
    for shipment in outcome.shipments {
      if shipment.delivery.day != day { continue }
      pantry = @area.routes[shipment.delivery.route].pantry
      picks.push(Pick {
        pantry,
        food: outcome.lot.food,
        use_by: outcome.lot.use_by,
        cases: shipment.cases,
      })
    }
  }

  picks
}

// These two add up the cases that have the same pantry, food and date as `line`.
spec fn listed_cases(picks: [Pick], line: Pick) -> Int {
  picks.sum(pick => {
    is_alike = pick.pantry == line.pantry and pick.food == line.food and pick.use_by == line.use_by
    if is_alike { pick.cases } else { 0 }
  })
}

spec fn planned_cases(outcomes: [Outcome], routes: [Route], day: Day, line: Pick) -> Int {
  outcomes.sum(outcome => outcome.shipments.sum(each => {
    is_alike = routes.get(each.delivery.route) is some(route)
      and route.pantry == line.pantry
      and outcome.lot.food == line.food
      and outcome.lot.use_by == line.use_by
    if is_alike and each.delivery.day == day { each.cases } else { 0 }
  }))
}

spec fn is_welcome(pick: Pick, route: Route, day: Day) -> Bool {
  route.pantry == pick.pantry
    and route.weekdays.has(days.weekday(day))
    and 1 <= pick.cases <= route.cases
    and day + route.min_days_left <= pick.use_by
}

// Cases of a lot in the plan that would be wasted only because of a new load.
pub data Loss { lot: Lot, cases: Cases }

// The projection with one more load, which is at `position`. Unlike a plan, it may not fit.
pub type Trial {
  pub readonly outcomes: List<Outcome>,
  pub readonly position: Size,
  pub readonly losses: List<Loss>,
  pub readonly overflow: Overflow?,
}
  claim @position < @outcomes.size

pub fn Trial.load(self) -> read Outcome { @outcomes[@position] }

pub fn Trial.extra_waste(self) -> Int { @losses.sum(loss => loss.cases) }

pub fn Plan.try_adding(self, load: Lot) -> Trial {
  claim result.load().lot == load and result.outcomes.size == @outcomes.size + 1
  claim (result.overflow is none) == space.always_fits(result.outcomes, @area.pallets, @today)
  claim if result.overflow is some(over) {
    space.overfills(result.outcomes, @area.pallets, @today, over)
  }

  claim projection.is_projection(result.outcomes, @area.routes) and is_by_date(result.outcomes)
  claim lists_every_loss(result.losses, @outcomes, result.outcomes.without(result.position))
  claim every loss in result.losses { loss.cases > 0 }

  // On the same date, food that's already promised goes first.
  claim every later in result.outcomes[result.position + 1..] { load.use_by < later.lot.use_by }

  position = @outcomes.count(outcome => outcome.lot.use_by <= load.use_by)
  proof count_splits_by_date(@outcomes, load.use_by)
  var lots = @lots()
  lots.insert(position, load)
  outcomes = projection.project(lots, @area.routes)
  overflow = space.first_overflow(outcomes, @area.pallets, @today)

  var losses = List<Loss>()
  for i, before in @outcomes {
    after = outcomes[if i < position { i } else { i + 1 }]
    if after.wasted > before.wasted {
      losses.push(Loss { lot: before.lot, cases: after.wasted - before.wasted })
    }
  }

  Trial { outcomes, position, losses, overflow }
}

proof fn count_splits_by_date(outcomes: [Outcome], date: Day) {
  require is_by_date(outcomes)
  claim every i in 0..outcomes.size {
    (outcomes[i].lot.use_by <= date) == (i < outcomes.count(outcome => outcome.lot.use_by <= date))
  }
}

// Each lot that would waste more is listed with how much more, and the list adds up to just that.
spec fn lists_every_loss(losses: [Loss], before: [Outcome], after: [Outcome]) -> Bool {
  after.size == before.size
    and every i in 0..before.size { after[i].lot == before[i].lot }
    and every i in 0..before.size {
      extra = after[i].wasted - before[i].wasted
      extra <= 0 or any loss in losses { loss.lot == before[i].lot and loss.cases == extra }
    }
    and losses.sum(loss => loss.cases)
      == range_list(0, before.size).sum(i => max(after[i].wasted - before[i].wasted, 0))
}
