// How many pallets of an offer to take.
import ./food { Lot, Pallets }
import ./offer { Offer }
import ./plan { Plan, Trial }
import ./space { Overflow }

pub type Harm =
  | overfills(Overflow)
  | crowds_out(cases: Int)  // food that's already promised would be wasted
  | spoils(cases: Int)      // some of the load itself would be wasted

fn worst_harm(plan: Plan, load: Lot) -> Harm? {
  claim (result is none) == is_harmless(plan, plan.try_adding(load))
  claim if result is some(harm) { is_worst_harm(harm, plan, plan.try_adding(load)) }

  trial = plan.try_adding(load)
  if trial.overflow is some(overflow) { return :overfills(overflow) }
  if not trial.losses.is_empty() { return :crowds_out(trial.extra_waste()) }
  if trial.load().wasted > 0 { return :spoils(trial.load().wasted) }
  none
}

// `harm_of_more` is what one more pallet would do, or none if the whole offer is suggested.
pub data Suggestion { pallets: Pallets, harm_of_more: Harm? }

// Finds the most pallets that do no harm. A larger load never leaves less of any lot in store on
// any day, so it never does less harm, and a binary search is enough.
pub fn suggest(plan: Plan, offer: Offer) -> Suggestion {
  claim result.pallets <= offer.pallets
  claim result.pallets == 0 or is_harmless(plan, plan.try_adding(offer.load(result.pallets)))
  claim if result.pallets < offer.pallets
      and plan.try_adding(offer.load(result.pallets + 1)) returns one_more {
    not is_harmless(plan, one_more)
      and result.harm_of_more is some(harm)
      and is_worst_harm(harm, plan, one_more)
  }

  claim (result.harm_of_more is none) == (result.pallets == offer.pallets)

  var harmless = 0, too_many = offer.pallets + 1
  var harm_of_more: Harm? = none
  while too_many - harmless > 1 {
    invariant harmless == 0 or is_harmless(plan, plan.try_adding(offer.load(harmless)))
    invariant if harm_of_more is some(harm) {
      not is_harmless(plan, plan.try_adding(offer.load(too_many)))
        and is_worst_harm(harm, plan, plan.try_adding(offer.load(too_many)))
    }

    middle = (harmless + too_many) / 2
    if worst_harm(plan, offer.load(middle)) is some(harm) {
      (too_many, harm_of_more) = (middle, harm)
    } else {
      harmless = middle
    }
  }

  Suggestion { pallets: harmless, harm_of_more }
}

// The load fits from today on, all of it is sent, and no lot in the plan wastes more.
spec fn is_harmless(plan: Plan, trial: Trial) -> Bool {
  load = trial.outcomes[trial.position]
  others = trial.outcomes.without(trial.position)
  space.always_fits(trial.outcomes, plan.area.pallets, plan.today)
    and load.shipments.sum(shipment => shipment.cases) == load.lot.cases
    and others.size == plan.outcomes.size
    and every i in 0..others.size { others[i].wasted <= plan.outcomes[i].wasted }
}

// The trial does this harm, by just this amount, and none that's listed above it in Harm.
spec fn is_worst_harm(harm: Harm, plan: Plan, trial: Trial) -> Bool {
  others = trial.outcomes.without(trial.position)
  if others.size != plan.outcomes.size { return false }
  fits = space.always_fits(trial.outcomes, plan.area.pallets, plan.today)
  extra_waste =
    range_list(0, others.size).sum(i => max(others[i].wasted - plan.outcomes[i].wasted, 0))
  match harm {
    :overfills(over) => space.overfills(trial.outcomes, plan.area.pallets, plan.today, over)
    :crowds_out(cases) => fits and cases > 0 and cases == extra_waste
    :spoils(cases) =>
      fits and extra_waste == 0 and cases > 0 and cases == trial.outcomes[trial.position].wasted
  }
}
