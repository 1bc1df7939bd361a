// The offer queue, with a plan for each storage area that isn't overfull. It's all worked out
// afresh from the sheets and the decisions whenever either changes.
part planning, queue, actions, lapses, promises

import time { Date }
import ./days { Day }
import ./decisions { Answer, Decision, Receipt }
import ./entry { Entry, Status }
import ./food { Area, Lot, Pallets }
import ./offer { Offer }
import ./plan { Plan, Trial }
import ./projection { Outcome }
import ./sheets { Problem, Sheets }
import ./space { Overflow }
import ./suggestion { Suggestion }
import ./words

// An area whose stock and received loads take up more spaces than it has, so that no plan could
// fit. Its `outcomes` only serve to say what has become of its food up to this morning.
pub data Overfull { area: Area, overflow: Overflow, outcomes: List<Outcome> }

type Outlook = planned(Plan) | overfull(Overfull)

pub type Desk {
  pub readonly sheets: Sheets,
  pub readonly decisions: List<Decision>,
  outlooks: List<Outlook>,  // one for each area, in the same order
  pub readonly queue: List<Entry>,
  decided: List<Entry>,  // one for each decision, in the same order
}
  claim stands_for(@decided, @decisions) and has_known_areas(@sheets, @decisions)
  // Each area is planned for just its count, and then its promised loads and those received since,
  // in the order of acceptance. A promise is left out only if its entry says so, and never to make
  // room for a newer one. An area has no plan only if the food that has come overfills it, and then
  // all its promises say so.
  claim @outlooks.size == @sheets.areas.size and every i in 0..@outlooks.size {
    is_outlook_for(@outlooks[i], @sheets.areas[i], @sheets, @decided)
  }
  // Every promise is in the queue, whatever has become of its row in offers.csv.
  claim every entry in @decided {
    if entry.status is :decided(:promised(_)) | :no_room(_, _) | :area_overfull(_) {
      @queue.has(entry)
    }
  }
  // It's there just once, wherever it has been moved to.
  claim every offered: Offer {
    promises_for(offered, @queue) == promises_made(offered, @decisions)
  }
  // Every received load is there too, until a count takes it in.
  claim every entry in @decided {
    every area in @sheets.areas {
      if added_load(entry, area, @sheets.today) is not none { @queue.has(entry) }
    }
  }
  // So is every offer that's listed there.
  claim every offered in @sheets.offers {
    any entry in @queue { entry.offer == offered }
  }
  // The queue makes up no decision, and never shows a decided offer as undecided.
  claim every entry in @queue { @decided.has(entry) or is_undecided(entry, @decided) }
  // An offer is open only if every promise for its area is in the plan.
  claim every entry in @queue {
    if entry.status is :open { has_no_flags(entry.offer.area, @decided) }
  }
  // It's blocked only by its own area.
  claim every entry in @queue {
    if entry.status is :blocked {
      not has_no_flags(entry.offer.area, @decided) or any outlook in @outlooks {
        outlook is :overfull(over) and over.area.name == entry.offer.area
      }
    }
  }

pub fn Desk.new(sheets: Sheets, decisions: List<Decision>) -> Desk {
  claim if succeeds { result.sheets == sheets and result.decisions == decisions }

  // No amount of food, in any area, shuts her out. Only a load whose area is missing is refused.
  claim succeeds == has_known_areas(sheets, decisions)

  var decided = decided_entries(sheets, decisions)
  outlooks = plan_areas(sheets, edit decided)
  prove every offered: Offer {
    promises_for(offered, decided) == promises_made(offered, decisions)
  } by {
    has_each_promise_once(offered, decided, decisions)
  }

  Desk { sheets, decisions, outlooks, queue: make_queue(sheets, decided, outlooks), decided }
}

fn overfull_area_for(offered: Offer, outlooks: [Outlook]) -> read Overfull? {
  from outlooks

  for outlook in outlooks {
    if outlook is :overfull(over) and over.area.name == offered.area { return over }
  }

  none
}

pub fn Desk.plans(self) -> List<read Plan> {
  claim every area_plan: Plan { result.has(area_plan) == @outlooks.has(:planned(area_plan)) }

  var plans = List<read Plan>()
  for outlook in @outlooks {
    if outlook is :planned(area_plan) { plans.push(area_plan) }
  }

  plans
}

pub fn Desk.overfull_areas(self) -> List<read Overfull> {
  claim every over: Overfull { result.has(over) == @outlooks.has(:overfull(over)) }

  var areas = List<read Overfull>()
  for outlook in @outlooks {
    if outlook is :overfull(over) { areas.push(over) }
  }

  areas
}

// The lots of the area at this position in storage.csv, from its count on, even if it's overfull.
pub fn Desk.outcomes_at(self, position: Size) -> [Outcome] {
  require position < @outlooks.size

  // Each lot that was counted, or received since and before today, is there exactly once. No other
  // lot is there as if it had come.
  claim every lot: Lot {
    if lot.is_on_hand or lot.arrives < @sheets.today {
      result.map(outcome => outcome.lot).count_of(lot)
        == food_that_has_come(@sheets, @sheets.areas[position], @decided).count_of(lot)
    }
  } by {
    has_each_lot_once(@outlooks[position], @sheets.areas[position], @sheets, @decided, lot)
  }

  claim projection.is_projection(result, @sheets.areas[position].routes)

  match @outlooks[position] {
    :planned(area_plan) => area_plan.outcomes
    :overfull(over) => over.outcomes
  }
}

pub fn Overfull.describe(self) -> Text { "{@area.name} is overfull, with {@figures()}." }

fn Overfull.figures(self) -> Text {
  "{words.pallets(@overflow.pallets)} in {@area.pallets.with_noun("space", "spaces")}"
}

pub fn Desk.is_overfull(self, offered: Offer) -> Bool {
  overfull_area_for(offered, @outlooks) is not none
}

// Only for an offer whose area isn't overfull.
pub fn Desk.plan_for(self, offered: Offer) -> read Plan {
  from self

  for outlook in @outlooks {
    if outlook is :planned(area_plan) and area_plan.area.name == offered.area { return area_plan }
  }

  panic("the offer's area has a plan")
}

// The plan that an open offer is tried against.
fn Desk.plan_to_try(self, offered: Offer) -> read Plan {
  from self
  require @queue.any(entry => entry.offer == offered and entry.status is :open)

  // No suggestion or trial leaves out a load that's promised for its area.
  claim result.area.name == offered.area
  claim every decision in @decisions {
    if decision.offer.area == offered.area and decision.answer is :promised(pallets) {
      any outcome in result.outcomes {
        outcome.lot == expected_load(decision.offer, decision.moved_to, pallets, @sheets.today)
      }
    }
  }

  area_plan = @plan_for(offered)
  proof food_has_every_promise(@sheets, area_plan.area, @decided)
  prove every lot in food_for(@sheets, area_plan.area, @decided) {
    any outcome in area_plan.outcomes { outcome.lot == lot }
  }

  prove every decision in @decisions {
    if decision.offer.area == offered.area and decision.answer is :promised(pallets) {
      food_for(@sheets, area_plan.area, @decided)
        .has(expected_load(decision.offer, decision.moved_to, pallets, @sheets.today))
    }
  }

  area_plan
}

pub fn Desk.suggest(self, offered: Offer) -> Suggestion {
  suggestion.suggest(@plan_to_try(offered), offered)
}

pub fn Desk.trial(self, offered: Offer, pallets: Pallets) -> Trial {
  @plan_to_try(offered).try_adding(offered.load(pallets))
}

// The offer that each lot in one of the desk's plans came from, or none for the counted stock.
pub fn Desk.offers_in(self, area_plan: Plan) -> List<read Offer?> {
  from self

  // A plan has its loads by date, and then in order of acceptance.
  turns = List
    .filled_by(@decided.size, turn => turn)
    .filter_map(
      turn => @decided[turn].planned_load(area_plan.area, @sheets.today)
        .map(load => (load.use_by, turn))
    )
    .sorted()
  var offers = List<read Offer?>(), seen = 0
  for outcome in area_plan.outcomes {
    if outcome.lot.is_on_hand {
      offers.push(none)
    } else {
      offers.push(@decided[turns[seen].1].offer)
      seen += 1
    }
  }

  offers
}

// Finds an offer's load among its plan's outcomes.
pub fn Desk.position_in_plan(self, offered: Offer) -> Size? {
  if not @sheets.has_area(offered.area) or @is_overfull(offered) { return none }
  @offers_in(@plan_for(offered)).find_where(each => each == offered)
}
