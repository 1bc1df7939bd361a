// The offer queue, with a plan for each storage area. It's all worked out afresh from the sheets
// and the decisions whenever either changes.
part promises

import ./days { Day }
import ./decisions { Answer, Decision }
import ./food { Area, Lot, Pallets }
import ./offer { Offer }
import ./plan { Plan, Trial }
import ./sheets { Problem, Sheets }
import ./space { Overflow }
import ./suggestion { Suggestion }

pub type Status =
  | open
  | missed  // its arrival day went by with no decision
  | decided(Answer)
  | no_room(promised: Pallets, Overflow)  // the sheets have changed, and it's left out of the plan

// `is_listed` is false for a promise whose row has gone from offers.csv.
pub data Entry { offer: Offer, status: Status, is_listed: Bool }

pub type Desk {
  pub readonly sheets: Sheets,
  pub readonly decisions: List<Decision>,
  pub readonly plans: List<Plan>,
  pub readonly queue: List<Entry>,
  decided: List<Entry>,  // one for each decision, in the same order
}
  claim stands_for(@decided, @decisions) and has_known_areas(@sheets, @decisions)
  // Each area is planned for just its stock and its promised loads, in the order of acceptance. A
  // promise is left out only if its entry says so, and never to make room for a newer one.
  claim @plans.size == @sheets.areas.size and every i in 0..@plans.size {
    @plans[i].area == @sheets.areas[i] and keeps_promises(@plans[i], @sheets, @decided)
  }
  // Every promise is in the queue, whatever has become of its row in offers.csv.
  claim every entry in @decided {
    if entry.status is :decided(:promised(_)) | :no_room(_, _) { @queue.has(entry) }
  }
  // So is every offer that's listed there.
  claim every offered in @sheets.offers {
    any entry in @queue { entry.offer == offered }
  }
  // The queue makes up no decision, and never shows a decided offer as undecided.
  claim every entry in @queue { @decided.has(entry) or is_undecided(entry, @decided) }

pub fn Desk.new(sheets: Sheets, decisions: List<Decision>) -> Desk {
  claim if succeeds { result.sheets == sheets and result.decisions == decisions }

  // No amount of food, in any area, shuts her out. Only a promise whose area is missing is refused.
  claim succeeds == has_known_areas(sheets, decisions)

  var decided = decided_entries(sheets, decisions)
  plans = plan_areas(sheets, edit decided)
  Desk { sheets, decisions, plans, queue: make_queue(sheets, decided), decided }
}

fn decided_entries(sheets: Sheets, made: [Decision]) -> List<Entry> {
  claim succeeds == has_known_areas(sheets, made)
  claim if succeeds {
    stands_for(result, made) and every entry in result {
      entry.status is :decided(_) and entry.is_listed == sheets.offers.has(entry.offer)
    }
  }

  var entries = List<Entry>()
  for Decision { offer: offered, answer } in made {
    if answer is :promised(_) and not sheets.areas.any(area => area.name == offered.area) {
      fail Problem {
        message: "storage.csv must list {offered.area}, where {offered.food} from {offered.donor} is promised a place",
      }
    }

    entries.push(Entry {
      offer: offered,
      status: :decided(answer),
      is_listed: sheets.offers.has(offered),
    })
  }

  entries
}

fn plan_areas(sheets: Sheets, edit decided: List<Entry>) -> List<Plan> {
  // Reading storage.csv refuses a name that's listed twice.
  require every j in 0..sheets.areas.size {
    every i in 0..j { sheets.areas[i].name != sheets.areas[j].name }
  }

  proved require every entry in decided { entry.status is :decided(_) }
  claim only_flags_promises(old decided, decided)
  claim if succeeds {
    result.size == sheets.areas.size and every i in 0..result.size {
      result[i].area == sheets.areas[i] and keeps_promises(result[i], sheets, decided)
    }
  }

  claim if fails {
    any area in sheets.areas { is_overstocked(sheets, area) }
  }

  var plans = List<Plan>()
  for at, area in sheets.areas {
    invariant plans.size == at and only_flags_promises(old decided, decided)
    invariant every i in 0..at {
      plans[i].area == sheets.areas[i] and keeps_promises(plans[i], sheets, decided)
    }

    invariant every i in at..sheets.areas.size { has_no_flags(sheets.areas[i], decided) }

    spec before = decided
    area_plan = plan_area(sheets, area, edit decided)
    prove every i in 0..at { keeps_promises(plans[i], sheets, decided) } by {
      plan_ignores_other_areas(plans[i], sheets, before, decided)
    }

    plans.push(area_plan)
  }

  plans
}

// Plans the area's stock and promised loads. If they no longer all fit, older promises come first.
fn plan_area(sheets: Sheets, area: Area, edit decided: List<Entry>) -> Plan {
  proved require has_no_flags(area, decided)
  claim only_flags_promises(old decided, decided)
  claim every i in 0..decided.size {
    decided[i].offer.area == area.name or decided[i] == (old decided)[i]
  }

  claim if succeeds {
    result.area == area and keeps_promises(result, sheets, decided)
  }

  claim if fails { is_overstocked(sheets, area) }

  var lots = sheets.stock.filter(stock => stock.area == area.name).map(stock => stock.lot)
  {
    return Plan.new(area, with_promised_loads(lots, sheets, area, decided))
  } catch Overflow(_) {}

  var fitting = Plan.new(area, lots) catch overflow {
    fail Problem {
      message: "stock.csv puts {overflow.pallets} pallets in {area.name}, but storage.csv says that it holds {area.pallets}",
    }
  }

  for at in 0..decided.size {
    invariant only_flags_promises(old decided, decided)
    invariant every i in 0..decided.size {
      (i < at and decided[i].offer.area == area.name) or decided[i] == (old decided)[i]
    }

    invariant lots == food_for(sheets, area, decided[..at])
    invariant fitting.area == area and plan.is_in_turn(fitting.outcomes, lots)
    invariant every i in 0..at { is_treated_fairly(decided[i], decided[..i], sheets, area) }

    load = decided[at].promised_load(area, sheets.today) else continue
    fitting = Plan.new(area, copy lots + [load]) catch overflow {
      decided[at].status = :no_room(load.cases / load.cases_per_pallet, overflow)
      continue
    }

    lots.push(load)
  }

  fitting
}

fn with_promised_loads(
  take lots: List<Lot>,
  sheets: Sheets,
  area: Area,
  decided: [Entry],
) -> List<Lot> {
  proved require lots == stock_in(sheets, area)
  claim result == food_for(sheets, area, decided)

  for at, entry in decided {
    invariant lots == food_for(sheets, area, decided[..at])

    if entry.promised_load(area, sheets.today) is some(load) { lots.push(load) }
  }

  lots
}

// A load that's overdue is expected today, until it's marked as received.
fn Entry.promised_load(self, area: Area, today: Day) -> Lot? {
  :decided(:promised(pallets)) = @status else return none
  if @offer.area != area.name { return none }
  load = @offer.load(pallets)
  Lot { ..load, arrives: max(load.arrives, today) }
}

fn make_queue(sheets: Sheets, decided: [Entry]) -> List<Entry> {
  proved require every entry in decided { entry.is_listed == sheets.offers.has(entry.offer) }
  claim every entry in decided {
    if entry.status is :decided(:promised(_)) | :no_room(_, _) { result.has(entry) }
  }

  claim every entry in result { decided.has(entry) or is_undecided(entry, decided) }
  claim every offered in sheets.offers {
    any entry in result { entry.offer == offered }
  }

  var queue = decided.filter(entry => entry.is_listed or entry.promised_pallets() is not none)
  for offered in sheets.offers {
    if decided.any(entry => entry.offer == offered) { continue }
    status: Status = if offered.arrives.day_number() < sheets.today { :missed } else { :open }
    queue.push(Entry { offer: offered, status, is_listed: true })
  }

  // The order doesn't depend on the status, so an offer keeps its place when it's decided.
  queue.sort_by(entry => (entry.offer.arrives, sheets.offers.find(entry.offer) else -1))
  queue
}

pub fn Desk.plan_for(self, offered: Offer) -> read Plan {
  @plans.first_where(each => each.area.name == offered.area)
    else panic("every offer in the queue has a known area")
}

pub fn Desk.suggest(self, offered: Offer) -> Suggestion {
  suggestion.suggest(@plan_for(offered), offered)
}

pub fn Desk.trial(self, offered: Offer, pallets: Pallets) -> Trial {
  @plan_for(offered).try_adding(offered.load(pallets))
}

// Finds a promised load among its plan's outcomes, where equal loads are in order of acceptance.
pub fn Desk.position_in_plan(self, entry: Entry) -> Size? {
  area_plan = @plan_for(entry.offer)
  load = try entry.promised_load(area_plan.area, @sheets.today)
  twins = @decided.filter(each => each.promised_load(area_plan.area, @sheets.today) == load)
  var earlier = try twins.find_where(twin => twin.offer == entry.offer)
  for position, outcome in area_plan.outcomes {
    if outcome.lot != load { continue }
    if earlier == 0 { return position }
    earlier -= 1
  }

  panic("a promised load that has room is in the plan")
}

// The loads promised here that a later desk neither expects nor has received, with their pallets.
pub fn Desk.promises_missing_from(self, later: Desk) -> List<(Offer, Pallets)> {
  @decisions.filter_map(decision => {
    :promised(pallets) = decision.answer else return none
    offered = later.sheets.respell(decision.offer)
    kept = later.decisions.first_where(each => each.offer == offered)?.answer
    if kept == :promised(pallets) or kept == :received(pallets) { return none }
    some((copy decision.offer, pallets))
  })
}

pub type Action = accept(pallets: Pallets) | refer(to: Text) | receive | undo

// Says why the action can't be taken, or returns none if it can.
pub fn Desk.objection(self, entry: Entry, action: Action) -> Text? {
  // stock.csv is this morning's count, and all of it may go out today.
  was_due_before_today = entry.offer.arrives.day_number() < @sheets.today
  match (action, entry.status) {
    (:accept(pallets), :open) => @objection_to_load(entry.offer, pallets)
    (:accept(_), :missed) => "Its arrival day has passed. Give it a new one in offers.csv."
    (:refer(_), :open | :missed) => none
    (:accept(_) | :refer(_), _) => "This offer is decided. Press u to undo that first."
    (:receive, :decided(:promised(_)) | :no_room(_, _)) if was_due_before_today => none
    (:receive, :decided(:promised(_)) | :no_room(_, _)) =>
      "Wait until the morning after it comes. Then add it to stock.csv, and press l and m."
    (:receive, _) => "Only an accepted load can be marked as received."
    (:undo, :open | :missed) => "There's no decision to undo."
    (:undo, _) => none
  }
}

fn Desk.objection_to_load(self, offered: Offer, pallets: Pallets) -> Text? {
  if not 1 <= pallets <= offered.pallets {
    return "Choose from 1 to {offered.pallets} pallets, or refer the offer."
  }

  // The plan leaves such a load out, so a trial wouldn't show the harm to it.
  if @queue.first_where(
    entry => entry.status is :no_room(_, _) and entry.offer.area == offered.area
  ) is some(stuck) {
    return "First settle {stuck.offer.food} from {stuck.offer.donor}, which is promised but has no room."
  }

  overflow = try @trial(offered, pallets).overflow
  "That won't fit: {@describe_overflow(offered, overflow)}."
}

pub fn Desk.describe_overflow(self, offered: Offer, overflow: Overflow) -> Text {
  area = @plan_for(offered).area
  day = days.short_name(overflow.day, @sheets.today)
  "{area.name} would need {overflow.pallets} of {area.pallets} spaces on {day}"
}

// Returns the desk as it would be after the action.
pub fn Desk.after(self, entry: Entry, action: Action) -> Desk {
  // No other offer's decision is changed, dropped or put out of order.
  claim if succeeds {
    result.sheets == @sheets
      and apart_from(result.decisions, entry.offer) == apart_from(@decisions, entry.offer)
  }

  // A new answer replaces none, and comes after all the others.
  claim if succeeds and @queue.has(entry) and action is :accept(pallets) {
    result.decisions == @decisions + [Decision { offer: entry.offer, answer: :promised(pallets) }]
  }

  claim if succeeds and @queue.has(entry) and action is :refer(to) {
    result.decisions == @decisions + [Decision { offer: entry.offer, answer: :referred(to) }]
  }

  // A load keeps its pallets and its turn when it's received, and when that's undone.
  claim if succeeds and action is :receive {
    entry.status is :decided(:promised(pallets)) | :no_room(pallets, _)
      and is_changed_in_place(@decisions, result.decisions, entry.offer, :received(pallets))
  }

  claim if succeeds and action is :undo and entry.status is :decided(:received(pallets)) {
    is_changed_in_place(@decisions, result.decisions, entry.offer, :promised(pallets))
  }

  // Stock may go out today, so no load is handed over to the stock before it may go out itself.
  claim if succeeds {
    every decision in result.decisions {
      if decision.answer is :received(pallets) and not @decisions.has(decision) {
        decision.offer.load(pallets).first_day_out() <= @sheets.today
      }
    }
  }

  // Only an undo removes a decision.
  claim if succeeds and action is :undo and entry.status is not :decided(:received(_)) {
    result.decisions == apart_from(@decisions, entry.offer)
  }

  if @objection(entry, action) is some(message) { fail Problem { message } }

  answer: Answer = match action {
    :accept(pallets) => :promised(pallets)
    :refer(to) => :referred(to)
    :receive => :received(entry.promised_pallets() else panic("only a promise can be received"))
    :undo if entry.status is :decided(:received(pallets)) => :promised(pallets)
    :undo => return Desk.new(@sheets, @decisions.filter(decision => decision.offer != entry.offer))
  }

  // A receipt takes its promise's place, so that undoing it gives the load its turn back.
  var next = copy @decisions
  if next.find_where(decision => decision.offer == entry.offer) is some(at) {
    next[at] = Decision { offer: entry.offer, answer }
  } else {
    next.push(Decision { offer: entry.offer, answer })
  }

  Desk.new(@sheets, next)
}

// The pallets that the donor expects to deliver, whether or not there's still room for them.
pub fn Entry.promised_pallets(self) -> Pallets? {
  match @status {
    :decided(:promised(pallets)) | :no_room(pallets, _) => pallets
    else => none
  }
}
