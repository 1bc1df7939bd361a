// The offer queue, with a plan for each storage area. It's all worked out afresh from the sheets
// and the decisions whenever either changes.
import ./days { Day }
import ./decisions { Answer, Decision }
import ./food { Area, Lot, Pallets }
import ./offer { Offer }
import ./plan { Plan, Trial }
import ./sheets { Problem, Sheets }
import ./space { Overflow }
import ./suggestion { Suggestion }

pub type Status =
  | open
  | missed  // its arrival day went by with no decision
  | decided(Answer)
  | no_room(promised: Pallets, Overflow)  // the sheets have changed, and it's left out of the plan

// `is_listed` is false for a promise whose row has gone from offers.csv.
pub data Entry { offer: Offer, status: Status, is_listed: Bool }

pub type Desk {
  pub readonly sheets: Sheets,
  pub readonly decisions: List<Decision>,
  pub readonly plans: List<Plan> = [],
  pub readonly queue: List<Entry> = [],
}

pub fn Desk.new(sheets: Sheets, decisions: List<Decision>) -> Desk {
  var desk = Desk { sheets, decisions }
  for decision in decisions { desk.queue_decided(decision) }
  for area in sheets.areas { desk.plan_area(area) }
  for offered in sheets.offers {
    if not decisions.any(decision => decision.offer == offered) { desk.queue_undecided(offered) }
  }

  // The order doesn't depend on the status, so an offer keeps its place when it's decided.
  desk.queue.sort_by(entry => (entry.offer.arrives, sheets.offers.find(entry.offer) else -1))
  desk
}

fn Desk.queue_decided(edit self, decision: Decision) {
  offered = decision.offer
  is_promised = decision.answer is :promised(_)
  if is_promised and not @sheets.areas.any(area => area.name == offered.area) {
    fail Problem {
      message: "storage.csv must list {offered.area}, where {offered.food} from {offered.donor} is promised a place",
    }
  }

  is_listed = @sheets.offers.has(offered)
  if is_listed or is_promised {
    @queue.push(Entry { offer: offered, status: :decided(decision.answer), is_listed })
  }
}

// Plans the area's stock and promised loads. If they no longer all fit, older promises come first.
fn Desk.plan_area(edit self, area: Area) {
  today = @sheets.today
  var lots = @sheets.stock.filter(stock => stock.area == area.name).map(stock => stock.lot)
  loads = @queue.filter_map(entry => entry.promised_load(area, today))
  { return @plans.push(Plan.new(area, lots + loads)) } catch Overflow(_) {}

  var fitting = Plan.new(area, lots) catch overflow {
    fail Problem {
      message: "stock.csv puts {overflow.pallets} pallets in {area.name}, but storage.csv says that it holds {area.pallets}",
    }
  }

  for edit entry in @queue {
    load = entry.promised_load(area, today) else continue
    fitting = Plan.new(area, copy lots + [load]) catch overflow {
      entry.status = :no_room(load.cases / load.cases_per_pallet, overflow)
      continue
    }

    lots.push(load)
  }

  @plans.push(fitting)
}

// A load that's overdue is expected today, until it's marked as received.
fn Entry.promised_load(self, area: Area, today: Day) -> Lot? {
  :decided(:promised(pallets)) = @status else return none
  if @offer.area != area.name { return none }
  load = @offer.load(pallets)
  Lot { ..load, arrives: max(load.arrives, today) }
}

fn Desk.queue_undecided(edit self, offered: Offer) {
  status: Status = if offered.arrives.day_number() < @sheets.today { :missed } else { :open }
  @queue.push(Entry { offer: offered, status, is_listed: true })
}

pub fn Desk.plan_for(self, offered: Offer) -> read Plan {
  @plans.first_where(each => each.area.name == offered.area)
    else panic("every offer in the queue has a known area")
}

pub fn Desk.suggest(self, offered: Offer) -> Suggestion {
  suggestion.suggest(@plan_for(offered), offered)
}

pub fn Desk.trial(self, offered: Offer, pallets: Pallets) -> Trial {
  @plan_for(offered).try_adding(offered.load(pallets))
}

// Finds a promised load among its plan's outcomes, where equal loads are in order of acceptance.
pub fn Desk.position_in_plan(self, entry: Entry) -> Size? {
  area_plan = @plan_for(entry.offer)
  load = try entry.promised_load(area_plan.area, @sheets.today)
  twins = @queue.filter(each => each.promised_load(area_plan.area, @sheets.today) == load)
  in_order = @decisions.filter(decision => twins.any(twin => twin.offer == decision.offer))
  var earlier = try in_order.find_where(decision => decision.offer == entry.offer)
  for position, outcome in area_plan.outcomes {
    if outcome.lot != load { continue }
    if earlier == 0 { return position }
    earlier -= 1
  }

  panic("a promised load that has room is in the plan")
}

pub type Action = accept(pallets: Pallets) | refer(to: Text) | receive | undo

// Says why the action can't be taken, or returns none if it can.
pub fn Desk.objection(self, entry: Entry, action: Action) -> Text? {
  is_due = entry.offer.arrives.day_number() <= @sheets.today
  match (action, entry.status) {
    (:accept(pallets), :open) => @objection_to_load(entry.offer, pallets)
    (:accept(_), :missed) => "Its arrival day has passed. Give it a new one in offers.csv."
    (:refer(_), :open | :missed) => none
    (:accept(_) | :refer(_), _) => "This offer is decided. Press u to undo that first."
    (:receive, :decided(:promised(_)) | :no_room(_, _)) if is_due => none
    (:receive, _) => "Only an accepted load that's due can be marked as received."
    (:undo, :open | :missed) => "There's no decision to undo."
    (:undo, _) => none
  }
}

fn Desk.objection_to_load(self, offered: Offer, pallets: Pallets) -> Text? {
  if not 1 <= pallets <= offered.pallets {
    return "Choose from 1 to {offered.pallets} pallets, or refer the offer."
  }

  // The plan leaves such a load out, so a trial wouldn't show the harm to it.
  if @queue.first_where(
    entry => entry.status is :no_room(_, _) and entry.offer.area == offered.area
  ) is some(stuck) {
    return "First settle {stuck.offer.food} from {stuck.offer.donor}, which is promised but has no room."
  }

  overflow = try @trial(offered, pallets).overflow
  "That won't fit: {@describe_overflow(offered, overflow)}."
}

pub fn Desk.describe_overflow(self, offered: Offer, overflow: Overflow) -> Text {
  area = @plan_for(offered).area
  day = days.short_name(overflow.day, @sheets.today)
  "{area.name} would need {overflow.pallets} of {area.pallets} spaces on {day}"
}

// Returns the desk as it would be after the action.
pub fn Desk.after(self, entry: Entry, action: Action) -> Desk {
  if @objection(entry, action) is some(message) { fail Problem { message } }

  answer: Answer = match action {
    :accept(pallets) => :promised(pallets)
    :refer(to) => :referred(to)
    :receive => :received(entry.promised_pallets() else panic("only a promise can be received"))
    :undo if entry.status is :decided(:received(pallets)) => :promised(pallets)
    :undo => return Desk.new(@sheets, @decisions.filter(decision => decision.offer != entry.offer))
  }

  // A receipt takes its promise's place, so that undoing it gives the load its turn back.
  var next = copy @decisions
  if next.find_where(decision => decision.offer == entry.offer) is some(at) {
    next[at] = Decision { offer: entry.offer, answer }
  } else {
    next.push(Decision { offer: entry.offer, answer })
  }

  Desk.new(@sheets, next)
}

// The pallets that the donor expects to deliver, whether or not there's still room for them.
pub fn Entry.promised_pallets(self) -> Pallets? {
  match @status {
    :decided(:promised(pallets)) | :no_room(pallets, _) => pallets
    else => none
  }
}
