// The offer queue, with a plan for each storage area that isn't overfull. It's all worked out
// afresh from the sheets and the decisions whenever either changes.
part planning, queue, promises

import time { Date }
import ./days { Day }
import ./decisions { Answer, Decision, Receipt }
import ./entry { Entry, Status }
import ./food { Area, Lot, Pallets }
import ./offer { Offer }
import ./plan { Plan, Trial }
import ./projection { Outcome }
import ./sheets { Problem, Sheets }
import ./space { Overflow }
import ./suggestion { Suggestion }

// An area whose stock and received loads take up more spaces than it has, so that no plan could
// fit. Its `outcomes` only serve to say what has become of its food up to this morning.
pub data Overfull { area: Area, overflow: Overflow, outcomes: List<Outcome> }

type Outlook = planned(Plan) | overfull(Overfull)

pub type Desk {
  pub readonly sheets: Sheets,
  pub readonly decisions: List<Decision>,
  outlooks: List<Outlook>,  // one for each area, in the same order
  pub readonly queue: List<Entry>,
  decided: List<Entry>,  // one for each decision, in the same order
}
  claim stands_for(@decided, @decisions) and has_known_areas(@sheets, @decisions)
  // Each area is planned for just its count, and then its promised loads and those received since,
  // in the order of acceptance. A promise is left out only if its entry says so, and never to make
  // room for a newer one. An area has no plan only if the food that has come overfills it, and then
  // all its promises say so.
  claim @outlooks.size == @sheets.areas.size and every i in 0..@outlooks.size {
    is_outlook_for(@outlooks[i], @sheets.areas[i], @sheets, @decided)
  }
  // Every promise is in the queue, whatever has become of its row in offers.csv.
  claim every entry in @decided {
    if entry.status is :decided(:promised(_)) | :no_room(_, _) | :area_overfull(_) {
      @queue.has(entry)
    }
  }
  // It's there just once, wherever it has been moved to.
  claim every offered: Offer {
    promises_for(offered, @queue) == promises_made(offered, @decisions)
  }
  // Every received load is there too, until a count takes it in.
  claim every entry in @decided {
    every area in @sheets.areas {
      if added_load(entry, area, @sheets.today) is not none { @queue.has(entry) }
    }
  }
  // So is every offer that's listed there.
  claim every offered in @sheets.offers {
    any entry in @queue { entry.offer == offered }
  }
  // The queue makes up no decision, and never shows a decided offer as undecided.
  claim every entry in @queue { @decided.has(entry) or is_undecided(entry, @decided) }
  // An offer is open only if every promise for its area is in the plan.
  claim every entry in @queue {
    if entry.status is :open { has_no_flags(entry.offer.area, @decided) }
  }
  // It's blocked only by its own area.
  claim every entry in @queue {
    if entry.status is :blocked {
      not has_no_flags(entry.offer.area, @decided) or any outlook in @outlooks {
        outlook is :overfull(over) and over.area.name == entry.offer.area
      }
    }
  }

pub fn Desk.new(sheets: Sheets, decisions: List<Decision>) -> Desk {
  claim if succeeds { result.sheets == sheets and result.decisions == decisions }

  // No amount of food, in any area, shuts her out. Only a load whose area is missing is refused.
  claim succeeds == has_known_areas(sheets, decisions)

  var decided = decided_entries(sheets, decisions)
  outlooks = plan_areas(sheets, edit decided)
  prove every offered: Offer {
    promises_for(offered, decided) == promises_made(offered, decisions)
  } by {
    has_each_promise_once(offered, decided, decisions)
  }

  Desk { sheets, decisions, outlooks, queue: make_queue(sheets, decided, outlooks), decided }
}

fn overfull_area_for(offered: Offer, outlooks: [Outlook]) -> read Overfull? {
  from outlooks

  for outlook in outlooks {
    if outlook is :overfull(over) and over.area.name == offered.area { return over }
  }

  none
}

pub fn Desk.plans(self) -> List<read Plan> {
  claim every area_plan: Plan { result.has(area_plan) == @outlooks.has(:planned(area_plan)) }

  var plans = List<read Plan>()
  for outlook in @outlooks {
    if outlook is :planned(area_plan) { plans.push(area_plan) }
  }

  plans
}

pub fn Desk.overfull_areas(self) -> List<read Overfull> {
  claim every over: Overfull { result.has(over) == @outlooks.has(:overfull(over)) }

  var areas = List<read Overfull>()
  for outlook in @outlooks {
    if outlook is :overfull(over) { areas.push(over) }
  }

  areas
}

// The lots of the area at this position in storage.csv, from its count on, even if it's overfull.
pub fn Desk.outcomes_at(self, position: Size) -> [Outcome] {
  require position < @outlooks.size

  // Each lot that was counted, or received since and before today, is there exactly once. No other
  // lot is there as if it had come.
  claim every lot: Lot {
    if lot.is_on_hand or lot.arrives < @sheets.today {
      result.map(outcome => outcome.lot).count_of(lot)
        == food_that_has_come(@sheets, @sheets.areas[position], @decided).count_of(lot)
    }
  } by {
    has_each_lot_once(@outlooks[position], @sheets.areas[position], @sheets, @decided, lot)
  }

  claim projection.is_projection(result, @sheets.areas[position].routes)

  match @outlooks[position] {
    :planned(area_plan) => area_plan.outcomes
    :overfull(over) => over.outcomes
  }
}

pub fn Overfull.describe(self) -> Text { "{@area.name} is overfull, with {@figures()}." }

fn Overfull.figures(self) -> Text {
  "{@overflow.pallets.with_noun("pallet", "pallets")} in {@area.pallets.with_noun("space", "spaces")}"
}

pub fn Desk.is_overfull(self, offered: Offer) -> Bool {
  overfull_area_for(offered, @outlooks) is not none
}

// Only for an offer whose area isn't overfull.
pub fn Desk.plan_for(self, offered: Offer) -> read Plan {
  from self

  for outlook in @outlooks {
    if outlook is :planned(area_plan) and area_plan.area.name == offered.area { return area_plan }
  }

  panic("the offer's area has a plan")
}

// The plan that an open offer is tried against.
fn Desk.plan_to_try(self, offered: Offer) -> read Plan {
  from self
  require @queue.any(entry => entry.offer == offered and entry.status is :open)

  // No suggestion or trial leaves out a load that's promised for its area.
  claim result.area.name == offered.area
  claim every decision in @decisions {
    if decision.offer.area == offered.area and decision.answer is :promised(pallets) {
      any outcome in result.outcomes {
        outcome.lot == expected_load(decision.offer, decision.moved_to, pallets, @sheets.today)
      }
    }
  }

  area_plan = @plan_for(offered)
  proof food_has_every_promise(@sheets, area_plan.area, @decided)
  prove every lot in food_for(@sheets, area_plan.area, @decided) {
    any outcome in area_plan.outcomes { outcome.lot == lot }
  }

  prove every decision in @decisions {
    if decision.offer.area == offered.area and decision.answer is :promised(pallets) {
      food_for(@sheets, area_plan.area, @decided)
        .has(expected_load(decision.offer, decision.moved_to, pallets, @sheets.today))
    }
  }

  area_plan
}

pub fn Desk.suggest(self, offered: Offer) -> Suggestion {
  suggestion.suggest(@plan_to_try(offered), offered)
}

pub fn Desk.trial(self, offered: Offer, pallets: Pallets) -> Trial {
  @plan_to_try(offered).try_adding(offered.load(pallets))
}

// The offer that each lot in one of the desk's plans came from, or none for the counted stock.
pub fn Desk.offers_in(self, area_plan: Plan) -> List<read Offer?> {
  from self

  // A plan has its loads by date, and then in order of acceptance.
  turns = List
    .filled_by(@decided.size, turn => turn)
    .filter_map(
      turn => @decided[turn].planned_load(area_plan.area, @sheets.today)
        .map(load => (load.use_by, turn))
    )
    .sorted()
  var offers = List<read Offer?>(), seen = 0
  for outcome in area_plan.outcomes {
    if outcome.lot.is_on_hand {
      offers.push(none)
    } else {
      offers.push(@decided[turns[seen].1].offer)
      seen += 1
    }
  }

  offers
}

// Finds an offer's load among its plan's outcomes.
pub fn Desk.position_in_plan(self, offered: Offer) -> Size? {
  if not @sheets.has_area(offered.area) or @is_overfull(offered) { return none }
  @offers_in(@plan_for(offered)).find_where(each => each == offered)
}

// A load's decision that a later desk doesn't have. If it isn't gone, the same pallets are there,
// with another day or without this receipt.
pub data Lapse { had: Decision, is_gone: Bool }

// The promises, moves and receipts here that a later desk has lost.
pub fn Desk.lapses_in(self, later: Desk) -> List<Lapse> {
  // No promise, move or receipt is lost unless it's listed.
  claim every decision in @decisions {
    decision.answer is :referred(_)
      or result.any(lapse => lapse.had == decision)
      or any kept in later.decisions { carries_on(decision, kept, later.sheets) }
  }

  by_offer = index_by_offer(later.decisions)
  var lapses = List<Lapse>()
  for had in @decisions {
    // If an offer was decided under two spellings, one decision keeps its old one.
    if by_offer.get(had.offer) == had { continue }
    found = by_offer.get(later.sheets.respell(had.offer))
    if lapse_of(had, found) is some(lapse) { lapses.push(lapse) }
  }

  lapses
}

fn index_by_offer(made: [Decision]) -> Map<Offer, Decision> {
  claim every offered: Offer {
    if result.get(offered) is some(found) { found.offer == offered and made.has(found) }
  }

  var by_offer = Map<Offer, Decision>()
  for decision in made { by_offer[decision.offer] = decision }
  by_offer
}

fn lapse_of(had: Decision, found: read Decision?) -> Lapse? {
  pallets = try had.answer.pallets()
  kept = found else return Lapse { had, is_gone: true }
  if kept.answer.pallets() != pallets { return Lapse { had, is_gone: true } }

  // A promise loses nothing by being received.
  if kept.moved_to == had.moved_to and (had.answer is :promised(_) or kept.answer == had.answer) {
    return none
  }

  Lapse { had, is_gone: false }
}

pub type Action =
  | accept(pallets: Pallets)
  | refer(to: Text)
  | move(to: Date)
  | receive          // in an undated area
  | record(Receipt)  // in a dated one
  | undo

// Says why the action can't be taken, or returns none. Only `after` can tell if a receipt or
// a move fits.
pub fn Desk.objection(self, entry: Entry, action: Action) -> Text? {
  // In an undated area, stock.csv is this morning's count, and all of it may go out today.
  was_due_before_today = entry.due().day_number() < @sheets.today
  match (action, entry.status) {
    (:accept(pallets), :open) => @objection_to_load(entry.offer, pallets)
    (:accept(_), :blocked) => @what_to_settle(entry.offer)
    (:accept(_), :missed) => "Its arrival day has passed. Give it a new one in offers.csv."
    (:refer(_), :open | :blocked | :missed) => none
    (:accept(_) | :refer(_), _) => "This offer is decided. Press u to undo that first."
    (:move(_), _) if entry.promised_pallets() is none =>
      "Only a load that's promised, and not yet received, can be moved."
    (:move(day), _) if day.day_number() < @sheets.today => "The new day can't be before today."
    (:move(day), _) if day > entry.offer.use_by => "The new day can't be after its use-by date, {days.full_name(entry.offer.use_by.day_number())}."
    (:move(_), _) => none
    (:receive | :record(_), _) if entry.promised_pallets() is none =>
      "Only an accepted load can be marked as received."
    (:record(_), _) if not @sheets.is_dated(entry.offer.area) =>
      "Give {entry.offer.area} a date in storage.csv first."
    (:record(receipt), _) if receipt.day.day_number() > @sheets.today =>
      "The day it came can't be after today."
    (:record(_), _) => none
    (:receive, _) if @sheets.is_dated(entry.offer.area) =>
      "{entry.offer.area} now has a date in storage.csv. Press l, and then m to say what came."
    (:receive, _) if was_due_before_today => none
    (:receive, _) =>
      "Wait until the morning after it comes. Then add it to stock.csv, and press l and m."
    (:undo, :open | :blocked | :missed) => "There's no decision to undo."
    (:undo, _) => none
  }
}

// Says why no load can be added to this offer's area, and what to do about it.
pub fn Desk.what_to_settle(self, offered: Offer) -> Text {
  if overfull_area_for(offered, @outlooks) is some(over) {
    return "First settle {over.area.name}, which is overfull. Correct stock.csv or storage.csv, and press l."
  }

  stuck = @queue.first_where(entry => entry.is_left_out_of(offered.area))
    else panic("an area that isn't overfull is blocked only by a promise with no room")
  "First settle {stuck.offer.food} from {stuck.offer.donor}, which is promised but has no room."
}

fn Desk.objection_to_load(self, offered: Offer, pallets: Pallets) -> Text? {
  if not 1 <= pallets <= offered.pallets {
    return "Choose from 1 to {offered.pallets} pallets, or refer the offer."
  }

  overflow = try @trial(offered, pallets).overflow
  "That won't fit: {@describe_overflow(offered, overflow)}."
}

pub fn Desk.describe_overflow(self, offered: Offer, overflow: Overflow) -> Text {
  area = @plan_for(offered).area
  day = days.short_name(overflow.day, @sheets.today)
  "{area.name} would need {overflow.pallets} of {area.pallets} spaces on {day}"
}

// Returns the desk as it would be after the action.
pub fn Desk.after(self, entry: Entry, action: Action) -> Desk {
  // No other offer's decision is changed, dropped or put out of order.
  claim if succeeds {
    result.sheets == @sheets
      and apart_from(result.decisions, entry.offer) == apart_from(@decisions, entry.offer)
  }

  // A new answer replaces none, and comes after all the others.
  claim if succeeds and @queue.has(entry) and action is :accept(pallets) {
    result.decisions == @decisions + [Decision { offer: entry.offer, answer: :promised(pallets) }]
  }

  claim if succeeds and @queue.has(entry) and action is :refer(to) {
    result.decisions == @decisions + [Decision { offer: entry.offer, answer: :referred(to) }]
  }

  // A move changes only the day. The offer, which has the use-by date, is as it was.
  claim if succeeds and action is :move(day) {
    entry.status is :decided(:promised(pallets)) | :no_room(pallets, _) | :area_overfull(pallets)
      and is_changed_in_place(@decisions, result.decisions, Decision {
        offer: entry.offer,
        answer: :promised(pallets),
        moved_to: if day == entry.offer.arrives { none } else { day },
      })
      and @sheets.today <= day.day_number()
      and day <= entry.offer.use_by
  }

  // No truck is moved to a day when it can't unload, and none loses its room to a move.
  claim if succeeds and action is :move(_) {
    every left_out in result.queue {
      if left_out.status is :no_room(_, _) {
        left_out.offer != entry.offer and every had in @queue {
          had.offer != left_out.offer or had.status is not :decided(:promised(_))
        }
      }
    }
  }

  // A load keeps its pallets, its day and its turn when it's received, and when that's undone.
  claim if succeeds and action is :receive {
    entry.status is :decided(:promised(pallets)) | :no_room(pallets, _) | :area_overfull(pallets)
      and is_changed_in_place(@decisions, result.decisions, answered(entry, :received(pallets)))
  }

  claim if succeeds and action is :record(receipt) {
    entry.status is :decided(:promised(pallets)) | :no_room(pallets, _) | :area_overfull(pallets)
      and is_changed_in_place(
        @decisions,
        result.decisions,
        answered(entry, :came(pallets, receipt)),
      )
  }

  claim if succeeds
      and action is :undo
      and entry.status is :decided(:received(pallets) | :came(pallets, _)) {
    is_changed_in_place(@decisions, result.decisions, answered(entry, :promised(pallets)))
  }

  // Stock may go out today, so no load is handed over to the stock before it may go out itself.
  claim if succeeds {
    every decision in result.decisions {
      if decision.answer is :received(pallets) and not @decisions.has(decision) {
        Lot { ..decision.offer.load(pallets), arrives: decision.due().day_number() }.first_day_out()
          <= @sheets.today
      }
    }
  }

  // Nothing is recorded as having come after today. In a dated area, where she doesn't add loads to
  // stock.csv, no load is received without saying what came.
  claim if succeeds and action is :record(receipt) { receipt.day.day_number() <= @sheets.today }
  claim if succeeds and action is :receive {
    every area in @sheets.areas { area.name != entry.offer.area or area.counted is none }
  }

  // No receipt makes its area overfull.
  claim if succeeds and action is :record(_) and result.is_overfull(entry.offer) {
    @is_overfull(entry.offer)
  }

  // Only an undo removes a decision.
  claim if succeeds
      and action is :undo
      and entry.status is not :decided(:received(_) | :came(_, _)) {
    result.decisions == apart_from(@decisions, entry.offer)
  }

  if @objection(entry, action) is some(message) { fail Problem { message } }

  answer: Answer = match action {
    :accept(pallets) => :promised(pallets)
    :refer(to) => :referred(to)
    :move(_) => :promised(entry.promised_pallets() else panic("only a promise can be moved"))
    :receive => :received(entry.promised_pallets() else panic("only a promise can be received"))
    :record(receipt) =>
      :came(entry.promised_pallets() else panic("only a promise can be received"), receipt)
    :undo if entry.status is :decided(:received(pallets) | :came(pallets, _)) => :promised(pallets)
    :undo => return Desk.new(@sheets, @decisions.filter(decision => decision.offer != entry.offer))
  }

  moved_to: Date? = match action {
    :move(day) => if day == entry.offer.arrives { none } else { day }
    else => entry.moved_to
  }

  // A move or a receipt takes its promise's place, so that the load keeps its turn.
  var next = copy @decisions
  if next.find_where(decision => decision.offer == entry.offer) is some(at) {
    next[at] = Decision { offer: entry.offer, answer, moved_to }
  } else {
    next.push(Decision { offer: entry.offer, answer, moved_to })
  }

  changed = Desk.new(@sheets, next)
  if action is :record(_)
      and not @is_overfull(entry.offer)
      and overfull_area_for(entry.offer, changed.outlooks) is some(over) {
    fail Problem { message: "That won't fit: {over.area.name} would have {over.figures()}." }
  }

  if action is :move(_) { @refuse_lost_room(changed, entry.offer) }
  changed
}

// A load's new day is the newest promise of all, so it can't take another's room.
fn Desk.refuse_lost_room(self, later: Desk, moved: Offer) {
  for entry in later.decided {
    :no_room(_, overflow) = entry.status else continue
    if entry.offer == moved {
      fail Problem { message: "That won't fit: {later.describe_overflow(moved, overflow)}." }
    }

    if @decided.any(had => had.offer == entry.offer and had.status is :decided(:promised(_))) {
      fail Problem {
        message: "That won't fit: {entry.offer.food} from {entry.offer.donor} would lose its room, since {later.describe_overflow(entry.offer, overflow)}.",
      }
    }
  }
}
