// What the coordinator can do with an offer: whether it's allowed, and the desk that results.
part of desk

pub type Action =
  | accept(pallets: Pallets)
  | refer(to: Text)
  | move(to: Date)
  | receive_undated
  | receive_dated(Receipt)
  | undo

// Says why the action can't be taken, or returns none. Only `after` can tell if a receipt or
// a move fits.
pub fn Desk.objection(self, entry: Entry, action: Action) -> Text? {
  // In an undated area, stock.csv is this morning's count, and all of it may go out today.
  was_due_before_today = entry.due().day_number() < @sheets.today
  match (action, entry.status) {
    (:accept(pallets), :open) => @objection_to_load(entry.offer, pallets)
    (:accept(_), :blocked) => @what_to_settle(entry.offer)
    (:accept(_), :missed) => "Its arrival day has passed. Give it a new one in offers.csv."
    (:refer(_), :open | :blocked | :missed) => none
    (:accept(_) | :refer(_), _) => "This offer is decided. Press u to undo that first."
    (:move(_), _) if entry.promised_pallets() is none =>
      "Only a load that's promised, and not yet received, can be moved."
    (:move(day), _) if day.day_number() < @sheets.today => "The new day can't be before today."
    (:move(day), _) if day > entry.offer.use_by => "The new day can't be after its use-by date, {days.full_name(entry.offer.use_by.day_number())}."
    (:move(_), _) => none
    (:receive_undated | :receive_dated(_), _) if entry.promised_pallets() is none =>
      "Only an accepted load can be marked as received."
    (:receive_dated(_), _) if not @sheets.is_dated(entry.offer.area) =>
      "Give {entry.offer.area} a date in storage.csv first."
    (:receive_dated(receipt), _) if receipt.day.day_number() > @sheets.today =>
      "The day it came can't be after today."
    (:receive_dated(_), _) => none
    (:receive_undated, _) if @sheets.is_dated(entry.offer.area) =>
      "{entry.offer.area} now has a date in storage.csv. Press l, and then m to say what came."
    (:receive_undated, _) if was_due_before_today => none
    (:receive_undated, _) =>
      "Wait until the morning after it comes. Then add it to stock.csv, and press l and m."
    (:undo, :open | :blocked | :missed) => "There's no decision to undo."
    (:undo, _) => none
  }
}

// Says why no load can be added to this offer's area, and what to do about it.
pub fn Desk.what_to_settle(self, offered: Offer) -> Text {
  if overfull_area_for(offered, @outlooks) is some(over) {
    return "First settle {over.area.name}, which is overfull. Correct stock.csv or storage.csv, and press l."
  }

  stuck = @queue.first_where(entry => entry.is_left_out_of(offered.area))
    else panic("an area that isn't overfull is blocked only by a promise with no room")
  "First settle {stuck.offer.food} from {stuck.offer.donor}, which is promised but has no room."
}

fn Desk.objection_to_load(self, offered: Offer, pallets: Pallets) -> Text? {
  if not 1 <= pallets <= offered.pallets {
    return "Choose from 1 to {offered.pallets} pallets, or refer the offer."
  }

  overflow = try @trial(offered, pallets).overflow
  "That won't fit: {@describe_overflow(offered, overflow)}."
}

pub fn Desk.describe_overflow(self, offered: Offer, overflow: Overflow) -> Text {
  area = @plan_for(offered).area
  day = days.short_name(overflow.day, @sheets.today)
  "{area.name} would need {overflow.pallets} of {area.pallets} spaces on {day}"
}

// Returns the desk as it would be after the action.
pub fn Desk.after(self, entry: Entry, action: Action) -> Desk {
  // No other offer's decision is changed, dropped or put out of order.
  claim if succeeds {
    result.sheets == @sheets
      and apart_from(result.decisions, entry.offer) == apart_from(@decisions, entry.offer)
  }

  // A new answer replaces none, and comes after all the others.
  claim if succeeds and @queue.has(entry) and action is :accept(pallets) {
    result.decisions == @decisions + [Decision { offer: entry.offer, answer: :promised(pallets) }]
  }

  claim if succeeds and @queue.has(entry) and action is :refer(to) {
    result.decisions == @decisions + [Decision { offer: entry.offer, answer: :referred(to) }]
  }

  // A move changes only the day. The offer, which has the use-by date, is as it was.
  claim if succeeds and action is :move(day) {
    entry.status is :decided(:promised(pallets)) | :no_room(pallets, _) | :area_overfull(pallets)
      and is_changed_in_place(@decisions, result.decisions, Decision {
        offer: entry.offer,
        answer: :promised(pallets),
        moved_to: if day == entry.offer.arrives { none } else { day },
      })
      and @sheets.today <= day.day_number()
      and day <= entry.offer.use_by
  }

  // No truck is moved to a day when it can't unload, and none loses its room to a move.
  claim if succeeds and action is :move(_) {
    every left_out in result.queue {
      if left_out.status is :no_room(_, _) {
        left_out.offer != entry.offer and every had in @queue {
          had.offer != left_out.offer or had.status is not :decided(:promised(_))
        }
      }
    }
  }

  // A load keeps its pallets, its day and its turn when it's received, and when that's undone.
  claim if succeeds and action is :receive_undated {
    entry.status is :decided(:promised(pallets)) | :no_room(pallets, _) | :area_overfull(pallets)
      and is_changed_in_place(
        @decisions,
        result.decisions,
        answered(entry, :received_undated(pallets)),
      )
  }

  claim if succeeds and action is :receive_dated(receipt) {
    entry.status is :decided(:promised(pallets)) | :no_room(pallets, _) | :area_overfull(pallets)
      and is_changed_in_place(
        @decisions,
        result.decisions,
        answered(entry, :received_dated(pallets, receipt)),
      )
  }

  claim if succeeds
      and action is :undo
      and entry.status is :decided(:received_undated(pallets) | :received_dated(pallets, _)) {
    is_changed_in_place(@decisions, result.decisions, answered(entry, :promised(pallets)))
  }

  // Stock may go out today, so no load is handed over to the stock before it may go out itself.
  claim if succeeds {
    every decision in result.decisions {
      if decision.answer is :received_undated(pallets) and not @decisions.has(decision) {
        Lot { ..decision.offer.load(pallets), arrives: decision.due().day_number() }.first_day_out()
          <= @sheets.today
      }
    }
  }

  // Nothing is recorded as having come after today. In a dated area, where she doesn't add loads to
  // stock.csv, no load is received without saying what came.
  claim if succeeds and action is :receive_dated(receipt) {
    receipt.day.day_number() <= @sheets.today
  }

  claim if succeeds and action is :receive_undated {
    every area in @sheets.areas { area.name != entry.offer.area or area.counted is none }
  }

  // No receipt makes its area overfull.
  claim if succeeds and action is :receive_dated(_) and result.is_overfull(entry.offer) {
    @is_overfull(entry.offer)
  }

  // Only an undo removes a decision.
  claim if succeeds
      and action is :undo
      and entry.status is not :decided(:received_undated(_) | :received_dated(_, _)) {
    result.decisions == apart_from(@decisions, entry.offer)
  }

  if @objection(entry, action) is some(message) { fail Problem { message } }

  answer: Answer = match action {
    :accept(pallets) => :promised(pallets)
    :refer(to) => :referred(to)
    :move(_) => :promised(entry.promised_pallets() else panic("only a promise can be moved"))
    :receive_undated =>
      :received_undated(entry.promised_pallets() else panic("only a promise can be received"))
    :receive_dated(receipt) => :received_dated(
      entry.promised_pallets() else panic("only a promise can be received"),
      receipt,
    )
    :undo if entry.status is :decided(:received_undated(pallets) | :received_dated(pallets, _)) =>
      :promised(pallets)
    :undo => return Desk.new(@sheets, @decisions.filter(decision => decision.offer != entry.offer))
  }

  moved_to: Date? = match action {
    :move(day) => if day == entry.offer.arrives { none } else { day }
    else => entry.moved_to
  }

  // A move or a receipt takes its promise's place, so that the load keeps its turn.
  var next = copy @decisions
  if next.find_where(decision => decision.offer == entry.offer) is some(at) {
    next[at] = Decision { offer: entry.offer, answer, moved_to }
  } else {
    next.push(Decision { offer: entry.offer, answer, moved_to })
  }

  changed = Desk.new(@sheets, next)
  if action is :receive_dated(_)
      and not @is_overfull(entry.offer)
      and overfull_area_for(entry.offer, changed.outlooks) is some(over) {
    fail Problem { message: "That won't fit: {over.area.name} would have {over.figures()}." }
  }

  if action is :move(_) { @refuse_lost_room(changed, entry.offer) }
  changed
}

// A moved load keeps its turn, so planning alone would give it the room of a promise that was
// accepted after it. This refuses a move that takes any promise's room, or has none itself.
fn Desk.refuse_lost_room(self, later: Desk, moved: Offer) {
  for entry in later.decided {
    :no_room(_, overflow) = entry.status else continue
    if entry.offer == moved {
      fail Problem { message: "That won't fit: {later.describe_overflow(moved, overflow)}." }
    }

    if @decided.any(had => had.offer == entry.offer and had.status is :decided(:promised(_))) {
      fail Problem {
        message: "That won't fit: {entry.offer.food} from {entry.offer.donor} would lose its room, since {later.describe_overflow(entry.offer, overflow)}.",
      }
    }
  }
}
