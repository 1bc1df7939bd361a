// Runs a small food bank for some days, with every kind of decision and of change to its sheets,
// and compares the desk with a model after each step. The model is written from NOTES.md and
// README.md.
import random { Rng }
import time { Date }
import ./days { Day, Weekday }
import ./decisions { Answer, Receipt }
import ./desk { Action, Desk }
import ./entry { Entry, Status }
import ./fallout
import ./food { Area, Lot, Pallets, Route }
import ./model { LotDay, end_day, monday }
import ./morning
import ./offer { Offer }
import ./paperwork
import ./sheets { Problem, Sheets, Stock }
import ./space { Overflow }

// `turn` says when the offer was accepted or referred. Nothing later changes it.
data Record { offer: Offer, answer: Answer, turn: Int, due: Date }

data Bank { sheets: Sheets, records: List<Record> = [] }

// What an area is planned for: its stock, and then a load for each offer in `with_room`.
data Floor { lots: List<Lot>, with_room: List<Offer> = [], left_out: List<(Offer, Overflow)> = [] }

fn histories(area: Area, lots: [Lot]) -> List<List<LotDay>> {
  named = List.filled_by(lots.size, i => Lot { ..lots[i], food: "lot {i}" })
  model.live_through(named, area.routes).values()
}

fn Bank.overflow_of(self, area: Area, lots: [Lot]) -> Overflow? {
  lived = histories(area, lots)
  for day in @sheets.today..end_day {
    pallets = lived.sum(history => history[day].pallets)
    if pallets > area.pallets { return Overflow { day, pallets } }
  }

  none
}

fn Bank.due(self, offered: Offer) -> Date {
  @records.first_where(record => record.offer == offered)?.due else offered.arrives
}

fn Bank.load(self, offered: Offer, pallets: Pallets) -> Lot {
  Lot {
    food: offered.food,
    cases: pallets * offered.cases_per_pallet,
    cases_per_pallet: offered.cases_per_pallet,
    arrives: max(@due(offered).day_number(), @sheets.today),
    is_on_hand: false,
    use_by: offered.use_by.day_number(),
  }
}

fn Bank.stock_in(self, area: Area) -> List<Lot> {
  @sheets.stock.filter(stock => stock.area == area.name).map(stock => stock.lot)
}

// What came, unless a count has taken it in.
fn Bank.added(self, record: Record) -> Lot? {
  :received_dated(_, receipt) = record.answer else return none
  if receipt.day.day_number() < (@area_for(record.offer).counted else @sheets.today) { return none }
  Lot {
    ..@load(record.offer, 0),
    cases: receipt.cases,
    arrives: receipt.day.day_number(),
    use_by: receipt.use_by.day_number(),
  }
}

// The food that has come, with just these promises.
fn Bank.floor_with(self, area: Area, promises: [Offer]) -> Floor {
  var floor = Floor { lots: @stock_in(area) }
  for record in @records.sorted_by(each => each.turn) {
    if record.offer.area != area.name { continue }
    if record.answer is :promised(pallets) and promises.has(record.offer) {
      floor.lots.push(@load(record.offer, pallets))
    } else {
      floor.lots.push(@added(record) else continue)
    }

    floor.with_room.push(record.offer)
  }

  floor
}

fn Bank.overflow_now(self, area: Area) -> Overflow? {
  @overflow_of(area, @floor_with(area, []).lots)
}

fn Bank.is_overfull(self, area: Area) -> Bool { @overflow_now(area) is not none }

fn Bank.floor(self, area: Area) -> Floor {
  var kept = List<Offer>(), left_out = List<(Offer, Overflow)>()
  for record in @records.sorted_by(each => each.turn) {
    if record.answer is not :promised(_) or record.offer.area != area.name { continue }
    if @overflow_of(area, @floor_with(area, kept + [record.offer]).lots) is some(overflow) {
      left_out.push((record.offer, overflow))
    } else {
      kept.push(record.offer)
    }
  }

  Floor { ..@floor_with(area, kept), left_out }
}

fn Bank.area_for(self, offered: Offer) -> Area {
  @sheets.areas.first_where(area => area.name == offered.area) else panic("no area is removed")
}

fn Bank.status(self, offered: Offer) -> Status {
  area = @area_for(offered)
  record = @records.first_where(each => each.offer == offered) else {
    if offered.arrives.day_number() < @sheets.today { return :missed }
    return if @is_overfull(area) or not @floor(area).left_out.is_empty() { :blocked } else { :open }
  }

  :promised(pallets) = record.answer else return :decided(record.answer)
  if @is_overfull(area) { return :area_overfull(pallets) }
  for (other, overflow) in @floor(area).left_out {
    if other == offered { return :no_room(pallets, overflow) }
  }

  :decided(record.answer)
}

// Returns false if the action is refused.
fn Bank.act(edit self, offered: Offer, action: Action, turn: Int) -> Bool {
  (arrives, today) = (@due(offered).day_number(), @sheets.today)
  if @records.find_where(record => record.offer == offered) is some(at) {
    area = @area_for(offered)
    (is_dated, was_overfull) = (area.counted is not none, @is_overfull(area))
    match (action, copy @records[at].answer) {
      (:move(day), :promised(_)) if today <= day.day_number() and day <= offered.use_by => {
        var moved = copy self
        moved.records[at].due = day
        needs_room = @floor(area).with_room + [offered]
        if not was_overfull
            and not Set.of(moved.floor(area).with_room).has_all(Set.of(needs_room)) {
          return false
        }

        @records[at].due = day
      }
      (:receive_undated, :promised(pallets)) if not is_dated and arrives < today =>
        @records[at].answer = :received_undated(pallets)
      (:receive_dated(receipt), :promised(pallets))
          if is_dated and receipt.day.day_number() <= today => {
        @records[at].answer = :received_dated(pallets, receipt)
        if @is_overfull(area) and not was_overfull {
          @records[at].answer = :promised(pallets)
          return false
        }
      }
      (:undo, :received_undated(pallets) | :received_dated(pallets, _)) =>
        @records[at].answer = :promised(pallets)
      (:undo, _) => _ = @records.remove(at)
      else => return false
    }

    return true
  }

  answer: Answer = match action {
    :refer(to) => :referred(to)
    :accept(pallets) if arrives >= today and @can_take(offered, pallets) => :promised(pallets)
    else => return false
  }

  @records.push(Record { offer: offered, answer, turn, due: offered.arrives })
  true
}

fn Bank.can_take(self, offered: Offer, pallets: Pallets) -> Bool {
  area = @area_for(offered)
  floor = @floor(area)
  1 <= pallets <= offered.pallets
    and not @is_overfull(area)
    and floor.left_out.is_empty()
    and @overflow_of(area, floor.lots + [@load(offered, pallets)]) is none
}

fn Bank.expect_queue(self, shown: Desk) {
  unlisted = @records.filter(
    record => (record.answer is :promised(_) or @added(record) is not none)
      and not @sheets.offers.has(record.offer)
  )
  expected = (unlisted.map(record => record.offer) + @sheets.offers)
    .sorted_by(offered => @due(offered))
    .map(offered => Entry {
      offer: offered,
      status: @status(offered),
      is_listed: @sheets.offers.has(offered),
      moved_to: if @due(offered) == offered.arrives { none } else { @due(offered) },
    })

  expect shown.queue == expected

  promised = expected.filter(
    entry => entry.status is :decided(:promised(_)) | :no_room(_, _) | :area_overfull(_)
  )
  trucks = paperwork.calendar(shown)
  expect trucks.map(truck => truck.offer) == promised.map(entry => entry.offer)
  for i, truck in trucks {
    expect truck.due == @due(truck.offer)
    expect (truck.warning == "overdue")
      == (promised[i].status is :decided(_) and truck.due.day_number() < @sheets.today)
    expect (truck.warning == "NO ROOM") == (promised[i].status is :no_room(_, _))
    expect (truck.warning == "area overfull") == (promised[i].status is :area_overfull(_))
    expect truck.space.is_empty() == (promised[i].status is not :decided(_))
  }

  answered = expected.filter(entry => entry.status is :decided(:promised(_) | :referred(_)))
  replies = paperwork.replies(shown)
  expect replies.map(reply => reply.donor) == answered.map(entry => entry.offer.donor)
  for i, entry in answered {
    if entry.status is not :decided(:promised(_)) { continue }
    (due, first) = (@due(entry.offer), entry.offer.arrives)
    expect replies[i].body.contains(") on {days.full_name(due.day_number())}.")
    expect replies[i].body.ends_with("This replaces {days.full_name(first.day_number())}.")
      == (due != first)
  }
}

fn Bank.expect_plans(self, shown: Desk) {
  expect shown.overfull_areas().map(over => (over.area.name, over.overflow))
    == @sheets.areas.filter_map(area => @overflow_now(area).map(over => (area.name, over)))

  planned = @sheets.areas.filter(area => not @is_overfull(area))
  expect shown.plans().size == planned.size
  for i, area in planned {
    floor = @floor(area)
    lived = histories(area, floor.lots)
    order = List.filled_by(floor.lots.size, at => at).sorted_by(at => (floor.lots[at].use_by, at))
    expect shown.plans()[i].outcomes.map(outcome => (outcome.lot, Int(outcome.wasted)))
      == order.map(at => (floor.lots[at], lived[at].sum(day => day.wasted)))
    for entry in shown.queue.filter(each => each.offer.area == area.name) {
      position = shown.position_in_plan(entry.offer)
      expect position.map(at => order[at] - @stock_in(area).size)
        == floor.with_room.find(entry.offer).map(at => Int(at))
    }
  }
}

// This morning's stock and accounts, from a model that isn't told of any promise.
fn Bank.expect_mornings(self, shown: Desk) {
  today = @sheets.today
  for at, area in @sheets.areas {
    lots = @floor_with(area, []).lots.filter(lot => lot.is_on_hand or lot.arrives < today)
    past = histories(area, lots).map(history => copy history[..today])
    (sent, wasted) = (
      past.map(days => days.sum(day => day.sent_to.size)),
      past.map(days => days.sum(day => day.wasted)),
    )
    left = List.filled_by(lots.size, i => Lot {
      ..lots[i],
      cases: lots[i].cases - sent[i] - wasted[i],
      arrives: today,
      is_on_hand: true,
    })

    expect morning.stock(shown.outcomes_at(at), today)
      == left.filter(lot => lot.cases > 0).sorted_by(lot => lot.use_by)

    counted = @stock_in(area).sum(lot => lot.cases)
    expect morning.account(shown.outcomes_at(at), today) == morning.Account {
      counted,
      received: lots.sum(lot => lot.cases) - counted,
      sent: sent.sum(),
      wasted: wasted.sum(),
      left: left.sum(lot => lot.cases),
    }
  }
}

// What each lot in an area wastes. Stock is known by its row, and a load by its offer.
fn Bank.waste_in(self, area: Area) -> List<((Size, Offer?), Lot, Int)> {
  (floor, stock_rows) = (@floor(area), @stock_in(area).size)
  lived = histories(area, floor.lots)
  List.filled_by(floor.lots.size, at => {
    name: (Size, Offer?) = if at < stock_rows {
      (at, none)
    } else {
      (0, some(copy floor.with_room[at - stock_rows]))
    }

    (name, copy floor.lots[at], lived[at].sum(day => day.wasted))
  })
}

// `self` is the bank after the load was moved, or its receipt recorded or undone. `shown` is the
// desk from before.
fn Bank.expect_fallout(self, before: Bank, shown: Desk, subject: Entry, action: Action) {
  area = @area_for(subject.offer)
  harm = fallout.if_planned(shown, subject, action)
  expect (harm is none) == before.is_overfull(area)
  told = harm else return

  earlier = before.waste_in(area)
  var losses = List<(Lot, Int)>()
  for (name, lot, wasted) in @waste_in(area) {
    had = earlier.first_where(each => each.0 == name)?.2 else 0
    if name.1 != subject.offer and wasted > had { losses.push((lot, wasted - had)) }
  }

  with_room = @floor(area).with_room
  displaced = before.floor(area).with_room
    .filter(offered => offered != subject.offer and not with_room.has(offered))
  expect told.losses.map(loss => (loss.lot, Int(loss.cases)))
    == losses.sorted_by(loss => loss.0.use_by)
  expect Set.of(told.displaced.map(entry => entry.offer)) == Set.of(displaced)
  expect told.has_room == (action is :receive_dated(_) or with_room.has(subject.offer))
  expect told.load.map(load => (copy load.lot, Int(load.wasted)))
    == @waste_in(area)
      .first_where(each => each.0.1 == subject.offer)
      .map(each => (copy each.1, each.2))
}

// There are few foods, sizes and dates, so that loads often tie, or are equal.
const area_names: [Str; 2] = ["Cooler", "Dry"]
const last_morning = monday + 6

fn any_use_by(edit rng: Rng) -> Day { monday + 3 * (1 + rng.below(3)) }

fn any_routes(edit rng: Rng) -> List<Route> {
  List.filled_by(rng.below(3), i => Route {
    pantry: "pantry {i}",
    weekdays: Weekday.all.filter(_ => rng.below(2) == 0),
    cases: 1 + rng.below(2),
    min_days_left: rng.below(3),
  })
}

fn any_offer(edit rng: Rng, donor: Str, today: Day) -> Offer {
  Offer {
    donor,
    food: "Milk",
    area: area_names[rng.below(2)],
    pallets: 1 + rng.below(3),
    cases_per_pallet: 1 + rng.below(2),
    arrives: Date.from_day_number(today + rng.below(3)),
    use_by: Date.from_day_number(any_use_by(edit rng)),
  }
}

fn any_action(edit rng: Rng) -> Action {
  match rng.below(10) {
    0..=3 => :accept(1 + rng.below(2))
    4 => :accept(rng.below(5))
    5 => :refer("")
    6 | 7 => :receive_undated
    else => :undo
  }
}

// Some are as offered, so that a load that has come can equal one that's promised.
fn any_receipt(edit rng: Rng, offered: Offer, today: Day) -> Receipt {
  if rng.below(2) == 0 {
    cases = (1 + rng.below(2)) * offered.cases_per_pallet
    return Receipt { day: Date.from_day_number(today), cases, use_by: offered.use_by }
  }

  Receipt {
    day: Date.from_day_number(today + 1 - rng.below(5)),
    cases: 1 + rng.below(6),
    use_by: Date.from_day_number(any_use_by(edit rng) - 3 * rng.below(2)),
  }
}

// Moves an area's count to any day so far, or sometimes blanks its date.
fn redate(edit sheets: Sheets, edit rng: Rng) {
  day: Day = monday + rng.below(sheets.today - monday + 1)
  sheets.areas[rng.below(2)].counted = if rng.below(4) == 0 { none } else { day }
}

fn date_the_stock(edit sheets: Sheets) {
  for area in copy sheets.areas {
    for edit stock in sheets.stock {
      if stock.area == area.name { stock.lot.arrives = area.counted else sheets.today }
    }
  }
}

type Change =
  | next_day
  | add_offer
  | edit_offer
  | remove_offer
  | add_stock
  | remove_stock
  | resize
  | reroute

fn change_sheets(edit sheets: Sheets, edit rng: Rng, turn: Int) {
  area = rng.below(2)
  row = rng.below(sheets.offers.size)
  match Change.all[rng.below(Change.all.size)] {
    :next_day => sheets.today = min(sheets.today + 1, last_morning)
    :add_offer => sheets.offers.insert(row, any_offer(edit rng, "donor {turn}", sheets.today))
    :edit_offer => sheets.offers[row].pallets = 1 + rng.below(3)
    :remove_offer => if sheets.offers.size > 1 { _ = sheets.offers.remove(row) }
    :add_stock => {
      lot = model.on_hand("Milk", rng.below(5), any_use_by(edit rng))
      sheets.stock.push(Stock { area: area_names[area], lot: Lot { ..lot, cases_per_pallet: 2 } })
    }
    :remove_stock => _ = sheets.stock.pop()
    :resize => sheets.areas[area].pallets = rng.below(7)
    :reroute => sheets.areas[area].routes = any_routes(edit rng)
  }
}

test "the desk agrees with the model through decisions, changed sheets and passing days" (
  seed: u64,
) {
  compare_with_model(seed, has_dates: false)
}

test "it agrees when counts are dated, and loads come early, late, short or short-dated" (
  seed: u64,
) {
  compare_with_model(seed, has_dates: true)
}

test "it agrees when loads are moved, and moved again" (seed: u64, has_dates: Bool) {
  compare_with_model(seed, has_dates, has_moves: true)
}

// Most days are soon, so that loads compete for room. Some are past, or on or after the use-by
// date.
fn any_move(edit rng: Rng, offered: Offer, today: Day) -> Action {
  :move(match rng.below(6) {
    0 => offered.arrives
    1 => Date.from_day_number(offered.use_by.day_number() + rng.below(2))
    else => Date.from_day_number(today - 1 + rng.below(5))
  })
}

fn compare_with_model(seed: u64, has_dates: Bool, has_moves: Bool = false) {
  var rng = random.new(seed)
  counted: Day? = if has_dates { monday } else { none }
  var bank = Bank {
    sheets: Sheets {
      today: monday,
      areas: area_names.map(name => Area {
        name,
        pallets: 5,
        routes: any_routes(edit rng),
        counted,
      }),
      stock: [],
      offers: List.filled_by(6, i => any_offer(edit rng, "first donor {i}", monday)),
    },
  }

  var shown = Desk.new(bank.sheets, [])
  for turn in 0..80 {
    if rng.below(3) == 0 {
      change_sheets(edit bank.sheets, edit rng, turn)
      if has_dates and rng.below(8) == 0 { redate(edit bank.sheets, edit rng) }
      date_the_stock(edit bank.sheets)
      shown = Desk.new(bank.sheets, decisions.from_json(decisions.to_json(shown.decisions)))
    } else {
      entry = shown.queue[rng.below(shown.queue.size)]
      var action = any_action(edit rng)
      if has_dates and action is :receive_undated | :refer(_) and rng.below(4) > 0 {
        action = :receive_dated(any_receipt(edit rng, entry.offer, bank.sheets.today))
      }

      if has_moves and rng.below(if entry.promised_pallets() is none { 10 } else { 2 }) == 0 {
        action = any_move(edit rng, entry.offer, bank.sheets.today)
      }

      before = copy bank
      if not bank.act(entry.offer, action, turn) {
        expect shown.after(entry, action) fails Problem { .. }
        continue
      }

      next = shown.after(entry, action)
      if action is :accept(pallets) {
        expect next.plan_for(entry.offer).outcomes == shown.trial(entry.offer, pallets).outcomes
      }

      is_undoing_receipt =
        action is :undo and entry.status is :decided(:received_undated(_) | :received_dated(_, _))
      if is_undoing_receipt or action is :move(_) | :receive_dated(_) {
        bank.expect_fallout(before, shown, entry, action)
      }

      shown = next
    }

    bank.expect_queue(shown)
    bank.expect_plans(shown)
    bank.expect_mornings(shown)
  }
}

// The same sheets and decisions, opened on another morning.
fn opened_on(today: Day, shown: Desk) -> Desk {
  Desk.new(Sheets { ..shown.sheets, today }, shown.decisions)
}

test "if each planned load comes as promised, a later morning's stock is what the plan gave" (
  seed: u64,
) {
  expect_mornings_as_planned(seed, has_delays: false)
}

test "that holds for moved loads, and for overdue ones that come when the plan had them" (
  seed: u64,
) {
  expect_mornings_as_planned(seed, has_delays: true)
}

fn expect_mornings_as_planned(seed: u64, has_delays: Bool) {
  var rng = random.new(seed)
  var sheets = Sheets {
    today: monday + rng.below(3),
    areas: area_names.map(name => Area {
      name,
      pallets: 6,
      routes: any_routes(edit rng),
      counted: monday,
    }),
    stock: List.filled_by(rng.below(4), _ => Stock {
      area: area_names[rng.below(2)],
      lot: Lot { ..model.on_hand("Milk", rng.below(5), any_use_by(edit rng)), cases_per_pallet: 2 },
    }),
    offers: [],
  }

  sheets.offers =
    List.filled_by(8, i => any_offer(edit rng, "donor {i}", sheets.today + rng.below(3)))
  var earlier = Desk.new(sheets, [])
  for _ in 0..8 {
    earlier = earlier.after(earlier.queue[rng.below(8)], :accept(1 + rng.below(2))) catch _ {
      continue
    }
  }

  if has_delays {
    sheets.today += rng.below(3)
    earlier = opened_on(sheets.today, earlier)
    for _ in 0..8 {
      entry = copy earlier.queue[rng.below(8)]
      earlier = earlier.after(entry, any_move(edit rng, entry.offer, sheets.today)) catch _ {
        continue
      }
    }

    // An overdue load can cost another its room, and she doesn't receive a load that isn't planned.
    for entry in earlier.queue.filter(each => each.status is :no_room(_, _)) {
      earlier = earlier.after(entry, :undo)
    }
  }

  // She skips some days, and marks the loads that have come in any order.
  var later = copy earlier
  for today in sheets.today..monday + 12 {
    if rng.below(2) == 0 { continue }
    later = opened_on(today, later)
    var rows = List.filled_by(8, row => row)
    rng.shuffle(edit rows)
    for row in rows {
      entry = copy later.queue[row]
      pallets = entry.promised_pallets() else continue
      Offer { cases_per_pallet, use_by, .. } = copy entry.offer
      arrives = Date.from_day_number(max(entry.due().day_number(), sheets.today))
      if arrives.day_number() > today { continue }
      later = later.after(entry, :receive_dated(Receipt {
        day: arrives,
        cases: pallets * cases_per_pallet,
        use_by,
      }))
    }

    for at, area_plan in earlier.plans() {
      expect later.plans()[at].outcomes == area_plan.outcomes
      here = area_plan.outcomes.filter(each => each.lot.is_on_hand or each.lot.arrives < today)
      expect morning.stock(later.outcomes_at(at), today).map(lot => (lot.use_by, Int(lot.cases)))
        == here
          .map(each => (each.lot.use_by, each.tally(today - 1).remaining))
          .filter(lot => lot.1 > 0)
    }
  }
}
