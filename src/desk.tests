import ./model { SmallLot, SmallLots, SmallRoutes, UpTo10, UpTo3 }
import ./projection { Outcome }
import ./sample

// Positions in the sample's queue.
const yogurt = 0
const peas = 1
const juice = 4

fn sample_desk() -> Desk { Desk.new(sample.parsed(), []) }

fn Desk.act(self, position: Size, action: Action) -> Desk { @after(@queue[position], action) }

fn Desk.suggested(self) -> List<Pallets> {
  @queue.filter(entry => entry.status is :open).map(entry => @suggest(entry.offer).pallets)
}

fn Desk.planned(self, name: Str) -> List<Lot> {
  @plans().flat_map(each => each.lots()).filter(lot => lot.food == name)
}

test "each offer gets a suggestion, which allows for the offers that have been accepted" {
  // After the milk, pantries have room for 600 cases in time. The cottage cheese needs 420 of that,
  // which leaves two pallets of yogurt.
  expect sample_desk().suggested() == [2, 4, 0, 6, 8]
  twin = sample.with_row(:offers, "Other Dairy,Kefir,Cooler,10,80,2027-01-12,2027-01-19")
  expect Desk.new(twin, []).suggested()[..2] == [2, 2]
  expect Desk.new(twin, []).act(yogurt, :accept(1)).suggested()[0] == 1
}

test "an offer that wastes food can be accepted, but not one that overfills" {
  expect sample_desk().act(yogurt, :accept(7)).planned("Yogurt")[0].cases == 560
  expect sample_desk().act(peas, :accept(5)) fails Problem {
    message: "That won't fit: Freezer would need 13 of 12 spaces on Wed 13 Jan.",
  }

  expect sample_desk().act(3, :accept(each(0, 7))) fails Problem { .. }
}

test "a decision has to be undone before it's changed" {
  decided = sample_desk().act(yogurt, each(:accept(1), :refer("County")))
  expect decided.act(yogurt, each(:accept(1), :refer(""))) fails Problem { .. }
  expect decided.act(yogurt, :undo).queue == sample_desk().queue
}

test "equal loads from two donors are told apart in the plan" {
  twin = sample.with_row(:offers, "Other Dairy,Yogurt,Cooler,10,80,2027-01-12,2027-01-19")
  both = Desk.new(twin, []).act(1, :accept(4)).act(0, :accept(4))
  positions = both.queue.filter_map(entry => both.position_in_plan(entry.offer))
  expect positions.map(position => both.plans()[0].outcomes[position].wasted) == [100, 0]
}

test "a promise outlives its row in offers.csv" {
  decided = sample_desk().act(yogurt, :accept(2)).act(peas, :refer(""))
  later = Desk.new(Sheets { ..sample.parsed(), offers: [] }, decided.decisions)
  expect later.queue.map(entry => (entry.offer.food, entry.is_listed)) == [("Yogurt", false)]
  expect later.planned("Yogurt").size == 1
}

test "an overdue load stays in the plan until it's received, and an undecided one is missed" {
  decided = sample_desk().act(yogurt, :accept(2))
  expect decided.act(yogurt, :receive_undated) fails Problem { .. }

  later =
    Desk.new(Sheets { ..sample.parsed(), today: sample.today + 3, stock: [] }, decided.decisions)
  expect later.planned("Yogurt")[0].arrives == sample.today + 3
  expect later.act(yogurt, :receive_undated).planned("Yogurt") == []
  expect later.act(yogurt, :receive_undated).act(yogurt, :undo).queue == later.queue
  expect later.queue[peas].status is :missed
  expect later.act(peas, :accept(1)) fails Problem { .. }
}

test "a promise keeps its turn and its room when its receipt is undone" {
  twin = sample.with_row(:offers, "Other Dairy,Kefir,Cooler,10,80,2027-01-12,2027-01-19")
  var due = Sheets { ..twin, today: sample.today + 2, stock: [] }
  accepted =
    Desk.new(Sheets { ..due, today: sample.today }, []).act(yogurt, :accept(4)).act(1, :accept(4))
  both = Desk.new(due, accepted.decisions)
  restored = both.act(yogurt, :receive_undated).act(yogurt, :undo)
  expect restored.plans()[0].lots().map(lot => lot.food) == ["Yogurt", "Kefir"]

  due.areas[0].pallets = 4
  expect Desk.new(due, restored.decisions).plans()[0].lots().map(lot => lot.food) == ["Yogurt"]
}

test "a promise that no longer fits is flagged, and holds up other offers for its area" {
  decided = sample_desk().act(yogurt, :accept(4))
  recounted = Desk.new(sample.with_row(:stock, "Ham,Cooler,5,1,2027-06-01"), decided.decisions)
  expect recounted.queue[yogurt].status
    == :no_room(4, Overflow { day: sample.today + 1, pallets: 25 })
  expect recounted.planned("Yogurt") == []
  expect recounted.act(juice, :accept(1)) fails Problem { .. }
  expect recounted.act(peas, :accept(1)).planned("Frozen peas").size == 1
  expect recounted.act(yogurt, :undo).act(juice, :accept(1)).planned("Orange juice").size == 1
}

test "an area is planned unless its stock is more than it holds" {
  expect Desk.new(sample.with_row(:stock, "Ham,Freezer,3,1,2027-06-01"), []).plans().size == 3
  crowded = Desk.new(sample.with_row(:stock, "Ham,Freezer,4,1,2027-06-01"), [])
  expect crowded.plans().map(each => each.area.name) == ["Cooler", "Dry"]
  expect crowded.overfull_areas().map(over => over.describe())
    == ["Freezer is overfull, with 13 pallets in 12 spaces."]
}

test "whatever the size of one area, the others have the same plans and suggestions" {
  made = sample_desk().act(yogurt, :accept(2)).act(peas, :accept(1)).act(3, :accept(1)).decisions
  decided = made.first_items(each(0..=3))
  var resized = sample.parsed()
  changed = each(0..3)
  resized.areas[changed].pallets = each(0..=30)
  name = resized.areas[changed].name
  expect Desk.new(resized, copy decided).outside(name)
    == Desk.new(sample.parsed(), copy decided).outside(name)
}

// Each offer for another area, with that area's lots as planned, and any suggestion.
fn Desk.outside(self, name: Str) -> List<(Entry, List<Outcome>, Suggestion?)> {
  @queue.filter(entry => entry.offer.area != name).map(entry => {
    advice: Suggestion? = if entry.status is :open { @suggest(entry.offer) } else { none }
    (copy entry, copy @plan_for(entry.offer).outcomes, advice)
  })
}

test "an area can't be removed while a load is promised for it" {
  empty = Sheets { today: sample.today, areas: [], stock: [], offers: [] }
  expect Desk.new(empty, sample_desk().act(peas, :accept(1)).decisions) fails Problem { .. }
}

test "the plan after each acceptance is the trial that was shown" (
  stock: SmallLots,
  routes: SmallRoutes,
  offered: SmallLots,
  spare_pallets: UpTo10,
  choices: List<(UpTo10, UpTo3)>,
) {
  lots = model.lots_of(stock.map(small => SmallLot { ..small, is_on_hand: true }))
  capacity = lots.sum(lot => lot.cases.ceil_div(lot.cases_per_pallet)) + spare_pallets
  var desk = Desk.new(
    Sheets {
      today: model.monday,
      areas: [Area { name: "Cooler", pallets: capacity, routes: model.routes_of(routes) }],
      stock: lots.map(lot => sheets.Stock { area: "Cooler", lot }),
      offers: model.lots_of(offered).map(lot => model.offer_of(lot, 4)),
    },
    [],
  )

  for (position, extra) in choices.first_items(12) {
    entry = desk.queue.get(position) else continue
    if entry.status is not :open { continue }
    trial = desk.trial(entry.offer, 1 + extra)
    if trial.overflow is none {
      desk = desk.after(entry, :accept(1 + extra))
      expect desk.plans()[0].outcomes == trial.outcomes
    } else {
      expect desk.after(entry, :accept(1 + extra)) fails Problem { .. }
    }
  }
}

fn move_by(days_from_monday: Int) -> Action {
  :move(Date.from_day_number(sample.today + days_from_monday))
}

test "a load can be moved from today up to its use-by date, and only its day changes" {
  taken = sample_desk().act(yogurt, :accept(2))
  day = each(0..=8)
  expect taken.act(yogurt, move_by(day)).planned("Yogurt")
    == [Lot { ..taken.planned("Yogurt")[0], arrives: sample.today + day }]
  expect taken.act(yogurt, move_by(each(-1, 9))) fails Problem { .. }
}

test "a moved load keeps its turn among lots with the same date" {
  twin = sample.with_row(:offers, "Other Dairy,Kefir,Cooler,10,80,2027-01-12,2027-01-19")
  moved = Desk.new(twin, []).act(yogurt, :accept(1)).act(1, :accept(1)).act(yogurt, move_by(3))
  expect moved.plans()[0].lots().map(lot => lot.food)[2..4] == ["Yogurt", "Kefir"]
}

// The freezer has room for 4 pallets on Wednesday, when the peas come, and for 5 on Friday.
const fish = 2

fn desk_with_fish() -> Desk {
  Desk.new(sample.with_row(:offers, "Harbor,Fish,Freezer,1,60,2027-01-15,2027-08-31"), [])
}

test "a load can't be moved to a day with no room for it" {
  both = desk_with_fish().act(peas, :accept(4)).act(fish, :accept(1))
  expect both.act(fish, move_by(2)) fails Problem {
    message: "That won't fit: Freezer would need 13 of 12 spaces on Wed 13 Jan.",
  }
}

test "a move can't take the room of another promise, even a later one" {
  both = desk_with_fish().act(fish, :accept(1)).act(peas, :accept(4))
  expect both.act(fish, move_by(2)) fails Problem {
    message: "That won't fit: Frozen peas from Polar Foods would lose its room, since Freezer would need 13 of 12 spaces on Wed 13 Jan.",
  }
}

test "a promise with no room can be moved to a day that has some" {
  made = sample_desk().act(yogurt, :accept(4)).decisions
  stuck = Desk.new(sample.with_row(:stock, "Ham,Cooler,5,1,2027-06-01"), made)
  expect stuck.act(yogurt, move_by(0)) fails Problem { .. }
  expect stuck.act(yogurt, move_by(2)).queue[yogurt].status == :decided(:promised(4))
}
