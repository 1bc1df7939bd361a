import ./decisions { Answer, Decision, Receipt }
import ./food { Area, Pallets }
import ./model { arriving, daily, monday }
import ./sheets { Sheets }

// Each load is named for its donor, and has 10 cases on a pallet. Pantries take 10 in time. The
// first load has been received, and the others are promised.
fn undo_first(spaces: Pallets, loads: [(Str, Pallets)]) -> Fallout {
  milk = arriving("Milk", 10, monday, use_by: monday + 1)
  offers = loads.map(((donor, pallets)) => Offer { ..model.offer_of(milk, pallets), donor })
  made = List.filled_by(offers.size, i => {
    answer: Answer = if i == 0 {
      :received_undated(offers[i].pallets)
    } else {
      :promised(offers[i].pallets)
    }

    Decision { offer: offers[i], answer }
  })

  areas = [Area { name: "Cooler", pallets: spaces, routes: [daily(10)] }]
  before = Desk.new(Sheets { today: monday, areas: copy areas, stock: [], offers }, made)
  of(before, before.queue[0], :undo)
}

test "of equal loads, one's extra waste isn't hidden by another that loses its room" {
  harm = undo_first(2, [("A", 1), ("B", 1), ("C", 1)])
  expect harm.losses.map(loss => loss.cases) == [10]
  expect harm.displaced.map(entry => entry.offer.donor) == ["C"]
}

test "a promise that gets its room back has its waste counted" {
  harm = undo_first(3, [("A", 1), ("B", 3), ("C", 2)])
  expect harm.losses.map(loss => (loss.lot.cases, loss.cases)) == [(20, 20)]
  expect harm.displaced.map(entry => entry.offer.donor) == ["B"]
}

test "a load that has no room itself harms nothing" {
  expect undo_first(2, [("A", 3), ("B", 2)])
    == Fallout { losses: [], displaced: [], has_room: false, load: none }
}

test "a received load isn't mistaken for an equal promise that loses its room" {
  milk = model.offer_of(arriving("Milk", 10, monday, use_by: monday + 1), 1)
  came = Receipt { day: milk.arrives, cases: 10, use_by: milk.use_by }
  offers: List<Offer> = [
    Offer { ..milk, donor: "A", arrives: milk.use_by },
    Offer { ..milk, donor: "B" },
    Offer { ..milk, donor: "C" },
  ]
  made: List<Decision> = [
    Decision { offer: offers[0], answer: :promised(1) },
    Decision { offer: offers[1], answer: :promised(1) },
    Decision { offer: offers[2], answer: :received_dated(1, came) },
  ]

  // A has come a day early, and B can't fit beside it and C. C is wasted either way.
  areas = [Area { name: "Cooler", pallets: 3, routes: [daily(10)], counted: monday }]
  before = Desk.new(Sheets { today: monday, areas: copy areas, stock: [], offers }, made)
  harm = of(before, before.queue[2], :receive_dated(Receipt { ..came, cases: 20 }))
  expect harm.displaced.map(entry => entry.offer.donor) == ["B"]
  expect harm.losses == [] and harm.load?.wasted == 10
}
