// What moving a load, or recording or undoing a receipt, would do to the rest of its area. Unlike a
// newly accepted load, these can let promises back into the plan, and the last two can push some
// out.
import ./desk { Action, Desk }
import ./entry { Entry }
import ./food { Cases, Lot }
import ./offer { Offer }
import ./plan { Loss }
import ./projection { Outcome }
import ./sheets { Problem }

// `displaced` has the promises that would lose their room. The last two are about the load itself,
// which isn't in the plan if it has no room, or if a count has taken it in.
pub data Fallout { losses: List<Loss>, displaced: List<Entry>, has_room: Bool, load: Outcome? }

// What a question says of the action that has been typed into it.
pub type Review = refused(Text) | allowed(Action, Fallout?)

pub fn review(before: Desk, subject: Entry, action: Action) -> Review {
  harm = if_planned(before, subject, action) catch problem { return :refused(problem.message) }
  :allowed(action, harm)
}

// Returns none for an overfull area, which has no plan to compare with. Fails if the action is
// refused.
pub fn if_planned(before: Desk, subject: Entry, action: Action) -> Fallout? {
  if not before.is_overfull(subject.offer) { return of(before, subject, action) }
  if before.objection(subject, action) is some(message) { fail Problem { message } }
  none
}

// Only for an area that isn't overfull.
pub fn of(before: Desk, subject: Entry, action: Action) -> Fallout {
  // It names just the promises that have room now, and wouldn't afterward.
  claim if succeeds and before.after(subject, action) returns after {
    every entry: Entry {
      result.displaced.has(entry)
        == (before.queue.has(entry)
          and entry.status is :decided(:promised(_))
          and lacks_room(after, entry.offer))
    }
  }

  claim if succeeds and before.after(subject, action) returns after {
    result.has_room != lacks_room(after, subject.offer)
  }

  // It counts all the extra waste in the area's plan, apart from the load's own.
  claim if succeeds
      and before.after(subject, action) returns after
      and other_waste(before, subject.offer) returns earlier
      and other_waste(after, subject.offer) returns later {
    lists_extra_waste(result.losses, earlier, later)
  }

  after = before.after(subject, action)
  left_out = after.queue.filter(entry => entry.status is :no_room(_, _)).map(entry => entry.offer)
  Fallout {
    losses: losses_between(other_waste(before, subject.offer), other_waste(after, subject.offer)),
    displaced: before.queue.filter(
      entry => entry.status is :decided(:promised(_)) and left_out.has(entry.offer)
    ),
    has_room: not left_out.has(subject.offer),
    load: after.position_in_plan(subject.offer)
      .map(at => copy after.plan_for(subject.offer).outcomes[at]),
  }
}

spec fn lacks_room(shown: Desk, offered: Offer) -> Bool {
  any entry in shown.queue { entry.offer == offered and entry.status is :no_room(_, _) }
}

// Two loads may be equal lots, and either may be the one to lose its room, so each has its offer.
data Source { lot: Lot, offer: Offer? }

data Waste { source: Source, cases: Cases }

// What each lot in an offer's area wastes from the count's day on, apart from the offer's own load.
fn other_waste(shown: Desk, offered: Offer) -> List<Waste> {
  area_plan = shown.plan_for(offered)
  offers = shown.offers_in(area_plan)
  var wastes = List<Waste>()
  for at, outcome in area_plan.outcomes {
    source = Source { lot: outcome.lot, offer: offers[at] }
    if source.offer != offered { wastes.push(Waste { source, cases: outcome.wasted }) }
  }

  wastes
}

fn losses_between(before: [Waste], after: [Waste]) -> List<Loss> {
  claim lists_extra_waste(result, before, after)

  earlier = before.group_by(each => each.source)
  var losses = List<Loss>(), seen = Map<Source, Int>()
  for at, waste in after {
    invariant every source: Source {
      (seen.get(source) else 0) == after[..at].count(each => each.source == source)
    }

    invariant losses.sum(loss => loss.cases)
      == range_list(0, at).sum(i => extra_waste_at(i, before, after))
    invariant every i in 0..at {
      extra = extra_waste_at(i, before, after)
      extra == 0 or any loss in losses { loss.lot == after[i].source.lot and loss.cases == extra }
    }

    turn = seen.get(waste.source) else 0
    seen[waste.source] = turn + 1
    had = if earlier.get(waste.source) is some(twins) and twins.get(turn) is some(twin) {
      twin.cases
    } else {
      0
    }

    if waste.cases > had {
      losses.push(Loss { lot: waste.source.lot, cases: waste.cases - had })
    }
  }

  losses
}

// Equal rows of the stock keep their order, so they're paired in order. If a load is new to the
// plan, all of its waste is extra.
spec fn extra_waste_at(at: Int, before: [Waste], after: [Waste]) -> Int {
  waste = after.get(at) else return 0
  turn = after[..at].count(each => each.source == waste.source)
  twin = before.filter(each => each.source == waste.source).get(turn) else return waste.cases
  max(waste.cases - twin.cases, 0)
}

// Each lot that would waste more is listed with how much more, and the list adds up to just that.
spec fn lists_extra_waste(losses: [Loss], before: [Waste], after: [Waste]) -> Bool {
  losses.sum(loss => loss.cases)
      == range_list(0, after.size).sum(at => extra_waste_at(at, before, after))
    and every at in 0..after.size {
      extra = extra_waste_at(at, before, after)
      extra == 0 or any loss in losses { loss.lot == after[at].source.lot and loss.cases == extra }
    }
}
