// What undoing a receipt would do to the rest of its area. The load gets its old turn back, so
// unlike a new one it can push newer promises out of the plan, and that can let others in.
import ./desk { Desk, Entry }
import ./food { Lot }
import ./offer { Offer }
import ./plan { Loss }
import ./projection { Outcome }

// `displaced` has the promises that would lose their room, and `has_room` is about the load itself.
pub data Fallout { losses: List<Loss>, displaced: List<Entry>, has_room: Bool }

pub fn of_undoing(before: Desk, receipt: Entry) -> Fallout {
  // It names just the promises that have room now, and wouldn't afterward.
  claim if succeeds and before.after(receipt, :undo) returns after {
    every entry: Entry {
      result.displaced.has(entry)
        == (before.queue.has(entry)
          and entry.status is :decided(:promised(_))
          and lacks_room(after, entry.offer))
    }
  }

  claim if succeeds and before.after(receipt, :undo) returns after {
    result.has_room != lacks_room(after, receipt.offer)
  }

  // It counts all the extra waste in the area's plan, apart from the load's own.
  claim if succeeds
      and before.after(receipt, :undo) returns after
      and other_food(after, receipt.offer) returns others {
    lists_extra_waste(result.losses, before.plan_for(receipt.offer).outcomes, others)
  }

  after = before.after(receipt, :undo)
  left_out = after.queue.filter(entry => entry.status is :no_room(_, _)).map(entry => entry.offer)
  Fallout {
    losses: losses_between(
      before.plan_for(receipt.offer).outcomes,
      other_food(after, receipt.offer),
    ),
    displaced: before.queue.filter(
      entry => entry.status is :decided(:promised(_)) and left_out.has(entry.offer)
    ),
    has_room: not left_out.has(receipt.offer),
  }
}

spec fn lacks_room(shown: Desk, offered: Offer) -> Bool {
  any entry in shown.queue { entry.offer == offered and entry.status is :no_room(_, _) }
}

// The plan for a promise's area, without that promise's own load.
fn other_food(shown: Desk, offered: Offer) -> List<Outcome> {
  entry =
    shown.queue.first_where(each => each.offer == offered) else panic("a promise is in the queue")
  var outcomes = copy shown.plan_for(offered).outcomes
  if shown.position_in_plan(entry) is some(position) { _ = outcomes.remove(position) }
  outcomes
}

fn losses_between(before: [Outcome], after: [Outcome]) -> List<Loss> {
  claim lists_extra_waste(result, before, after)

  earlier = before.group_by(outcome => outcome.lot)
  var losses = List<Loss>(), seen = Map<Lot, Int>()
  for at, outcome in after {
    invariant every lot: Lot {
      (seen.get(lot) else 0) == after[..at].count(each => each.lot == lot)
    }

    invariant losses.sum(loss => loss.cases)
      == range_list(0, at).sum(i => extra_waste_at(i, before, after))
    invariant every i in 0..at {
      extra = extra_waste_at(i, before, after)
      extra == 0 or any loss in losses { loss.lot == after[i].lot and loss.cases == extra }
    }

    turn = seen.get(outcome.lot) else 0
    seen[outcome.lot] = turn + 1
    had = if earlier.get(outcome.lot) is some(twins) and twins.get(turn) is some(twin) {
      twin.wasted
    } else {
      0
    }

    if outcome.wasted > had {
      losses.push(Loss { lot: outcome.lot, cases: outcome.wasted - had })
    }
  }

  losses
}

// Equal lots keep their order, and the newest is the first to lose its room, so they're paired in
// order. If a lot is new to the plan, all of its waste is extra.
spec fn extra_waste_at(at: Int, before: [Outcome], after: [Outcome]) -> Int {
  outcome = after.get(at) else return 0
  turn = after[..at].count(each => each.lot == outcome.lot)
  twin = before.filter(each => each.lot == outcome.lot).get(turn) else return outcome.wasted
  max(outcome.wasted - twin.wasted, 0)
}

// Each lot that would waste more is listed with how much more, and the list adds up to just that.
spec fn lists_extra_waste(losses: [Loss], before: [Outcome], after: [Outcome]) -> Bool {
  losses.sum(loss => loss.cases)
      == range_list(0, after.size).sum(at => extra_waste_at(at, before, after))
    and every at in 0..after.size {
      extra = extra_waste_at(at, before, after)
      extra == 0 or any loss in losses { loss.lot == after[at].lot and loss.cases == extra }
    }
}
