// Compares two desks, to find what decisions.json has lost between them.
part of desk

// A load's decision that a later desk doesn't have. If it isn't gone, the same pallets are there,
// with another day or without this receipt.
pub data Lapse { had: Decision, is_gone: Bool }

// The promises, moves and receipts here that a later desk has lost.
pub fn Desk.lapses_in(self, later: Desk) -> List<Lapse> {
  // No promise, move or receipt is lost unless it's listed.
  claim every decision in @decisions {
    decision.answer is :referred(_)
      or result.any(lapse => lapse.had == decision)
      or any kept in later.decisions { carries_on(decision, kept, later.sheets) }
  }

  by_offer = index_by_offer(later.decisions)
  var lapses = List<Lapse>()
  for had in @decisions {
    // If an offer was decided under two spellings, one decision keeps its old one.
    if by_offer.get(had.offer) == had { continue }
    found = by_offer.get(later.sheets.respell(had.offer))
    if lapse_of(had, found) is some(lapse) { lapses.push(lapse) }
  }

  lapses
}

// Nothing that was recorded of a load has been lost: it's due on the same day, and either it's just
// as it was, or it was promised and the same pallets have since come.
spec fn carries_on(had: Decision, kept: Decision, sheets: Sheets) -> Bool {
  (kept.offer == had.offer or kept.offer == sheets.respell(had.offer))
    and kept.due() == had.due()
    and match (had.answer, kept.answer) {
      (:promised(promised), :received_undated(pallets) | :received_dated(pallets, _)) =>
        pallets == promised
      else => kept.answer == had.answer
    }
}

fn index_by_offer(made: [Decision]) -> Map<Offer, Decision> {
  claim every offered: Offer {
    if result.get(offered) is some(found) { found.offer == offered and made.has(found) }
  }

  var by_offer = Map<Offer, Decision>()
  for decision in made { by_offer[decision.offer] = decision }
  by_offer
}

fn lapse_of(had: Decision, found: read Decision?) -> Lapse? {
  pallets = try had.answer.pallets()
  kept = found else return Lapse { had, is_gone: true }
  if kept.answer.pallets() != pallets { return Lapse { had, is_gone: true } }

  // A promise loses nothing by being received.
  if kept.moved_to == had.moved_to and (had.answer is :promised(_) or kept.answer == had.answer) {
    return none
  }

  Lapse { had, is_gone: false }
}
