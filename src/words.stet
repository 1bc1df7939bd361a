// Wording that the screens, the files and the refusals share.
import ./entry { Entry }

pub fn cases(count: Int) -> Text { count.with_noun("case", "cases") }
pub fn pallets(count: Int) -> Text { count.with_noun("pallet", "pallets") }

pub fn load(count: Int, food: Str, donor: Str) -> Text { "{pallets(count)} of {food} from {donor}" }

pub fn promise_name(entry: Entry) -> Text {
  load(entry.promised_pallets() else panic("it's a promise"), entry.offer.food, entry.offer.donor)
}

pub fn lookalike_warning(count: Size) -> Text {
  promises = count.with_noun("unlisted promise has", "unlisted promises have")
  advice = if count == 1 { "it, undo it" } else { "one, undo that one" }
  "{promises} the same donor or food. If this offer replaces {advice} first."
}

pub fn lookalike_names(promises: [Entry]) -> Text {
  "Already promised: {promises.map(entry => promise_name(entry)).join(", ")}."
}
