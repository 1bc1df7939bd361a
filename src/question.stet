// What she can ask to do with an offer, and the question that comes before it's saved.
import ./decisions
import ./desk { Action, Desk }
import ./entry { Entry }
import ./fallout { Fallout, Review }
import ./food { Pallets }
import ./form { Form }
import ./sheets { Problem }

pub table Command | key: Char | help: Str {
  take_all        | 'a'       | "take all"
  take_part       | 'p'       | "take this part"
  refer           | 'r'       | "refer"
  move            | 'd'       | "move day"
  receive         | 'm'       | "mark received"
  undo            | 'u'       | "undo"
}

// Says why the command doesn't apply to this offer, or returns none. Whether an amount fits, or
// what's typed in a form is allowed, is judged once she has given it.
pub fn Command.objection(self, shown: Desk, entry: Entry) -> Text? {
  is_promised = entry.promised_pallets() is not none
  match self {
    :take_all | :take_part if entry.status is :open => none
    :take_all | :take_part => shown.objection(entry, :accept(entry.offer.pallets))
    :refer => shown.objection(entry, :refer(""))
    :move if is_promised => none
    :move => shown.objection(entry, :move(entry.due()))
    :receive if is_promised and shown.sheets.is_dated(entry.offer.area) => none
    :receive => shown.objection(entry, :receive_undated)
    :undo => shown.objection(entry, :undo)
  }
}

pub type Question =
  | accept(Pallets)
  | refer(partner: Text)  // as typed so far
  | receive_undated
  | undo
  | undo_receipt(Fallout?)  // none in an overfull area
  | form(Form, Review)

// `part` is the amount that's being tried. Fails if the command is refused.
pub fn Question.new(command: Command, shown: Desk, entry: Entry, part: Pallets) -> Question {
  if command.objection(shown, entry) is some(message) { fail Problem { message } }
  match command {
    :take_all => about_taking(entry.offer.pallets, shown, entry)
    :take_part => about_taking(part, shown, entry)
    :refer => :refer("")
    :move => with_form(form.for_move(entry, shown.sheets), shown, entry)
    :receive if shown.sheets.is_dated(entry.offer.area) =>
      with_form(form.for_receipt(entry, shown.sheets), shown, entry)
    :receive => :receive_undated
    :undo if entry.is_received() => :undo_receipt(fallout.if_planned(shown, entry, :undo))
    :undo => :undo
  }
}

fn about_taking(pallets: Pallets, shown: Desk, entry: Entry) -> Question {
  if shown.objection(entry, :accept(pallets)) is some(message) { fail Problem { message } }
  :accept(pallets)
}

// A form is always reviewed afresh, so that the review is of what's on the screen.
pub fn with_form(typed: Form, shown: Desk, entry: Entry) -> Question {
  :form(typed, typed.review(shown, entry))
}

// What confirming would save, or none if what she has typed is refused.
pub fn Question.action(self) -> Action? {
  match self {
    :accept(pallets) => :accept(pallets)
    :refer(partner) => :refer(decisions.tidy_partner(partner))
    :receive_undated => :receive_undated
    :undo | :undo_receipt(_) => :undo
    :form(_, :allowed(action, _)) => action
    :form(_, :refused(_)) => none
  }
}
