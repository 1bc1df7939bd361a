// The state of the interface, and what the coordinator can do to it.
import ./days { Day, Today }
import ./desk { Action, Desk }
import ./entry { Entry }
import ./folder
import ./food { Pallets }
import ./form { Form }
import ./lapse_report
import ./plan { Trial }
import ./question { Command, Question }
import ./sheets { Problem }
import ./suggestion { Suggestion }

// The part of an open offer that's being tried.
pub data Preview { pallets: Pallets, trial: Frozen<Trial>, suggestion: Suggestion }

pub table Screen | key: Char | title: Str {
  offers         | '1'       | "Offers"
  receiving      | '2'       | "Receiving"
  replies        | '3'       | "Replies"
  stock          | '4'       | "Stock"
  deliveries     | '5'       | "Deliveries"
}

pub type Notice = done(Text) | refused(Text)

// The whole state is copied at every key, so its large parts are Frozen.
pub type App {
  path: Path,
  today: Today,
  pub readonly desk: Frozen<Desk>,
  suggestions: Map<Size, Suggestion> = Map(),  // by position in the desk's queue
  pub readonly selected: Size = 0,
  pub readonly preview: Preview? = none,
  pub readonly question: Question? = none,  // about the selected offer
  pub screen: Screen = :offers,
  pub readonly viewed_day: Day,  // on the Stock and Deliveries screens
  pub plan_row: Size = 0,        // the row that's selected there
  pub count_row: Size = 0,       // among the dated areas, on the Stock screen
  pub notice: Notice? = none,
}

pub fn App.open(path: Path, today: Today) -> App {
  day = today.day()
  var app = App { path, today, desk: Frozen.of(folder.open(path, day)), viewed_day: day }
  app.start_preview()
  app
}

pub fn App.entry(self) -> read Entry? { @desk.queue.get(@selected) }

pub fn App.day_name(self, day: Day) -> Text { days.short_name(day, @desk.sheets.today) }

// A suggestion takes several projections, so it's worked out only when its offer comes into view.
pub fn App.suggestion_at(edit self, position: Size) -> Suggestion {
  @suggestions.get_or_insert_by(position, () => @desk.suggest(@desk.queue[position].offer))
}

pub fn App.select(edit self, position: Size) {
  if position == @selected { return }
  @selected = position
  @start_preview()
}

// Starts from the suggestion. If that's nothing, one pallet shows why.
fn App.start_preview(edit self) {
  @preview = none
  if @entry()?.status is some(:open) { @try_pallets(max(@suggestion_at(@selected).pallets, 1)) }
}

// Ignores an amount that isn't on offer, as when an arrow key is held down.
pub fn App.try_pallets(edit self, pallets: Int) {
  entry = @entry() else return
  if entry.status is :open and 1 <= pallets <= entry.offer.pallets {
    trial = Frozen.of(@desk.trial(entry.offer, pallets))
    @preview = Preview { pallets, trial, suggestion: @suggestion_at(@selected) }
  }
}

// Ignores a day before today, or past the end of the calendar.
pub fn App.view_day(edit self, number: Int) {
  if Day.of(number) is some(day) and day >= @desk.sheets.today { @viewed_day = day }
}

pub fn App.ask(edit self, command: Command) {
  entry = @entry() else return
  part = @preview?.pallets else entry.offer.pallets
  asked = Question.new(command, @desk.value, entry, part) catch problem {
    return @refuse(problem.message)
  }

  if asked is :accept(pallets) { @try_pallets(pallets) }
  @question = asked
}

// The offer that the open question is about.
pub fn App.subject(self) -> read Entry {
  @entry() else panic("a question is about the selected offer")
}

pub fn App.name_partner(edit self, partner: Str) { @question = :refer(partner) }

// A review takes several projections, so it's kept until the form changes.
pub fn App.fill_in(edit self, typed: Form) {
  if @question is some(:form(had, _)) and had == typed { return }
  @question = question.with_form(typed, @desk.value, @subject())
}

pub fn App.cancel(edit self) { @question = none }

// If what she has typed is refused, the question stays open and says why.
pub fn App.confirm(edit self) {
  action = @question?.action() else return
  @question = none
  @save(action)
}

// The screen changes only once the decision is saved.
fn App.save(edit self, action: Action) {
  saved = folder.save(@path, @today.day(), @desk.value, @subject(), action) catch problem {
    return @refuse("Not saved. {problem.message}")
  }

  @replace_desk(saved)
  @notice = :done("Saved.")
}

pub fn App.reload(edit self) {
  @load_folder() catch problem { return @refuse(problem.message) }
  @notice = :done("Loaded the files again.")
}

// It loads the folder first, so that the calendar has loads that someone else has accepted.
pub fn App.write_paperwork(edit self) {
  estimate = {
    @load_folder()
    folder.write_paperwork(@path, @desk.value)
  } catch problem {
    return @refuse("Not written. {problem.message}")
  }

  wrote = "Wrote {folder.calendar_file} and {folder.replies_file}."
  @notice = match estimate {
    :written => :done("{wrote} This morning's stock is in {folder.estimate_file}.")
    :kept => :refused(
      "{wrote} {folder.estimate_file} was kept, since it may have your corrections, and isn't up to date. Move it away to get a new one."
    )
  }
}

// If the folder has lost a promise, a move or a receipt, this loads it and then fails. So she's
// told before anything replaces the paperwork, which may be the last record of that load.
fn App.load_folder(edit self) {
  loaded = folder.load(@path, @today.day())
  lapses = @desk.lapses_in(loaded)
  @replace_desk(loaded)
  if not lapses.is_empty() {
    fail Problem { message: lapse_report.describe(lapses, @desk.sheets) }
  }
}

fn App.replace_desk(edit self, take next: Desk) {
  @selected = next.queue.find_where(entry => entry.offer == @entry()?.offer) else 0
  @viewed_day = max(@viewed_day, next.sheets.today)
  @desk = Frozen.of(next)
  @suggestions.clear()
  @start_preview()
}

fn App.refuse(edit self, message: Str) { @notice = :refused(message) }
