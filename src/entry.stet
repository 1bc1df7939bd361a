// One offer in the queue, and how it stands.
import time { Date }
import ./days { Day }
import ./decisions { Answer }
import ./food { Area, Lot, Pallets }
import ./offer { Offer }
import ./sheets { Sheets }
import ./space { Overflow }

pub type Status =
  | open
  | blocked  // it's undecided, and can't be tried or taken until its area is put right
  | missed   // its arrival day went by with no decision
  | decided(Answer)
  | no_room(promised: Pallets, Overflow)  // it no longer fits, and is left out of the plan
  | area_overfull(promised: Pallets)

// `is_listed` is false for a load whose row has gone from offers.csv.
pub data Entry { offer: Offer, status: Status, is_listed: Bool, moved_to: Date? = none }

// The pallets that the donor expects to deliver, whether or not there's still room for them.
pub fn Entry.promised_pallets(self) -> Pallets? {
  match @status {
    :decided(:promised(pallets)) | :no_room(pallets, _) | :area_overfull(pallets) => pallets
    else => none
  }
}

pub fn Entry.is_received(self) -> Bool {
  @status is :decided(:received_undated(_) | :received_dated(_, _))
}

pub fn Entry.is_left_out_of(self, area_name: Str) -> Bool {
  @offer.area == area_name and @status is :no_room(_, _) | :area_overfull(_)
}

pub fn Entry.due(self) -> Date { @offer.due(@moved_to) }

// A load that's overdue is expected today, until it's moved or marked as received.
pub fn Entry.expected_day(self, today: Day) -> Day { max(@due().day_number(), today) }

pub fn Entry.is_overdue(self, today: Day) -> Bool {
  @promised_pallets() is not none and @due().day_number() < today
}

// The day of a dated count that has this promised load in it already, if its truck came on time.
pub fn Entry.possible_count(self, sheets: Sheets) -> Day? {
  counted = try sheets.areas.first_where(area => area.name == @offer.area)?.counted
  if @is_overdue(counted) { counted } else { none }
}

pub fn Entry.is_in_stock(self, sheets: Sheets) -> Bool {
  @status is :decided(answer) and answer.is_in_stock(@offer.area, sheets)
}

// Whether it's a received load that's added to its area's count.
pub fn Entry.awaits_count(self, sheets: Sheets) -> Bool {
  @is_received() and not @is_in_stock(sheets)
}

// A load that came before the count's day is part of the stock, so it isn't added again.
pub fn Entry.received_load(self, area: Area, today: Day) -> Lot? {
  :decided(:received_dated(_, receipt)) = @status else return none
  if @offer.area != area.name or receipt.day.day_number() < area.count_day(today) { return none }
  receipt.load(@offer)
}

pub fn Entry.planned_load(self, area: Area, today: Day) -> Lot? {
  :decided(:promised(pallets)) = @status else return @received_load(area, today)
  if @offer.area != area.name { return none }
  Lot { ..@offer.load(pallets), arrives: @expected_day(today) }
}
