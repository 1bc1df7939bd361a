// What `w` writes, and what it leaves alone.
import file_details
import io
import random
import ../helpers {
  add_row, count_as_estimated, down, estimate, estimate_on, friday, on_monday, screen_after, start,
  thursday, wednesday, write_storage,
}
import ../paperwork
import ../sample
import ../sheets { Sheet }

with Fs, Disk, FileInfo, FileControl = sample.disk()

test "w writes the paperwork, with what was decided on another terminal" {
  var run = start()
  _ = screen_after("py")
  expect run.press("w").contains("Wrote receiving.csv and replies.txt.")
  expect Fs.files[each("bank/receiving.csv", "bank/replies.txt")].contains("Meadow Dairy")
  Fs.free_bytes = 0
  expect run.press("w").contains("Not written.")
}

test "one pallet or case is singular, and only a reply has commas in its numbers" {
  add_row(:offers, "Mill,Salt,Dry,1,1,2027-01-11,2028-12-31")
  add_row(:offers, "Mill,Tea,Dry,1,1200,2027-01-11,2028-12-31")
  _ = screen_after("ay" + down + "ayw")
  expect Fs.files["bank/replies.txt"].utf8_lossy().lines() == [
    "To Mill:",
    "Thank you for offering 1 pallet of Salt. We can take all of it (1 case) on Mon 11 Jan 2027.",
    "",
    "To Mill:",
    "Thank you for offering 1 pallet of Tea. We can take all of it (1,200 cases) on Mon 11 Jan 2027.",
  ]
  expect Fs.files["bank/receiving.csv"].utf8_lossy().lines()[2]
    == "2027-01-11,Mill,Tea,Dry,1,1200,2028-12-31,26 of 30,"
}

test "w writes this morning's stock, even for an overfull area, and changes no sheet" {
  write_storage(cooler: each(24, 10, 9), counted: on_monday)
  before = copy Fs.files
  expect estimate_on(friday) == [
    "Cottage cheese,Cooler,360,70,2027-01-20",
    "Eggs,Cooler,240,60,2027-02-05",
    "Chicken thighs,Freezer,250,40,2027-05-30",
    "Rice,Dry,320,50,2028-03-01",
    "Canned beans,Dry,720,80,2028-09-30",
  ]
  for sheet in Sheet.all {
    expect Fs.files["bank/{sheet.file}"] == before["bank/{sheet.file}"]
  }
}

test "w keeps a correction in estimate.csv, until it's in stock.csv" {
  write_storage(counted: on_monday)
  var run = start(today: wednesday)
  _ = run.press("w")
  corrected = estimate().replace("Milk,Cooler,200", "Milk,Cooler,170")
  Fs.files["bank/estimate.csv"] = copy corrected.bytes

  for shown in [run.press(down + "pyw"), screen_after("w", today: wednesday)] {
    expect estimate() == corrected and corrected.contains("Milk,Cooler,170")
    expect shown.replace("\n", " ")
      .contains(each("estimate.csv was kept", "isn't up to date", "Move it away"))
    expect Fs.files[each("bank/receiving.csv", "bank/replies.txt")].contains("Frozen peas")
  }

  count_as_estimated("2027-01-13")
  expect estimate_on(thursday).has("Milk,Cooler,30,60,2027-01-16")
  expect not estimate_on(friday).any(row => row.contains("Milk"))
}

type Counting = write | correct | put_back_older | save_as_stock | move_away | next_day | restart

test "however she works on estimate.csv, w replaces it just when that loses nothing" (seed: u64) {
  run_as_written()
  var rng = random.new(seed)
  write_storage(counted: on_monday)
  var today = sample.today
  var run = start()
  var last_written: List<u8>? = none
  var versions: List<List<u8>> = []
  for _ in 0..30 {
    had = copy Fs.files.get("bank/estimate.csv")
    if had is some(text) { versions.push(text) }
    match Counting.all[max(rng.below(Counting.all.size + 3) - 3, 0)] {
      :write => {
        stock = copy Fs.files["bank/stock.csv"]
        shown = run.press("w")
        fresh = paperwork.estimate_csv(run.state.desk.value).into_bytes()
        is_safe = had is none or had == last_written or had == fresh or had == stock
        if is_safe { last_written = fresh }
        expect Fs.files.get("bank/estimate.csv") == if is_safe { last_written } else { had }
        expect shown.contains("was kept") != is_safe and shown.contains("Wrote")
        expect Fs.files["bank/stock.csv"] == stock
      }
      :correct => if had is some(text) {
        Fs.files["bank/estimate.csv"] = concat([text, "Oats,Dry,{rng.below(2)},50,2028-01-01\r\n"])
      }
      :put_back_older => if rng.choice(versions) is some(older) {
        Fs.files["bank/estimate.csv"] = copy older
      }
      :save_as_stock => if had is some(text) { Fs.files["bank/stock.csv"] = text }
      :move_away => _ = Fs.files.swap_remove("bank/estimate.csv")
      :next_day => {
        today += 1
        run = start(today: today)
      }
      :restart => run = start(today: today)
    }
  }
}

test "w writes nothing if stock.csv is a link to estimate.csv" {
  write_storage(counted: on_monday)
  io.rename("bank/stock.csv", "bank/estimate.csv")
  file_details.make_symlink("estimate.csv", "bank/stock.csv")
  var run = start(today: wednesday)
  for _ in 0..2 {
    shown = run.press("w")
    expect io.read_text("bank/stock.csv").contains("Milk,Cooler,300")
    expect shown.contains("Not written. stock.csv and estimate.csv are the same file")
    expect not Fs.files.has("bank/receiving.csv")
  }
}

type Link = from_hers | to_hers | hard

fn read_folder() -> List<(Text, List<u8>)> {
  io.list_names("bank").map(name => (copy name, io.read("bank/{name}")))
}

test "if any of her files is linked with any other that w writes, nothing is written" {
  run_as_written()
  write_storage(counted: on_monday)
  _ = screen_after("py")
  inputs = io.list_names("bank")
  _ = screen_after("w")
  Fs.files["bank/estimate.csv"].extend("Oats,Dry,1,50,2028-01-01\r\n")

  hers = each(inputs + ["estimate.csv"])
  output = each(io.list_names("bank").filter(name => not inputs.has(name) and name != hers))
  io.remove("bank/{output}")
  bank = io.Folder.open_to_edit("bank")
  match each(Link.all) {
    :from_hers => {
      io.rename("bank/{hers}", "bank/{output}")
      file_details.make_symlink_below(bank, hers, output)
    }
    :to_hers => file_details.make_symlink_below(bank, output, hers)
    :hard => file_details.make_hard_link("bank/{hers}", "bank/{output}")
  }

  before = read_folder()
  shown = screen_after("w", today: wednesday).replace("\n", " ")
  expect read_folder() == before
  expect shown.contains("Not written. {hers} and {output} are the same file")
}
