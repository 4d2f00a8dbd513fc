import ./app { App }
import ./keys { enter, right, tab }
import ./main
import ./older
import ./store { Store }

with main

fn saved_misses() -> List<Text> {
  App.new(Store.open("site").saved).book.forecasts
    .filter_map(found => { (try found.fit).typical_miss().to_fixed(1) })
}

test "an older study's measurements count from its first year, and opening it changes nothing" {
  run_as_written()
  Fs.files["site/study.json"] = copy older.first_file.bytes
  Stdin.after(1s, "q")
  expect main.main() == 0 and Fs.files["site/study.json"] == older.first_file
  expect Store.open("site").saved == older.example() and older.example().zero_year == 1975
  expect saved_misses() == ["30.3", "456.7", "138.7"]

  Stdin.after(1s, "{tab}a1950{enter}{right}" + "{right}0{enter}".repeat(3) + "q")
  expect main.main() == 0 and Store.open("site").saved.zero_year == 1975
  expect saved_misses() == ["159.5", "354.8", "149.2"]
}

test "a study from before there were wells has the same account, and opening it changes nothing" {
  run_as_written()
  Fs.files["site/study.json"] = copy older.second_file().bytes
  Stdin.after(1s, "e")
  Stdin.after(2s, "q")
  expect main.main() == 0 and Fs.files["site/study.json"] == older.second_file()
  expect saved_misses() == ["30.3", "456.7", "138.7"]

  opened = Store.open("site").saved
  forecasts = App.new(opened).book.forecasts
  expect opened.wells == ["Well 1"]
  expect forecasts.map(found => found.account.latest().surface.total) == [3980, 1839, 1858]

  // This is the digest of what that version of the program exported.
  expect main.digest_of("account.csv")
    == "92f182085344a85fb85db0a67899cb73411559150b481e822ec5f99bb69db12e"
}

test "an older study with no measurements has no zero year" {
  Fs.files["site/study.json"] = copy `{"readings": [{"year": 2000, "depths": [1]}]}`.bytes
  expect Store.open("site").saved.zero_year is none
}
