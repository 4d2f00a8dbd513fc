import sim
import system { FakeDisk }
import tasks
import ./drawn { DrawnStudy }
import ./example
import ./layer { Layer, Name }
import ./studies { clays }

with Fs, Disk, FileInfo, FileControl = FakeDisk.new()

test "the example reads back as it was saved" {
  var opened = Store.open("site")
  opened.save("site", example.jakarta())
  expect Store.open("site").saved == example.jakarta()
}

test "any study reads back as it was saved, with any names" (
  sample: DrawnStudy,
  layer: Layer,
  name: Name,
) {
  var study = sample.study(), opened = Store.open("site")
  study.add_layer(0, Layer { ..layer, well: layer.well % study.wells.size })
  if not study.scenarios.has(name) { study.rename_scenario(0, name) }
  opened.save("site", study)
  expect Store.open("site").saved == study
}

test "a file that breaks a rule of the tables is refused" {
  (valid, broken) = each(
    (`"thickness": 14.00`, `"thickness": 0`),
    (`"soil": "clay"`, `"soil": "peat"`),
    (`"year": 1982`, `"year": 1975`),
    (`"year": 1982`, `"year": 1999`),
    (`"Refill deep"`, `"Refill deep", "One too many"`),
    (`"Refill deep"`, `"Keep pumping"`),
    (`"Middle"`, `"Middle", "One too many"`),
    (`"Middle"`, `"Deep"`),
    (`"Middle"`, `" "`),
    (`"well": 2`, `"well": 3`),
    (`"well": 2`, `"well": -1`),
    (`"preload"`, `"misspelled"`),
    (`"zero_year": 1975`, `"zero_year": 1976`),
    (`"zero_year": 1975`, `"zero_year": null`),
  )
  io.make_folders("site")
  io.save("site/study.json", to_json(example.jakarta()).replace(valid, broken))
  expect Store.open("site") fails json.Error { .. }
}

test "of two windows that save at once, one is kept and the other is told" {
  windows = [Store.open("site"), Store.open("site")]
  kept = tasks.map([0, 1], index => {
    var window = copy windows[index]
    window.save("site", clays(index + 1)) catch io.Error { reason: :changed, .. } { return false }

    true
  })

  expect kept.count(is_kept => is_kept) == 1
  expect Store.open("site").saved == clays(if kept[0] { 1 } else { 2 })
}

test "a save that fails at any point doesn't block the next" {
  var opened = Store.open("site")
  Fs.failing_changes = [each(0..12)]
  opened.save("site", clays(1)) catch _ {}
  Fs.failing_changes = []

  next = clays(each(0, 1, 2))
  opened.save("site", next)
  expect Store.open("site").saved == next
}

test "a power cut leaves the old study or the new one" {
  var opened = Store.open("site")
  opened.save("site", clays(1))
  Disk.power_loss_after = each(0..10)
  opened.save("site", clays(2)) catch _ {}
  Disk.restart(each(0..10))

  found = Store.open("site").saved
  expect found == opened.saved or found == clays(2)
}
