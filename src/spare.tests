import system { FakeDisk }
import tasks
import ./studies { clays }

with Fs, Disk, FileInfo, FileControl = FakeDisk.new()

fn Spare.has_on_disk(self, study: Study) -> Bool {
  name = @name else return false
  io.read_text("./{name}") == store.to_json(study)
}

fn kept_names() -> List<Text> {
  io.list_names(".").filter(name => name.starts_with("unsaved"))
}

test "an unsaved file's name is taken by anything at all, even the same study" {
  io.save("unsaved-1.json", store.to_json(clays(1)))
  io.save("unsaved-2.json", "")
  io.make_folders("unsaved-3.json")
  var spare = Spare.new()
  spare.keep(".", clays(1))
  spare.keep(".", clays(2))
  expect spare.name == "unsaved-4.json" and spare.has_on_disk(clays(2))
  expect io.read_text("unsaved-1.json") == store.to_json(clays(1))
}

test "a study that's already kept isn't written again" {
  var spare = Spare.new()
  spare.keep(".", clays(1))
  changes = Fs.changes_tried
  spare.keep(".", clays(1))
  expect Fs.changes_tried == changes
}

test "a file that's removed comes back, and one that's changed is left for another" {
  var spare = Spare.new()
  spare.keep(".", clays(1))
  next = clays(each(1, 2))
  io.remove("unsaved-1.json")
  spare.keep(".", next)
  expect spare.name == "unsaved-1.json" and spare.has_on_disk(next)

  io.save("unsaved-1.json", "someone else's")
  spare.keep(".", next)
  expect spare.name == "unsaved-2.json" and spare.has_on_disk(next)
  expect io.read_text("unsaved-1.json") == "someone else's"
}

test "windows that keep their work at once each have a file of their own" {
  spares = tasks.map([0, 1, 2], window => {
    var spare = Spare.new()
    spare.keep(".", clays(9))
    spare.keep(".", clays(window))
    spare
  })

  expect kept_names() == ["unsaved-1.json", "unsaved-2.json", "unsaved-3.json"]
  for window, spare in spares { expect spare.has_on_disk(clays(window)) }
}

test "a write that fails at any point doesn't block the next, or lead to a second file" {
  var spare = Spare.new()
  if each(false, true) { spare.keep(".", clays(0)) }
  Fs.failing_changes = [each(0..12)]
  spare.keep(".", clays(1)) catch _ {}
  Fs.failing_changes = []

  next = clays(each(0, 1, 2))
  spare.keep(".", next)
  expect kept_names() == ["unsaved-1.json"] and spare.has_on_disk(next)
}

test "a full disk doesn't make another window's file this one's" {
  var spare = Spare.new(), other = Spare.new()
  Fs.free_bytes = 0
  expect spare.keep(".", clays(1)) fails io.Error { reason: :full, .. }
  Fs.free_bytes = 1_000_000

  other.keep(".", clays(1))
  spare.keep(".", clays(2))
  expect other.has_on_disk(clays(1)) and spare.has_on_disk(clays(2))
}

test "work that was said to be kept survives a power cut" {
  var spare = Spare.new()
  if each(false, true) { spare.keep(".", clays(0)) }
  Fs.failing_changes = [each(0..12)]
  spare.keep(".", clays(1)) catch _ {}
  Fs.failing_changes = []

  spare.keep(".", clays(1))
  Disk.restart(each(0..10))
  expect spare.has_on_disk(clays(1))
}
