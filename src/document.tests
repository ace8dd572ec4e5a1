import system { FakeDisk }
import tasks

with Fs, Disk, FileInfo, FileControl = FakeDisk.new()

test "of two saves at once, only one succeeds, and the file has its text" {
  io.save("repair.txt", "Old.")
  opened = Document.open("repair.txt")
  is_saved = simulate(only: [], () => tasks.map_index(2, writer => {
    var own = copy opened
    own.save("Writer {writer}.")
  }))

  expect is_saved.count(has_won => has_won) == 1
  expect io.read_text("repair.txt") == if is_saved[0] { "Writer 0." } else { "Writer 1." }
}

test "a save that failed isn't later taken for another program's change" {
  io.save("repair.txt", "Old.")
  var document = Document.open("repair.txt")
  simulate(() => {
    _ = document.save("First.")
    _ = document.save("Second.")
  })

  expect document.save("Third.") and io.read_text("repair.txt") == "Third."
}
