import system { FakeDisk }
import tasks

with Fs, Disk, FileInfo, FileControl = FakeDisk.new()

test "of two saves at once, only one succeeds, and the file has its text" {
  io.save("repair.txt", "Old.")
  opened = Document.open("repair.txt")
  is_saved = simulate(only: [], () => tasks.map_index(2, writer => {
    var own = copy opened
    own.save("Writer {writer}.")
  }))

  expect is_saved.count(has_won => has_won) == 1
  expect io.read_text("repair.txt") == if is_saved[0] { "Writer 0." } else { "Writer 1." }
}

test "a save that failed isn't later taken for another program's change" {
  io.save("repair.txt", "Old.")
  var document = Document.open("repair.txt")
  simulate(() => {
    _ = document.save("First.")
    _ = document.save("Second.")
  })

  expect document.save("Third.") and io.read_text("repair.txt") == "Third."
}

// With only three texts, a writer often goes back to one that the file has had before.
type Version = first | second | third
type Event = saves(Version) | overwrites(Version) | another_writes(Version) | another_deletes

test "a save keeps my text, or else leaves someone else's alone and says so" (events: List<Event>) {
  io.save("repair.txt", "first")
  var document = Document.open("repair.txt"), mine = "first", is_refused = false
  for event in events {
    before = contents()
    match event {
      :another_writes(version) => io.save("repair.txt", version.name)
      :another_deletes => io.remove("repair.txt")
      :saves(version) | :overwrites(version) => {
        has_news = version.name != mine or is_refused
        is_theirs = before is some(text) and text != mine
        is_refused = has_news and is_theirs and event is :saves(_)
        expect document.save(version.name, event is :overwrites(_)) == not is_refused
        expect (document.problem == :changed_by_another) == is_refused
        if has_news and not is_refused {
          mine = version.name
          expect contents() == mine
        } else {
          expect contents() == before
        }
      }
    }
  }
}

fn contents() -> Text? {
  io.read_text("repair.txt") catch io.Error { reason: :missing, .. } { return none }
}
