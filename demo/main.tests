import system { FakeStdout }

fn near_and_quiet() -> List<StationFile> {
  [
    StationFile { name: "near", times: [10, 50, 90] },
    StationFile { name: "quiet", times: [10, 20, 90] },
  ]
}

// Indexes the two files above, and then searches the archive as it is now.
fn report_on(archive: [StationFile]) -> List<Text> {
  var known = Index.new(), stdout = FakeStdout.new()
  for file in near_and_quiet() { known.put(file.name, file.stamp(), file.times) }
  with Console = edit stdout {
    search(archive, known, Moment.epoch() + 40us, Moment.epoch() + 50us)
  }

  stdout.out.utf8_lossy().lines()[1..].map(line => copy line)
}

test "only a file that might have a tremor is opened" {
  expect report_on(near_and_quiet())
    == ["  opened near (might hold): 1 tremor", "1 file stayed unopened"]
}

test "a file that has changed, or that the index doesn't know, is opened" {
  archive = [
    StationFile { name: "quiet", times: [10, 20, 45, 90] },
    StationFile { name: "new", times: [] },
  ]
  expect report_on(archive) == [
    "  opened quiet (stale): 1 tremor",
    "  opened new (not indexed): 0 tremors",
    "0 files stayed unopened",
  ]
}
