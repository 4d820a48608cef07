import system { FakeStdout }

test "only a file that might have a tremor is opened" {
  archive = [("near", [10, 50, 90]), ("quiet", [10, 20, 90])].map(((name, times)) => {
    StationFile { name, times, saved_filter: tremor.build(times).save() }
  })

  var stdout = FakeStdout.new()
  with Console = edit stdout {
    search(archive, Moment.epoch() + 40us, Moment.epoch() + 50us)
  }

  expect stdout.out.utf8_lossy().lines()[1..]
    == ["  opened near: 1 tremor", "1 file stayed unopened"]
}
