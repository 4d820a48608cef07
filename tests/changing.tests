// A file that gains and drops events in one change is appended to first, and then trimmed.
import tremor/index { Index }
import ./archives { search }

fn before_change() -> Index {
  var archive = Index.new()
  archive.put("F", "1", [1000, 2000, 3000])
  archive
}

fn expect_what_is_left(archive: Index) {
  for time in [2000, 3000, 4000] { expect search(archive, "F 2", time, time) == "F might hold" }
}

test "appending and then trimming hides no tremor, even between the two calls" {
  var archive = before_change()
  archive.append("F", "1", "2", [4000])
  expect_what_is_left(archive)
  if each(false, true) { archive = Index.load(archive.save()) }
  archive.trim("F", "2", "2", 2000)
  expect_what_is_left(archive)
  expect search(archive, "F 2", 0, 1999) == ""
}

test "if a change's append is refused, so is its trim, and the file is stale" {
  var archive = before_change()
  archive.append("F", "1", "2", [4000])
  archive.trim("F", "2", "2", 2000)
  expect archive.append("F", "2", "3", [3999, 5000]) fails :before_last
  expect archive.trim("F", "3", "3", 3000) fails :wrong_stamp
  expect search(archive, "F 3", 5000, 5000) == "F stale"
}

test "a change can drop every event that the file had" {
  var archive = before_change()
  archive.append("F", "1", "2", [4000])
  archive.trim("F", "2", "2", 4000)
  expect search(archive, "F 2", 4000, 4000) == "F might hold"
  expect search(archive, "F 2", 0, 3999) == ""
}

// The index can't tell this from a plain trim, which is why the README warns against it.
test "trimming first passes the file as up to date, without its new tremor" {
  var archive = before_change()
  archive.trim("F", "1", "2", 2000)
  expect archive.append("F", "1", "2", [4000]) fails :wrong_stamp
  expect search(archive, "F 2", 4000, 4000) == ""
}
