// Runs an index through generated steps, beside a plain model that keeps every time.
import tremor { ExtraBits, OutOfOrder }
import tremor/index { AppendError, Index, Listed, TrimError }
import ./model
import ./samples

type Name = one | two
type Stamp = red | green

// `count` times, `1 << scale` apart, that start `offset` after the file's last. One roll in eight
// puts the last of them out of order.
data Times { offset: Offset, count: Count, scale: Scale, roll: Roll }
type Offset = Int where -1 <= it <= 3
type Count = Int where 0 <= it <= 300
type Scale = Int where 0 <= it <= 40
type Roll = Int where 0 <= it <= 7

// `offset` after the time that's `roll` sevenths of the way through the file.
data Instant { roll: Roll, offset: Offset }

type Step =
  | put(Name, Stamp, Times)
  | append(Name, Stamp, Stamp, Times)
  | trim(Name, Stamp, Stamp, Instant)
  | remove(Name)
  | reload

type Steps = List<Step> where it.size <= 16

// False alarms may fall between `trimmed_at` and the first time.
data PlainFile { stamp: Stamp, times: List<Int>, trimmed_at: Int? = none }
type Plain = Map<Name, PlainFile>

fn Times.after(self, file: read PlainFile?) -> List<Int> {
  start = (file?.times.last() else 0) + @offset
  var times = List.filled_by(@count, at => start + (at << @scale))
  if @roll == 7 and @count > 1 { times[@count - 1] = start - 1 }
  times
}

fn Instant.among(self, times: [Int]) -> Int {
  (times.get((times.size - 1) * @roll / 7) else 0) + @offset
}

fn PlainFile.trimmed(self, stamp: Stamp, instant: Int) -> PlainFile {
  times = @times.filter(time => time >= instant)
  if times.is_empty() { return PlainFile { stamp, times } }
  if times.size == @times.size and @trimmed_at is none { return PlainFile { stamp, times } }
  PlainFile { stamp, times, trimmed_at: max(@trimmed_at else instant, instant) }
}

fn first_fall(times: [Int]) -> Size? {
  for at in 1..times.size {
    if times[at] < times[at - 1] { return at }
  }

  none
}

fn append_refusal(file: read PlainFile?, previous: Stamp, times: [Int]) -> AppendError? {
  known = file else return :unknown_name
  if known.stamp != previous { return :wrong_stamp }
  if first_fall(times) is some(at) { return :out_of_order(at) }
  if known.times.last() is some(last) and times.any(time => time < last) {
    :before_last
  } else {
    none
  }
}

fn trim_refusal(file: read PlainFile?, previous: Stamp) -> TrimError? {
  known = file else return :unknown_name
  if known.stamp != previous { :wrong_stamp } else { none }
}

// Makes a call on each index. It has to be refused just as expected, and then to change nothing.
fn expect_outcome<E: Equal + Owned>(
  edit archives: [Index; 2],
  expected: E?,
  call: fn(edit Index) fails E,
) {
  saved = archives[0].save()
  for edit archive in archives {
    var refused: E? = none
    call(edit archive) catch e { refused = e }
    expect refused == expected
    if refused is not none { expect archive.save() == saved }
  }
}

// Takes the step in each of the indexes, though only the last is ever reloaded.
fn take_step(step: Step, edit archives: [Index; 2], edit plain: Plain) {
  match step {
    :put(name, stamp, made) => {
      times = made.after(none)
      expected = first_fall(times).map(at => OutOfOrder { index: at })
      expect_outcome(edit archives, expected, (edit archive) => {
        archive.put(name.name, stamp.name, times)
      })

      if expected is none { plain[name] = PlainFile { stamp, times } }
    }
    :append(name, previous, stamp, made) => {
      times = made.after(plain.get(name))
      expected = append_refusal(plain.get(name), previous, times)
      expect_outcome(edit archives, expected, (edit archive) => {
        archive.append(name.name, previous.name, stamp.name, times)
      })

      if expected is none {
        plain[name] = PlainFile { ..plain[name], stamp, times: plain[name].times + times }
      }
    }
    :trim(name, previous, stamp, made) => {
      instant = made.among(plain.get(name)?.times else [])
      expected = trim_refusal(plain.get(name), previous)
      expect_outcome(edit archives, expected, (edit archive) => {
        archive.trim(name.name, previous.name, stamp.name, instant)
      })

      if expected is none { plain[name] = plain[name].trimmed(stamp, instant) }
    }
    :remove(name) => {
      for edit archive in archives { archive.remove(name.name) }
      plain.swap_remove(name)
    }
    :reload => archives[1] = Index.load(archives[1].save())
  }
}

fn expect_plain_answers(
  archives: [Index; 2],
  plain: Plain,
  name: Name,
  stamp: Stamp,
  is_exact: Bool,
) {
  listing = [Listed { name: name.name, stamp: stamp.name }]
  times = plain.get(name)?.times else []
  start = plain.get(name)?.trimmed_at else times.first() else 0
  some_times = times.chunks(37).map(chunk => chunk[0]) + times.last_items(1) + [start]
  samples.each_range(samples.critical_instants(some_times, []), (from, to) => {
    found = archives[0].search(from, to, listing)
    expect archives[1].search(to, from, listing) == found
    reasons = found.map(file => file.reason)
    if not plain.has(name) {
      expect reasons == [:not_indexed]
    } else if plain[name].stamp != stamp {
      expect reasons == [:stale]
    } else if model.list_holds(times, from, to) {
      expect reasons == [:might_hold]
    } else if is_exact or times.all(time => time < from) or to < start {
      expect reasons.is_empty()
    }
  })
}

test "an index agrees with a plain model, whether or not it's reloaded" (steps: Steps) {
  extra_bits: ExtraBits = each(4, 56)
  var archives = [Index.new(extra_bits), Index.new(extra_bits)], plain: Plain = Map()

  // With both files there from the start, more of the appends are accepted.
  few = Times { offset: 0, count: 3, scale: 30, roll: 0 }
  for step in Name.all.map(name => Step.put(name, :red, few)) + steps {
    take_step(step, edit archives, edit plain)
    expect archives[0].save() == archives[1].save()
    for name in Name.all {
      for stamp in Stamp.all {
        expect_plain_answers(archives, plain, name, stamp, extra_bits == 56)
      }
    }
  }
}
