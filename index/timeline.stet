// What an index keeps of one file's times.
must not panic

import ../tremor { Events, ExtraBits, OutOfOrder }

pub type Timeline { events: Events? }

pub fn Timeline.of(times: [Int], extra_bits: ExtraBits) -> Timeline fails OutOfOrder {
  Timeline { events: tremor.build(times, extra_bits).events }
}

pub fn Timeline.might_hold(self, early: Int, late: Int) -> Bool {
  proved require early <= late

  @events is some(events) and events.might_hold(early, late)
}
