// The readings that stand for one station on one day.
import bytes { Bytes }
import ./calendar { SinceMidnight }
import ./rating { Meters }

pub type Source = automatic | manual

// A day has at most one reading for each time and source.
pub data Reading { time: SinceMidnight, source: Source, level: Meters }

// The order is fixed, so the list doesn't depend on the order in which the readings arrived.
pub type Readings { pub readonly list: List<Reading> = [] }
  claim every i in 1..@list.size {
    rank(@list[i - 1].time, @list[i - 1].source) < rank(@list[i].time, @list[i].source)
  }

pub Readings is Bytes

// Orders readings by time, with a hand reading after an automatic one that has the same time.
fn rank(time: SinceMidnight, source: Source) -> Int { 2 * time.micros() + Int(source) }

// Whether times rise, and two readings share one only if a hand reading follows an automatic one.
pub spec fn is_in_order(list: [Reading]) -> Bool {
  every i in 0..list.size {
    every j in 0..i {
      list[j].time < list[i].time
        or (list[j].time == list[i].time
          and list[j].source == :automatic
          and list[i].source == :manual)
    }
  }
}

// A set of readings has only one order, so it doesn't matter which of them arrived first.
pub proof fn same_members_are_equal(a: [Reading], b: [Reading]) {
  require is_in_order(a),
    is_in_order(b),
    every reading: Reading { a.has(reading) == b.has(reading) }
  claim a == b
}

pub fn Readings.empty() -> Readings { Readings {} }

// Adds or corrects a reading, or withdraws it if there's no level. Returns whether that changed
// anything.
pub fn Readings.set(edit self, time: SinceMidnight, source: Source, level: Meters?) -> Bool {
  claim is_only_change((old self).list, @list, time, source, level)
  claim result == (@list != (old self).list)

  at = @list.partition_point(each => rank(each.time, each.source) < rank(time, source))
  is_known = at < @list.size and @list[at].time == time and @list[at].source == source
  if level is some(new_level) {
    if not is_known {
      @list.insert(at, Reading { time, source, level: new_level })
      return true
    }

    if @list[at].level == new_level { return false }
    @list[at].level = new_level
    return true
  }

  if is_known { _ = @list.remove(at) }
  is_known
}

// Whether this time and source now have just this level, and the other readings are as they were.
pub spec fn is_only_change(
  before: [Reading],
  after: [Reading],
  time: SinceMidnight,
  source: Source,
  level: Meters?,
) -> Bool {
  every reading: Reading {
    after.has(reading)
      == if reading.time == time and reading.source == source {
        level == reading.level
      } else {
        before.has(reading)
      }
  }
}
