// A station's gauge zeros, rating tables and sensors, and how they turn one level into a flow.
import json { Json }

pub type Meters = Decimal(3)
pub type CubicMetersPerSecond = Decimal(3)

// These two ranges are far wider than any river's. They keep the arithmetic exact.
pub type Elevation = Meters where -10_000 <= it <= 10_000
pub type Flow = CubicMetersPerSecond where 0 <= it <= 10_000_000

// Where the gauge's 0 mark stood, above the station's datum. Moving the gauge starts a new one.
pub data Zero { from: Moment, until: Moment? = none, elevation: Elevation }
  where is_before(from, until), "must begin before it ends"

// A height is above the station's datum, so a table still holds after the gauge is moved.
pub data Point { height: Elevation, flow: Flow }

pub type Points = List<Point>
  where it.size >= 2, "needs at least two points",
    every i in 1..it.size { it[i - 1].height < it[i].height }, "heights must rise",
    every i in 1..it.size { it[i - 1].flow <= it[i].flow }, "flows can't fall"

pub data Table { from: Moment, until: Moment? = none, points: Points }
  where is_before(from, until), "must begin before it ends"

// One end of a sensor's range. It's a level on the gauge, and not a height.
pub type LevelLimit = Meters where -10_000 <= it <= 10_000

pub type Tolerance = Meters where 0 <= it <= 10_000

// What takes the automatic readings.
pub data Sensor {
  from: Moment,
  until: Moment? = none,
  lowest: LevelLimit,
  highest: LevelLimit,
  tolerance: Tolerance,
}
  where is_before(from, until), "must begin before it ends",
    lowest <= highest, "lowest can't exceed highest"

// These lists may be in any order, and may leave gaps.
pub type Zeros = List<Zero>
  where every i in 0..it.size {
    every j in 0..i {
      not overlap(it[i].from, it[i].until, it[j].from, it[j].until)
    }
  }, "two gauge zeros overlap in time"

pub type Tables = List<Table>
  where every i in 0..it.size {
    every j in 0..i {
      not overlap(it[i].from, it[i].until, it[j].from, it[j].until)
    }
  }, "two tables overlap in time"

pub type Sensors = List<Sensor>
  where every i in 0..it.size {
    every j in 0..i {
      not overlap(it[i].from, it[i].until, it[j].from, it[j].until)
    }
  }, "two sensors overlap in time"

pub data Rating { zeros: Zeros, tables: Tables, sensors: Sensors = [] }
pub Rating is Json

// Why a reading has no flow.
pub type Flag = above_table | below_table | no_zero | no_table

pub type Conversion = flow(Flow) | flagged(Flag)

fn is_before(time: Moment, until: Moment?) -> Bool {
  if until is some(end) { time < end } else { true }
}

fn overlap(from: Moment, until: Moment?, other_from: Moment, other_until: Moment?) -> Bool {
  is_before(from, other_until) and is_before(other_from, until)
}

pub spec fn is_in_force(from: Moment, until: Moment?, time: Moment) -> Bool {
  from <= time and if until is some(end) { time < end }
}

spec fn Rating.has_zero_at(self, time: Moment) -> Bool {
  any zero in @zeros { is_in_force(zero.from, zero.until, time) }
}

spec fn Rating.has_table_at(self, time: Moment) -> Bool {
  any table in @tables { is_in_force(table.from, table.until, time) }
}

pub fn Sensor.covers(self, time: Moment) -> Bool { @from <= time and is_before(time, @until) }

pub fn Sensor.can_read(self, level: Meters) -> Bool { @lowest <= level <= @highest }

pub fn Rating.empty() -> Rating { Rating { zeros: [], tables: [] } }

// Whether there are no zeros where there were some, or no tables where there were some.
pub spec fn is_emptied(was: Rating, now: Rating) -> Bool {
  (was.zeros.size > 0 and now.zeros.size == 0) or (was.tables.size > 0 and now.tables.size == 0)
}

pub fn Rating.keeps_some_of_each(self, earlier: Rating) -> Bool {
  claim result == not is_emptied(earlier, self)

  (earlier.zeros.is_empty() or not @zeros.is_empty())
    and (earlier.tables.is_empty() or not @tables.is_empty())
}

pub fn Rating.zero_at(self, time: Moment) -> Elevation? {
  claim (result is not none) == @has_zero_at(time)
  claim every zero in @zeros {
    if is_in_force(zero.from, zero.until, time) { result == zero.elevation }
  }

  @zeros.first_where(zero => zero.from <= time and is_before(time, zero.until))?.elevation
}

fn Rating.points_at(self, time: Moment) -> read Points? {
  @tables.first_where(table => table.from <= time and is_before(time, table.until))?.points
}

pub fn Rating.sensor_at(self, time: Moment) -> Sensor? {
  claim every sensor: Sensor {
    (result == sensor) == (@sensors.has(sensor) and is_in_force(sensor.from, sensor.until, time))
  }

  @sensors.first_where(sensor => sensor.covers(time))
}

// Whether both ratings have the same zero and the same table in force at this time.
pub fn Rating.agrees_with(self, other: Rating, time: Moment) -> Bool {
  claim result == have_same_in_force(self, other, time)

  @zero_at(time) == other.zero_at(time) and @points_at(time) == other.points_at(time)
}

pub spec fn have_same_in_force(a: Rating, b: Rating, time: Moment) -> Bool {
  is_also_in_force(a, b, time) and is_also_in_force(b, a, time)
}

// Whether each zero and table that's in force in one rating is in force in the other.
spec fn is_also_in_force(one: Rating, other: Rating, time: Moment) -> Bool {
  has_zero = every zero in one.zeros {
    if is_in_force(zero.from, zero.until, time) {
      any same in other.zeros {
        is_in_force(same.from, same.until, time) and same.elevation == zero.elevation
      }
    }
  }

  has_table = every table in one.tables {
    if is_in_force(table.from, table.until, time) {
      any same in other.tables {
        is_in_force(same.from, same.until, time) and same.points == table.points
      }
    }
  }

  has_zero and has_table
}

// Converts a level that was read on the gauge at this time. The level may be anything, since a
// broken sensor can send anything.
pub fn Rating.convert(self, time: Moment, level: Meters) -> Conversion {
  // The zero and the table that were in force decide the answer.
  claim every zero in @zeros {
    every table in @tables {
      if is_in_force(zero.from, zero.until, time) and is_in_force(table.from, table.until, time) {
        is_read_from(table.points, zero.elevation.units + level.units, result)
      }
    }
  }

  claim if is_beyond_table(self, time, level) { result is :flagged(:above_table | :below_table) }

  // No other zero or table ever stands in for a missing one, and the flag says which is missing.
  claim (result is :flagged(:no_zero)) == not @has_zero_at(time)
  claim (result is :flagged(:no_table)) == (@has_zero_at(time) and not @has_table_at(time))

  zero = @zero_at(time) else return :flagged(:no_zero)
  points = @points_at(time) else return :flagged(:no_table)
  look_up(points, zero, level)
}

pub spec fn is_beyond_table(rating: Rating, time: Moment, level: Meters) -> Bool {
  any zero in rating.zeros {
    any table in rating.tables {
      height = zero.elevation.units + level.units
      is_in_force(zero.from, zero.until, time)
        and is_in_force(table.from, table.until, time)
        and (table.points.all(point => point.height.units < height)
          or table.points.all(point => point.height.units > height))
    }
  }
}

// Whether this is what a table gives for a height, in millimeters.
pub spec fn is_read_from(points: [Point], height: Int, conversion: Conversion) -> Bool {
  match conversion {
    :flow(flow) => any i in 1..points.size { is_on_line(points[i - 1], points[i], height, flow) }
    :flagged(:above_table) => points.size > 0 and height > points[points.size - 1].height.units
    :flagged(:below_table) => points.size > 0 and height < points[0].height.units
    :flagged(:no_zero | :no_table) => false
  }
}

// Whether the height is between two points, and the flow is on the line that joins them, to the
// nearest liter a second.
pub spec fn is_on_line(low: Point, high: Point, height: Int, flow: Flow) -> Bool {
  rise = high.height.units - low.height.units
  error = (flow.units - low.flow.units) * rise
    - (high.flow.units - low.flow.units) * (height - low.height.units)
  low.height.units <= height <= high.height.units and -rise < 2 * error <= rise
}

fn look_up(points: Points, zero: Elevation, level: Meters) -> Conversion {
  claim is_read_from(points, zero.units + level.units, result)

  // A table is never stretched: a height that gets a flow is within it.
  claim (result is :flow(_))
    == (points[0].height.units <= zero.units + level.units <= points[points.size - 1].height.units)

  // The zero is subtracted from the table, since adding it to a wild level could overflow.
  if level < points[0].height - zero { return :flagged(:below_table) }
  for i in 1..points.size {
    if level <= points[i].height - zero {
      return :flow(interpolate(points[i - 1], points[i], zero + level))
    }
  }

  :flagged(:above_table)
}

fn interpolate(low: Point, high: Point, height: Meters) -> Flow {
  require low.height <= height <= high.height and low.height < high.height and low.flow <= high.flow
  claim is_on_line(low, high, height.units, result)
  claim low.flow <= result <= high.flow

  rise = (high.height - low.height).units
  gain = (high.flow - low.flow).units * (height - low.height).units
  low.flow + CubicMetersPerSecond.units((2 * gain + rise) / (2 * rise))
}
