// The shape of the chart of riders aboard. A stop is 10 units wide, and a rider is 1 unit tall.
import ./queue { loads }
import ./sheet { Flow }

pub const stop_width = 10

pub data Point { x: Int, riders: Int }

// At each stop the line falls as riders get off, and then rises as others get on.
pub fn profile(starting: Int, flows: [Flow]) -> List<Point> {
  var points: List<Point> = [Point { x: 0, riders: starting }], arriving = starting
  for at, load in loads(starting, flows) {
    middle = at * stop_width + stop_width / 2
    points.push(Point { x: middle - 2, riders: arriving })
    points.push(Point { x: middle, riders: load.through })
    points.push(Point { x: middle + 2, riders: load.leaving })
    arriving = load.leaving
  }

  points.push(Point { x: flows.size * stop_width, riders: arriving })
  points
}

// The vertical axis, which has a line at each multiple of `step`.
pub data Scale { low: Int, high: Int, step: Int }

// It always has zero, and leaves room above the points for their labels.
pub fn Scale.around(points: [Point]) -> Scale {
  var low = 0, high = 4
  for point in points {
    low = min(low, point.riders)
    high = max(high, point.riders)
  }

  margin = (high - low).ceil_div(10)
  Scale {
    low: if low < 0 { low - margin } else { 0 },
    high: high + margin,
    step: round_step(high - low),
  }
}

// The smallest of 1, 2, 5, 10, 20 and so on that divides the span into six parts or fewer.
fn round_step(span: Int) -> Int {
  var power = 1
  loop {
    if [1, 2, 5].first_where(digit => 6 * digit * power >= span) is some(digit) {
      return digit * power
    }

    power *= 10
  }
}

pub fn Scale.ticks(self) -> List<Int> {
  first = @low.ceil_div(@step)
  List.filled_by(@high / @step - first + 1, at => (first + at) * @step)
}

// How far up the axis this many riders are, from 0 to 100.
pub fn Scale.percent(self, riders: Int) -> F64 { 100.0 * F64(riders - @low) / F64(@high - @low) }
