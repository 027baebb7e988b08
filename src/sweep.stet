// Finds the cheapest division at a price, with eight ranges' costs to a vector.
//
// It works in floats, since vectors can divide those, but it's still exact. Each total that's kept
// is a multiple of a half below 2^52, and a sample that's too heavy for that is turned away. A
// total that's too large to be exact is also too large to be the least, except in a Probe.

import cpu/simd512
import ./ranges { Ranges }

const exact_limit = 1 << 52

// Up to here, a mean is near enough to round to the right level, and a count times a level is
// exact.
const max_count = 1 << 34

const lanes = 8
const infinity = F64.infinity()

type Row = [F64; lanes]

// The columns have an item for each cut, as in Ranges, and then repeat the last to fill a row.
// Values are measured from the sample's mean, which keeps the totals small.
pub type Sweep {
  size: Size,
  counts: List<F64>,
  sums: List<F64>,
  lowest_levels: List<F64>,
  highest_levels: List<F64>,
  sum_of_squares: F64,

  // For the cheapest division of the first i points: its total, and where its last range starts.
  totals: List<F64>,
  starts: List<i32>,
}
  claim @size <= 1 << 16 and @counts.size == @size + 1 + padding and @sums.size == @counts.size
  claim @lowest_levels.size == @counts.size and @highest_levels.size == @counts.size
  claim @totals.size == @counts.size and @starts.size == @counts.size

// Returns none if the sample is too heavy.
pub simd fn Sweep.new(ranges: Ranges) -> Sweep? {
  claim never panics

  simd512.enable()
  size = ranges.point_count()
  (count, sum) = (ranges.counts[size], ranges.sums[size])
  center = u16(sum / max(count, 1))
  squares = ranges.sum_of_squares + i128(center) * (center * count - 2 * sum)
  if count > max_count or squares >= exact_limit { return none }

  middle = F64(center)
  counts = column(size, i => F64(ranges.counts[i]))
  Sweep {
    size,
    sums: column(size, i => F64(ranges.sums[i]) - middle * counts[i]),
    counts,
    lowest_levels: column(size, i => F64(ranges.lowest_levels[i]) - middle),
    highest_levels: column(size, i => F64(ranges.highest_levels[i]) - middle),
    sum_of_squares: F64(squares),
    totals: List.filled(size + 1 + padding, 0.0),
    starts: List.filled(size + 1 + padding, i32(0)),
  }
}

const padding = 2 * lanes

inline fn column(size: Size, item: fn(Int) -> F64) -> List<F64> {
  var items = List<F64>()
  items.reserve_exact(size + 1 + padding)
  for i in 0..size + 1 { items.push(item(i)) }
  items.grow_by(padding, item(size))
  items
}

// Returns the cuts of the division whose squared error, plus `price` and a half for each range, is
// least. Returns none if that total is too large to be exact.
pub fn Sweep.cheapest_cuts(edit self, price: i128) -> List<Int>? {
  claim never panics
  claim terminates
  claim if price >= exact_limit { result is none }

  if price >= exact_limit { return none }
  columns = Columns { counts: @counts, sums: @sums, lows: @lowest_levels, highs: @highest_levels }
  fill(columns, @size, F64(price) + 0.5, edit @totals, edit @starts)
  if @totals[@size] + @sum_of_squares >= F64(exact_limit) { return none }

  var cuts: List<Int> = [@size], cut: Int = @size
  while cut > 0 {
    decreases cut

    cut = @starts[cut]
    cuts.push(cut)
  }

  cuts.reverse()
  cuts
}

type Columns { counts: [F64], sums: [F64], lows: [F64], highs: [F64] }
  where sums.size == counts.size and lows.size == counts.size and highs.size == counts.size

type Place = Int where 0 <= it <= 1 << 17

// The best start for a range that ends at `end`, of those up to `checked`.
//
// All of those can have totals that are too large to be exact. But each is rounded just once, which
// can only turn a loss into a tie, and a tie goes to the later start. So `start` is never too
// early.
data Probe { end: Place, checked: Place, start: Place, total: F64 }

// With this many starts to choose from, or fewer, it's quicker to try them all than to narrow them.
const few_starts = 20

// Works out the totals and starts, a row of ends at a time.
//
// A later end never has an earlier best start. So a row's best starts are between that of the end
// before it, and that of any end after it. Probes of the ends ahead narrow those down by halves.
simd fn fill(columns: Columns, size: Place, price: F64, edit totals: [F64], edit starts: [i32]) {
  require totals.size == columns.counts.size, starts.size == totals.size

  proved require size <= 1 << 16 and totals.size == size + 1 + padding

  claim never panics
  claim terminates
  claim every end in 1..=size { 0 <= starts[end] < end }

  simd512.enable()

  // Each is at most half as far ahead as the one before.
  var probes = [Probe { end: 0, checked: 0, start: 0, total: 0.0 }; 17], depth = 0
  var at: Place = 0, first: Place = 0
  while at < size {
    invariant at % lanes == 0 and first <= at < size + lanes and 0 <= depth < probes.size
    decreases size + lanes - at

    var last = at, end = at + min(at - first, 2 * (size - at + lanes - 1))
    if depth > 0 {
      edit probe = probes[depth - 1]
      if probe.checked < at { probe.update(columns, totals, at) }
      (last, end) = (probe.start, probe.end)
    }

    while last - first > few_starts and end - at >= 2 * lanes {
      invariant are_ahead(probes, depth, at, size) and last <= at
      invariant if depth > 0 {
        end == probes[depth - 1].end
      } else {
        end - at <= min(at, 2 * (size - at + lanes - 1))
      }

      decreases end

      end = at + (end - at) / (2 * lanes) * lanes
      (total, start) = best_start(columns, totals, end, first, last)
      probes[depth] = Probe { end, checked: at, start, total }
      depth += 1
      last = start
    }

    if depth > 0 and end == at + lanes { depth -= 1 }
    fill_row(columns, price, at, first, last, edit totals, edit starts)
    at += lanes
    first = starts[at]
  }
}

// Each probe is at the end of a later row, and they can only halve the distance so many times.
spec fn are_ahead(probes: [Probe; 17], depth: Int, at: Int, size: Int) -> Bool {
  0 <= depth <= 14 and every i in 0..depth {
    probes[i].start <= at
      and probes[i].end % lanes == 0
      and at < probes[i].end < size + lanes
      and probes[i].end - at <= 65_536 >> i
      and every j in 0..i { probes[i].end < probes[j].end }
  }
}

inline fn Probe.update(edit self, columns: Columns, totals: [F64], at: Place) {
  (total, start) = best_start(columns, totals, @end, @checked + 1, at)
  if total <= @total { (@total, @start) = (total, start) }
  @checked = at
}

// Returns the least total for one end, and the last start in first..=last that has it.
inline fn best_start(
  columns: Columns,
  totals: [F64],
  end: Place,
  first: Place,
  last: Place,
) -> (F64, Place) {
  require totals.size == columns.counts.size, last + lanes <= totals.size

  proved require end < totals.size <= 1 << 17

  claim never panics
  claim terminates
  claim result.1 <= last

  count = columns.counts[end]
  sum = columns.sums[end]
  low = columns.lows[end]
  var best = [infinity; lanes], best_starts = [0; lanes], starts = [0; lanes]
  for k in 0..lanes { starts[k] = first + k }
  var at = first
  while at <= last {
    for k in 0..lanes {
      total = total_with(
        totals[at + k],
        count - columns.counts[at + k],
        sum - columns.sums[at + k],
        low,
        columns.highs[at + k],
      )

      allowed = if starts[k] <= last { total } else { infinity }
      best_starts[k] = if allowed <= best[k] { starts[k] } else { best_starts[k] }
      best[k] = lesser(allowed, best[k])
      starts[k] +%= lanes
    }

    at += lanes
  }

  least = least_of(best)
  var start = 0
  for k in 0..lanes {
    start = max(start, if best[k] == least { best_starts[k] } else { 0 })
  }

  // If no start gives a range with a level, then the lanes past `last` tie with the rest.
  (least, min(start, last))
}

// Works out the row of ends after `at`. Of the starts up to `at`, only first..=last can be best.
inline fn fill_row(
  columns: Columns,
  price: F64,
  at: Place,
  first: Place,
  last: Place,
  edit totals: [F64],
  edit starts: [i32],
) {
  require totals.size == columns.counts.size, starts.size == totals.size
  require last <= at, at + lanes < totals.size

  claim never panics
  claim every end in 0..=at { starts[end] == (old starts)[end] }
  claim every end in at + 1..=at + lanes { 0 <= starts[end] < end }

  var counts = [0.0; lanes], sums = [0.0; lanes], lows = [0.0; lanes], highs = [0.0; lanes]
  for k in 0..lanes {
    counts[k] = columns.counts[at + 1 + k]
    sums[k] = columns.sums[at + 1 + k]
    lows[k] = columns.lows[at + 1 + k]
    highs[k] = columns.highs[at + 1 + k]
  }

  var best = [infinity; lanes], best_starts = [0; lanes]
  for start in first..last + 1 {
    before = totals[start]
    count = columns.counts[start]
    sum = columns.sums[start]
    high = columns.highs[start]
    for k in 0..lanes {
      total = total_with(before, counts[k] - count, sums[k] - sum, lows[k], high)
      best_starts[k] = if total <= best[k] { start } else { best_starts[k] }
      best[k] = lesser(total, best[k])
    }
  }

  // A range may start within the row too. If that's best for any end, it is for the last.
  top = lanes - 1
  var rivals: u8 = 0
  for k in 0..lanes {
    total =
      total_with(best[k] + price, counts[top] - counts[k], sums[top] - sums[k], lows[top], highs[k])
    rivals |= if total <= best[top] { u8(1) << k } else { 0 }
  }

  if rivals & 127 != 0 {
    for inner in 0..top {
      invariant every k, each in best_starts { 0 <= each <= at + k }

      before = best[inner]
      for k in 0..lanes {
        cost =
          total_with(price, counts[k] - counts[inner], sums[k] - sums[inner], lows[k], highs[inner])
        total = before + if k > inner { cost } else { infinity }
        best_starts[k] = if (total <= best[k]) & (k > inner) {
          at + 1 + inner
        } else {
          best_starts[k]
        }

        best[k] = lesser(total, best[k])
      }
    }
  }

  for k in 0..lanes { totals[at + 1 + k] = best[k] + price }
  for k in 0..lanes { starts[at + 1 + k] = i32.wrap(best_starts[k]) }
}

// Adds a range's cost, as Ranges.cost has it, to the total before it. An empty range's mean is NaN,
// which gives it the lowest level, and it costs nothing at any level.
inline fn total_with(before: F64, count: F64, sum: F64, lowest: F64, highest: F64) -> F64 {
  mean = (sum / count).round_half_even()
  level = lesser(if mean > lowest { mean } else { lowest }, highest)
  total = level.mul_add(level.mul_add(count, -(sum + sum)), before)
  if lowest <= highest { total } else { infinity }
}

inline fn lesser(a: F64, b: F64) -> F64 {
  if a < b { a } else { b }
}

inline fn least_of(row: Row) -> F64 {
  var least = row, other = [0.0; lanes]
  for round in 0..3 {
    for k in 0..lanes { other[k] = least[k ^ (4 >> round)] }
    for k in 0..lanes { least[k] = lesser(other[k], least[k]) }
  }

  least[0]
}
