// Guesses which price gives a wanted number of ranges. A bad guess only costs time.
//
// If `count` values are spread evenly over `width`, then k ranges have an error of
// count * width^2 / (12 * k^2). So the cheapest k is the cube root of count * width^2 / (6 *
// price).

import ./ranges { Ranges }

// `elastic` is how many of the ranges come and go with the price. The cap holds others in place, or
// they have a single value already.
pub data Estimate { price: F64, elastic: F64 }

// Some consecutive points, which are taken to be evenly spread. They get `weight` ranges at a price
// of 1, within limits.
data Stretch { weight: F64, fewest: F64, most: F64 }

const stretch_count = 128

// A real sample is lumpy, and so needs fewer ranges than an even one.
const lumpiness = 1.05

pub fn Estimate.new(ranges: Ranges, wanted: Int) -> Estimate {
  claim never panics

  size = ranges.point_count()
  step = max(size / stretch_count, 2)
  stretches = List.filled_by(size.ceil_div(step), i => {
    Stretch.new(ranges, i * step, min((i + 1) * step, size))
  })

  // Bisects for the scale of the weights, which is 1 over the price's cube root.
  var low = 1e-8, high = 2.0, elastic = 0.0
  for _ in 0..12 {
    scale = (low * high).sqrt()
    var count = 0.0
    elastic = 0.0
    for stretch in stretches {
      share = stretch.weight * scale
      count += share.min_ignoring_nan(stretch.most).max_ignoring_nan(stretch.fewest)
      elastic += if (stretch.fewest < share) & (share < stretch.most) { share } else { 0.0 }
    }

    if count < F64(wanted) * lumpiness { low = scale } else { high = scale }
  }

  Estimate { price: low.powi(-3), elastic: elastic.max_ignoring_nan(F64(wanted) / 8.0) }
}

fn Stretch.new(ranges: Ranges, start: Int, end: Int) -> Stretch {
  width = F64(ranges.values[min(end, ranges.point_count() - 1)] - ranges.values[start])
  count = F64(ranges.counts[end] - ranges.counts[start])
  points = F64(end - start)
  Stretch {
    weight: (count * width * width / 6.0).cbrt(),
    fewest: points.min_ignoring_nan(width / F64(ranges.max_width)),
    most: points.min_ignoring_nan(count),
  }
}

// Returns a price that should give `more` ranges than the last one did. It aims further after each
// miss, since a search ends soonest once it has a trial on each side.
pub fn Estimate.adjust(self, price: F64, more: Int, misses: Int) -> F64 {
  change = F64(more) / @elastic * 1.15 * F64(1.6).powi(misses)
  (price + 0.5) * (-3.0 * change.clamp(-1.0, 1.0)).exp()
}

// Guesses the saving at `share` of the way along a run of ranges, from the first, mean and last.
pub fn interpolate(first: F64, mean: F64, last: F64, share: F64) -> F64 {
  if share < 0.5 {
    first * (mean / first).pow(2.0 * share)
  } else {
    mean * (last / mean).pow(2.0 * share - 1.0)
  }
}
