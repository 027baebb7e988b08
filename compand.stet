// Stores lopsided sixteen-bit data in a few bits for each value.

pub module

import ./src/histogram

pub type Count = histogram.Count

pub type Histogram = histogram.Histogram
pub type HistogramFull = histogram.HistogramFull
