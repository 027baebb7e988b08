// The lemmas behind proved.stet's laws of drift.
part of tables

import ../constraints { Cap }

pub proof fn equal_tables_fit_alike(a: Table, b: Table, fresh: Histogram, marker: u16?) {
  require a == b

  spec sample = if marker is some(value) { fresh.without(value) } else { fresh }
  claim a.total_error(sample) == b.total_error(sample)
  claim a.fit(sample) == b.fit(sample)
  claim every value: u16 { a.codebook.error(value) == b.codebook.error(value) }
  claim every limit: u16 {
    fits.count_beyond_limit(a.codebook, limit, sample)
        == fits.count_beyond_limit(b.codebook, limit, sample)
      and fits.error_within_limit(a.codebook, limit, sample)
        == fits.error_within_limit(b.codebook, limit, sample)
  }
}

// Two batches with the same readings agree on all that a block's drift check goes by.
pub proof fn same_readings_fit_alike(
  table: Table,
  limit: u16?,
  marker: u16,
  a: Histogram,
  b: Histogram,
  marker_of_b: u16?,
) {
  require every value: u16 {
    (if value == marker { 0 } else { a.count(value) })
      == if value == marker_of_b { 0 } else { b.count(value) }
  }

  spec first = a.without(marker)
  spec second = if marker_of_b is some(value) { b.without(value) } else { b }
  spec (codebook, chosen) = (table.codebook, limit else table.default_limit())
  claim first.total == second.total and first.different_values() == second.different_values()
  claim fits.count_beyond_limit(codebook, chosen, first)
    == fits.count_beyond_limit(codebook, chosen, second)
  claim fits.error_within_limit(codebook, chosen, first)
    == fits.error_within_limit(codebook, chosen, second)

  histogram.counts_decide_the_rest(first, second)
}

pub proof fn design_sample_is_within_the_limit(
  table: Table,
  sample: Histogram,
  reserved: [u16],
  cap: Cap?,
) {
  require meets_constraints(table, sample, reserved, cap), table.max_error == cap?.max_error

  spec limit = table.default_limit()
  claim fits.count_beyond_limit(table.codebook, limit, sample) == 0
  claim fits.error_within_limit(table.codebook, limit, sample) == table.total_error(sample)

  prove every value: u16 {
    sample.count(value) == 0 or table.codebook.error(value) <= limit
  }
}
