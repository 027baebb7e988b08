part of blocks

// This is how opening can tell whether any of the values was the marker.
proof fn body_shows_the_marker(
  body: Body,
  table: Table,
  header: Header,
  leeway: Leeway,
  values: [u16],
  bytes: [u8],
) {
  require header.bits == table.bits, body.is_of(header, bytes)
  require fits(table, header, leeway, values, bytes)

  claim if header.marker is some(marker) and table.round(marker) != marker {
    body.stores_in_full(marker)
      == (values.has(marker) and outliers.is_outlier(table.codebook, leeway, marker))
  }

  match body {
    :coded(coded) => if header.marker is some(marker) {
      coded_body.body_has_the_outliers(coded, table, leeway, values, bytes, marker)
    }
    :raw(raw) => {
      prove raw_body.values_in(raw) == all_kept_as(table.codebook, leeway, values)
    }
  }
}

// This lets proved.stet say what an outlier is in a caller's terms.
pub proof fn packing_finds_these_outliers(
  table: Table,
  limit: u16,
  marker: u16?,
  values: [u16],
  is_exact: fn(u16) -> Bool,
) {
  spec leeway = leeway_for(table.codebook, limit, marker, values)

  require every value: u16 {
    is_exact(value) == outliers.is_outlier(table.codebook, leeway, value)
  }

  claim outliers_among(table.codebook, leeway, values) == values.count(is_exact)
}

pub proof fn values_decide_the_bytes(
  table: Table,
  limit: u16,
  marker: u16?,
  values: [u16],
  a: [u8],
  b: [u8],
) {
  require is_block_of(table, limit, marker, values, a), is_block_of(table, limit, marker, values, b)

  claim a == b

  spec leeway = leeway_for(table.codebook, limit, marker, values)
  spec (start, end) = (header_size(marker), a.size - checksum_size)
  spec (first, second) = (a[start..end], b[start..end])
  if first.size < 2 * values.size {
    coded_body.values_decide_the_bytes(table, leeway, values, first, second)
  } else {
    raw_body.values_decide_the_bytes(table.codebook, leeway, values, first, second)
  }
}

pub proof fn levels_decide_the_block(
  a: Table,
  b: Table,
  limit: u16,
  marker: u16?,
  values: [u16],
  bytes: [u8],
) {
  require a.bits == b.bits, a.levels() == b.levels(), is_block_of(a, limit, marker, values, bytes)

  claim every value: u16 {
    a.encode(value) == b.encode(value) and a.round(value) == b.round(value)
  }

  claim is_block_of(b, limit, marker, values, bytes)

  prove every value: u16 {
    a.encode(value) == b.encode(value) and a.round(value) == b.round(value)
  }

  spec leeway = leeway_for(a.codebook, limit, marker, values)
  prove leeway == leeway_for(b.codebook, limit, marker, values)
  prove every value: u16 {
    outliers.is_outlier(a.codebook, leeway, value) == outliers.is_outlier(b.codebook, leeway, value)
  }

  prove outliers_among(a.codebook, leeway, values) == outliers_among(b.codebook, leeway, values)
  prove values.map(value => a.encode(value)) == values.map(value => b.encode(value))
}

pub proof fn changed_byte_is_noticed(bytes: [u8], at: Int, byte: u8) {
  require is_intact(bytes), 0 <= at < bytes.size, byte != bytes[at]

  claim not is_intact(bytes.with_item_at(at, byte))

  spec end = bytes.size - checksum_size
  if at < end { crc.crc32_shows_change(0, bytes[..end], at, byte) }
}
