part of coded_body

proof fn codes_read_back(table: Table, values: [u16], packed: [u8], count: Size) {
  require values.size == count, packed.size == table.packed_size(count)

  claim table.packs_as(values, packed)
    == (packing.has_zero_padding(packed, table.bits, count) and every i, value in values {
      packing.code_in(packed, table.bits, i) == table.encode(value)
    })

  packing.reading_back_shows_the_packing(
    values.map(value => table.encode(value)),
    table.bits,
    packed,
    count,
  )
}

proof fn list_has_the_count(
  codebook: Codebook,
  leeway: Leeway,
  values: [u16],
  indexes: [u32],
  end: Int,
) {
  require are_listed(codebook, leeway, values, indexes, end)
  decreases end

  claim indexes.size == outliers_among(codebook, leeway, values[..end])

  if end > 0 {
    if is_outlier(codebook, leeway, values[end - 1]) {
      list_has_the_count(codebook, leeway, values, indexes[..indexes.size - 1], end - 1)
    } else {
      list_has_the_count(codebook, leeway, values, indexes, end - 1)
    }
  }
}

pub spec fn has_appended(values: [u16], indexes: [u32], before: [u8], after: [u8]) -> Bool {
  after.size == before.size + 6 * indexes.size
    and after[..before.size] == before
    and every outlier, index in indexes {
      after.load_le32(before.size + 4 * outlier) == index
        and values.get(index) == after.load_le16(before.size + 4 * indexes.size + 2 * outlier)
    }
}

pub proof fn appending_completes_the_body(
  table: Table,
  leeway: Leeway,
  values: [u16],
  indexes: [u32],
  before: [u8],
  after: [u8],
  start: Size,
) {
  require start <= before.size, table.packs_as(values, before[start..])
  require are_listed(table.codebook, leeway, values, indexes, values.size)
  require has_appended(values, indexes, before, after)

  claim holds(table, leeway, values, after[start..])

  list_has_the_count(table.codebook, leeway, values, indexes, values.size)
}

// What opening accepts is what its own values pack as.
pub proof fn sound_body_holds_its_values(
  body: CodedBody,
  table: Table,
  leeway: Leeway,
  count: u32,
  bytes: [u8],
  outlier_count: Int,
) {
  require body.is_of(bytes, outlier_count), body.is_sound(table, leeway, count)

  spec values = body.decoded(table, count)
  claim outliers_among(table.codebook, leeway, values) == outlier_count
  claim holds(table, leeway, values, bytes)

  spec listed = indexes_in(body.indexes)
  prove every outlier, index in listed { values[index] == body.value(outlier) }
  prove every index, value in values {
    packing.code_in(body.codes, table.bits, index) == table.encode(value)
      and (listed.has(u32(index)) or table.round(value) == value)
  } by {
    cases listed.has(u32(index))
  }

  codes_read_back(table, values, body.codes, count)
  list_has_the_count(table.codebook, leeway, values, listed, count)
  prove parts_hold(table, leeway, values, body.codes, body.indexes, body.values)
}

// What packing writes is accepted, and reads back.
pub proof fn packed_body_is_sound(
  body: CodedBody,
  table: Table,
  leeway: Leeway,
  values: [u16],
  count: u32,
  bytes: [u8],
) {
  require values.size == count, holds(table, leeway, values, bytes)
  require body.is_of(bytes, outliers_among(table.codebook, leeway, values))

  claim body.is_sound(table, leeway, count)
  claim body.decoded(table, count) == all_kept_as(table.codebook, leeway, values)

  prove parts_hold(table, leeway, values, body.codes, body.indexes, body.values)

  codes_read_back(table, values, body.codes, count)
  prove every index, value in values {
    body.decoded_at(table, index) == outliers.kept_as(table.codebook, leeway, value)
  }
}

pub proof fn body_has_the_outliers(
  body: CodedBody,
  table: Table,
  leeway: Leeway,
  values: [u16],
  bytes: [u8],
  value: u16,
) {
  require holds(table, leeway, values, bytes)
  require body.is_of(bytes, outliers_among(table.codebook, leeway, values))

  claim body.has_outlier(value) == (values.has(value) and is_outlier(table.codebook, leeway, value))

  spec (stored, listed) = (raw_body.values_in(body.values), indexes_in(body.indexes))
  prove stored.size == listed.size
    and every outlier, index in listed { stored[outlier] == values[index] }
}

pub proof fn values_decide_the_bytes(
  table: Table,
  leeway: Leeway,
  values: [u16],
  a: [u8],
  b: [u8],
) {
  require holds(table, leeway, values, a), holds(table, leeway, values, b)

  claim a == b

  spec codes_end = (values.size * table.bits).ceil_div(8)
  spec indexes_end = codes_end + 4 * outliers_among(table.codebook, leeway, values)
  packing.codes_decide_the_bytes(
    values.map(value => table.encode(value)),
    table.bits,
    a[..codes_end],
    b[..codes_end],
  )

  spec (first, second) = (a[codes_end..indexes_end], b[codes_end..indexes_end])
  same_members_sorted(indexes_in(first), indexes_in(second), (x, y) => x < y)

  // Each byte is part of an index that the two share.
  prove every at, byte in first { byte == second[at] } by {
    prove first.load_le32(4 * (at / 4)) == indexes_in(first)[at / 4]
    prove second.load_le32(4 * (at / 4)) == indexes_in(second)[at / 4]
  }

  // Each of the rest is part of the value at such an index.
  prove every at, byte in a[indexes_end..] { byte == b[indexes_end..][at] } by {
    prove a[indexes_end..].load_le16(2 * (at / 2)) == values[indexes_in(first)[at / 2]]
    prove b[indexes_end..].load_le16(2 * (at / 2)) == values[indexes_in(second)[at / 2]]
  }
}
