// A slow and obvious version of blocks, written from README.md's words, and some data to try.
import compand { Bits, Histogram, Table, design }
import crc
import random
import ./helpers { with_checksum }

pub data BlockCase { table: Table, limit: u16, values: List<u16>, marker: u16? = none }

// The table often has unused codes, and any share of the values may be far from its levels.
fn BlockCase.draw_unmarked(edit rng: random.Rng, bits: Bits, count: Size) -> BlockCase {
  sample = List.filled_by(rng.between(1, min(2 << bits, 600)), _ => u16.wrap(rng.next()))
  table = design(Histogram.of(sample), bits)
  limit = [0, 1, rng.below(50), rng.below(1 << rng.below(16)), 65_535][rng.below(5)]
  wild_share = [0.0, 0.01, 0.1, 0.3, 1.0][rng.below(5)]
  values = List.filled_by(count, _ => {
    level = Int(table.levels()[rng.below(table.levels().size)])
    error = if rng.chance(wild_share) {
      limit + (1 << rng.below(12))
    } else {
      rng.between(0, limit)
    }

    u16((if rng.chance(0.5) { level + error } else { level - error }).clamp(0, 65_535))
  })

  BlockCase { table, limit: u16(limit), values }
}

// The marker may be at either end, a level or among the readings, and any share of the values.
pub fn BlockCase.draw(edit rng: random.Rng, bits: Bits, count: Size, is_marked: Bool) -> BlockCase {
  case = BlockCase.draw_unmarked(edit rng, bits, count)
  if not is_marked { return case }
  reading = rng.choice(case.values) else 9999
  marker = [0, 65_535, case.table.round(reading), reading, reading ^ 1][rng.below(5)]
  share = [0.0, 0.01, 0.1, 0.6][rng.below(4)]
  BlockCase {
    ..case,
    marker,
    values: case.values.map(value => if rng.chance(share) { marker } else { value }),
  }
}

fn BlockCase.outlier_indexes(self) -> List<Int> {
  held = @values.first_where(value => value == @marker)
  var indexes = List<Int>()
  for index, value in @values {
    level = Int(@table.round(value))
    changes_side = held is some(marker)
      and level != marker
      and (level - marker).sign() != (Int(value) - marker).sign()
    becomes_marker = value != @marker and @table.round(value) == @marker
    if changes_side or becomes_marker or (level - value).abs() > @limit { indexes.push(index) }
  }

  indexes
}

pub fn BlockCase.outlier_count(self) -> Int { @outlier_indexes().size }

pub fn BlockCase.decoded(self) -> List<u16> {
  var decoded = @values.map(value => @table.round(value))
  for index in @outlier_indexes() { decoded[index] = @values[index] }
  decoded
}

pub fn BlockCase.plain_block(self) -> List<u8> {
  var levels = List<u8>(), coded = @table.pack(@values), raw = List<u8>()
  for level in @table.levels() { levels.put_le16(level) }
  for value in @decoded() { raw.put_le16(value) }
  for index in @outlier_indexes() { coded.put_le32(u32(index)) }
  for index in @outlier_indexes() { coded.put_le16(@values[index]) }

  var header = copy "CMPB".bytes
  header.extend([if @marker is none { 1 } else { 2 }, u8(@table.bits)])
  header.put_le16(@limit)
  header.put_le32(u32(@values.size))
  header.put_le32(u32(@outlier_count()))
  header.put_le64(crc.crc64(0, levels))
  if @marker is some(marker) { header.put_le16(marker) }
  with_checksum(header + if coded.size < raw.size { coded } else { raw })
}
