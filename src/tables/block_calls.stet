// The calls that pack and open blocks, and what they promise. src/blocks.stet does the work.
part of tables

import ../blocks { Block, BlockFull, OpenError }

// The limit that a block has if it isn't given one.
fn Table.default_limit(self) -> u16 { @max_error else u16.max_value() }

// Returns portable bytes from which no value comes back further off than the limit. That defaults
// to the table's cap, or to 65,535 if it has none. A marker, such as the number that stands for a
// missing reading, comes back exactly, and no other value comes back as it.
pub fn Table.pack_block(self, values: [u16], limit: u16? = none, marker: u16? = none) -> List<u8>
    fails BlockFull {
  spec chosen = limit else @max_error else 65_535
  claim never panics
  claim terminates
  claim fails == (values.size > 4_294_967_295)
  claim if succeeds { blocks.is_block_of(self, chosen, marker, values, result) }

  blocks.pack(self, limit else @default_limit(), marker, values)
}

// Checks all of a block, which any table with the same width and levels may have packed.
pub fn Table.open_block(self, bytes: [u8]) -> Block fails OpenError {
  claim never panics
  claim terminates

  // It accepts just what packing could have written.
  claim if succeeds {
    blocks.is_block_of(self, result.limit, result.marker, result.values(), bytes)
  }

  claim every values: List<u16> {
    if blocks.is_block_of(self, bytes.le16(6) else 0, blocks.marker_in(bytes), values, bytes) {
      succeeds
    }
  }

  claim (fails :not_a_block) == not bytes.starts_with("CMPB")
  claim (fails :unknown_version(_))
    == (bytes.starts_with("CMPB") and bytes.size > 4 and bytes[4] != 1 and bytes[4] != 2)
  claim if fails :unknown_version(found) { bytes.get(4) == found }
  claim (fails :wrong_table) == (blocks.is_intact(bytes) and not blocks.is_for(self, bytes))

  blocks.open(self, bytes)
}
