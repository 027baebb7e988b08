// Laws that hold of every table. This file is only here for its proofs.
import ./compand { Table }

pub proof fn larger_input_never_decodes_smaller(table: Table, smaller: u16, larger: u16) {
  require smaller <= larger

  claim table.decode(table.encode(smaller)) is some(low)
    and table.decode(table.encode(larger)) is some(high)
    and low <= high
}

pub proof fn decoded_value_gets_the_same_code(table: Table, code: u16) {
  claim if table.decode(code) is some(value) { table.encode(value) == code }
}

pub proof fn every_code_fits_the_width(table: Table, value: u16) {
  claim table.encode(value) < 1 << table.bits
}

pub proof fn value_comes_back_as_its_nearest_level(table: Table, value: u16) {
  claim table.decode(table.encode(value)) == table.round(value)
  claim table.levels().has(table.round(value))
  claim every level in table.levels() {
    (Int(table.round(value)) - value).abs() <= (Int(level) - value).abs()
  }
}
