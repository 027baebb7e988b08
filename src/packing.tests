import random

test "a run unpacks as that part of the whole, unless it has an unused code" {
  bits = each(1..=16)
  levels = List.filled_by(1 << bits, code => u16(code << (16 - bits)))
  (full, short) = (try Codebook.of(levels), try Codebook.of(levels[..levels.size - 1]))
  var rng = random.new(bits)
  var values = List.filled_by(120, _ => levels[rng.below(levels.size - 1)])
  values[20] = levels[levels.size - 1]
  var packed = List.filled(packed_size(values.size, bits), u8(0))
  pack(full, bits, values, edit packed)
  for start in 0..30 {
    for size in [0, 1, 3, 7, 8, 9, 41, values.size - start] {
      var run = List.filled(size, u16(1))
      expect unpack_run(full, bits, packed, start, edit run) and run == values[start..start + size]
      expect unpack_run(short, bits, packed, start, edit run) == not (start <= 20 < start + size)
    }
  }
}
