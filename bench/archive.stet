// Times the whole life of an archive of 1,024 channels. Each is counted, gets a table that's saved,
// and is packed as bare data, in pieces. Then the tables are loaded, and each channel is unpacked
// four times, read at scattered places, and has ten fresh batches checked for drift. The program's
// argument is the number of rounds.
import compand { Bits, Cap, Histogram, Span, Table, design }
import crc
import random

const channel_count = 1024
const long_size = 4_000_000
const short_size = 20_000
const piece_size = 4096
const batch_count = 10
const fresh_size = 10_000

type Kind = response_times | audio | sensor

// Each channel reads its own stretch of one of these, so that making data takes little of a run.
const source_count = 9
const source_size = long_size + 500_000

fn reading(kind: Kind, scale: F64, edit rng: random.Rng) -> u16 {
  value = match kind {
    :response_times if rng.chance(0.3) => 0.0
    :response_times => 150.0 * scale * (1.2 * rng.normal()).exp()
    :audio => {
      loudness = if rng.chance(0.05) { 9000.0 } else { 500.0 * scale }
      32_768.5 + loudness * ((1.0 - rng.float()) / (1.0 - rng.float())).ln()
    }
    :sensor if rng.chance(0.001) => 65_536.0 * rng.float()
    :sensor => (1800.0 + 150.0 * scale * rng.normal()).clamp(0.0, 4095.0)
  }

  u16(value.to_int_clamped(0, 65_535))
}

fn source(number: Int) -> List<u16> {
  var rng = random.new(number)
  List.filled_by(source_size, _ => reading(Kind.all[number % 3], F64(1 << (number / 3)), edit rng))
}

data Channel { source: Int, start: Int, size: Size, bits: Bits, reserved: List<u16>, cap: Cap? }

// Half of the channels have constraints, and a quarter of their caps cover the whole range.
fn Channel.new(number: Int) -> Channel {
  bits = 2 + number % 11
  size = if number % 16 == number / 16 % 16 { long_size } else { short_size }
  start = number * 7919 % (source_size - size - batch_count * fresh_size)
  channel = Channel { source: number % source_count, start, size, bits, reserved: [], cap: none }
  if number % 2 == 0 { return channel }

  usual: u16 = if Kind.all[number % 3] is :audio { 32_768 } else { 0 }
  covering = if number % 8 == 1 { Span { low: 0, high: 65_535 } } else { none }
  cap = Cap { max_error: u16(100_000 >> bits), covering }
  Channel { ..channel, reserved: [usual, 65_535], cap }
}

type Step = count | design | save | pack | load | unpack | read_at | drift

type Stopwatch { last: MonotonicTime, totals: List<Duration> }

fn Stopwatch.lap(edit self, step: Step) {
  now = Clock.monotonic()
  @totals[Int(step)] += now - @last
  @last = now
}

data Stored { table: List<u8>, pieces: List<List<u8>> }

fn store(channel: Channel, values: [u16], edit watch: Stopwatch) -> Stored {
  sample = Histogram.of(values)
  watch.lap(:count)
  table = design(sample, channel.bits, channel.reserved, channel.cap)
  watch.lap(:design)
  saved = table.to_bytes()
  watch.lap(:save)
  pieces = values.chunks(piece_size).map(piece => table.pack(piece))
  watch.lap(:pack)
  Stored { table: saved, pieces }
}

// Returns a checksum of the answers, by which two builds can be compared.
fn run_round(sources: [List<u16>], channels: [Channel], edit watch: Stopwatch) -> Int {
  var archive = List<Stored>(), checksum = 0, rng = random.new(1)
  for channel in channels {
    values = sources[channel.source][channel.start..][..channel.size]
    archive.push(store(channel, values, edit watch))
  }

  tables = archive.map(stored => Table.from_bytes(stored.table))
  watch.lap(:load)

  for number, channel in channels {
    table = tables[number]
    pieces = archive[number].pieces
    checksum += crc.crc32(u32(number), archive[number].table.last_items(4))
    for _ in 0..4 {
      for i, piece in pieces {
        values = table.unpack(piece, min(piece_size, channel.size - i * piece_size))
        checksum += values[i % values.size]
      }
    }

    watch.lap(:unpack)
    for _ in 0..10_000 {
      at = rng.below(channel.size)
      checksum += table.value_at(pieces[at / piece_size], at % piece_size)
    }

    watch.lap(:read_at)
    fresh = sources[channel.source][channel.start + channel.size..]
    for batch in 0..batch_count {
      histogram = Histogram.of(fresh.chunk(batch, fresh_size))
      checksum += match table.check_drift(histogram, compare: false) {
        :suits => 0
        :over_cap(worst) => worst
        :error_grew(mean) => mean.to_int_clamped(0, 1 << 32)
        :could_be_better(_) => panic("nothing was compared")
        :too_many_outliers(_) => panic("the data wasn't judged as a block")
      }
    }

    watch.lap(:drift)
  }

  checksum
}

fn main() {
  rounds = Env.args().first()?.to_int() else 3
  sources = List.filled_by(source_count, source)
  channels = List.filled_by(channel_count, Channel.new)
  var watch = Stopwatch { last: Clock.monotonic(), totals: Step.all.map(_ => 0s) }
  for _ in 0..rounds {
    Console.print("checksum {run_round(sources, channels, edit watch)}")
  }

  var total = 0s
  for step in Step.all {
    Log.line("{step} {watch.totals[Int(step)].ms() / rounds} ms")
    total += watch.totals[Int(step)]
  }

  Log.line("a round takes {total.ms() / rounds} ms")
}
