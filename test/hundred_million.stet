// Times a hundred million accesses over a made-up cartridge, for each of three kinds of program and
// each way to make a bus, and checks every byte that's read.
import phrasebus
import random
import /test/support/buses { Constructor, Phrasebook, new_bus }

const bank_count = 256  // That's 4 MiB.
const trace_size = 1_000_000
const repeats = 100

// The spec asks for "seconds".
const time_limit = 10s

table Workload | title: Str {
  typical      | "code, data and a few registers"
  scattered    | "random addresses"
  switching    | "a bank switch before each read"
}

// For a read, `value` is the byte that it should give.
type Access { address: u16, value: u8, is_write: Bool }

// Collects accesses, and follows their effects so as to know what each read should give.
type Trace {
  cartridge: [u8],
  accesses: List<Access> = [],
  ram: [u8; 0x2000] = [0; 0x2000],
  bank: u8 = 0,
}

fn Trace.read(edit self, address: Int) {
  value = match address {
    0x0000..=0x5fff => @ram[address % 0x2000]
    0x7101 => 0  // No key is pressed.
    0x8000..=0xbfff => @cartridge[Int(@bank) * 0x4000 + address - 0x8000]
    0xc000..=0xffff => @cartridge[address - 0xc000]
    else => panic("the workloads read nothing else")
  }

  @accesses.push(Access { address: u16(address), value, is_write: false })
}

fn Trace.write(edit self, address: Int, value: Int) {
  if address < 0x6000 { @ram[address % 0x2000] = u8(value) }
  if address == 0x7000 { @bank = u8(value) }
  @accesses.push(Access { address: u16(address), value: u8(value), is_write: true })
}

fn make_accesses(workload: Workload, cartridge: [u8]) -> List<Access> {
  var trace = Trace { cartridge }, rng = random.new(1)

  // Setting all that a read depends on lets the accesses be repeated.
  trace.write(0x7000, 0)
  for address in 0..0x2000 { trace.write(address, rng.below(256)) }

  while trace.accesses.size < trace_size {
    match workload {
      :typical => match rng.below(100) {
        0..=59 => trace.read(0xc000 + trace.accesses.size % 0x4000)
        60..=74 => trace.read(0x8000 + rng.below(0x4000))
        75..=86 => trace.read(rng.below(0x6000))
        87..=96 => trace.write(rng.below(0x6000), rng.below(256))
        97 => trace.write(0x7000, rng.below(bank_count))
        98 => trace.read(0x7101)
        else => trace.write(0x7201, rng.below(256))
      }
      :scattered => {
        address = rng.below(0x1_0000)
        if address is not 0x6000..=0x7fff { trace.read(address) }
      }
      :switching => {
        trace.write(0x7000, rng.below(bank_count))
        trace.read(0x8000 + rng.below(0x4000))
      }
    }
  }

  trace.accesses[..trace_size]
}

fn count_wrong_reads(edit bus: Phrasebook, accesses: [Access]) -> Int {
  var wrong = 0
  for access in accesses {
    if access.is_write {
      bus.write(access.address, access.value)
    } else if bus.read(access.address) != access.value {
      wrong += 1
    }
  }

  wrong
}

fn is_quick_and_right(title: Str, take bus: Phrasebook, accesses: [Access]) -> Bool {
  var wrong = 0
  start = Clock.monotonic()
  for _ in 0..repeats { wrong += count_wrong_reads(edit bus, accesses) }
  elapsed = Clock.monotonic() - start
  Console.print("{title}: {elapsed.ms()} ms, {wrong} wrong reads")
  wrong == 0 and elapsed <= time_limit
}

fn main() -> u8 {
  var rng = random.new(2), has_passed = true
  cartridge = List.filled_by(bank_count * phrasebus.bank_size, _ => u8(rng.below(256)))
  for workload in Workload.all {
    accesses = make_accesses(workload, cartridge)
    for constructor in Constructor.all {
      title = "{workload.title}, by Bus.{constructor.name}"
      bus = new_bus(cartridge, constructor)
      if not is_quick_and_right(title, bus, accesses) { has_passed = false }
    }
  }

  if has_passed { 0 } else { 1 }
}
