// Times an emulator's session over a made-up 16 MiB cartridge, and prints a checksum of all that it
// read, so that two builds can be compared.
//
//     stet build bench/session.stet -o tmp/session && tmp/session live 1000
//
// The number is how many million accesses to make. With `live`, each kind of access has its own
// call of the bus, and jumps depend on what was read, as in a processor. With `replay`, a recording
// goes through one call of `read` and one of `write`, so the bus can't guess what comes next.
// Most of the time goes on the made-up processor's own branches, and on waiting for cartridge bytes
// that aren't in the cache.
import phrasebus { Bus, bank_size }
import random
import phrasebus/display { Display }
import phrasebus/keypad { Keypad }
import ./processor { Machine, Processor, bank_count, mix }

type Phrasebook { bus: Bus<Keypad, Display> }

Phrasebook is Machine {
  inline fn read(edit self, address: u16) -> u8 { @bus.read(address) }

  inline fn write(edit self, address: u16, value: u8) { @bus.write(address, value) }

  // A full keypad drops it.
  fn press(edit self, key: u8) {
    @bus.keypad.press(key) catch _ {}
  }
}

type Kind = read | write | press
type Event { address: u16, value: u8, kind: Kind }
type Recording { events: List<Event> = [] }

Recording is Machine {
  fn read(edit self, address: u16) -> u8 {
    @events.push(Event { address, value: 0, kind: :read })
    0
  }

  fn write(edit self, address: u16, value: u8) {
    @events.push(Event { address, value, kind: :write })
  }

  fn press(edit self, key: u8) { @events.push(Event { address: 0, value: key, kind: :press }) }
}

fn run_live(edit phrasebook: Phrasebook, accesses: Int) -> u64 {
  var processor = Processor.new(1)
  processor.run(edit phrasebook, accesses)
  processor.checksum
}

fn run_replay(edit phrasebook: Phrasebook, accesses: Int) -> u64 {
  // This is too long for a branch predictor to learn.
  recorded = 250_000
  var processor = Processor.new(1), recording = Recording {}, checksum: u64 = 0
  processor.run(edit recording, recorded)
  for pass in 0..accesses / recorded {
    // Each pass writes other values, and so visits other banks.
    for event in recording.events {
      if event.kind == :read {
        checksum = mix(checksum, phrasebook.read(event.address))
      } else if event.kind == :write {
        change = if event.address == phrasebus.bank_high { 0 } else { u8.wrap(pass) }
        phrasebook.write(event.address, event.value ^ change)
      } else {
        phrasebook.press(event.value)
      }
    }
  }

  checksum
}

fn made_up_cartridge() -> List<u8> {
  var rng = random.new(2), cartridge = List.filled(bank_count * bank_size, u8(0))
  for at in 0..cartridge.size by 8 { cartridge.store_le64(at, rng.next()) }
  cartridge
}

fn main() -> u8 {
  args = Env.args()
  if args.size != 2 or (args[0] != "live" and args[0] != "replay") { return usage() }
  millions = args[1].to_int() else return usage()
  accesses = millions * 1_000_000

  var phrasebook = Phrasebook {
    bus: Bus.from_list(made_up_cartridge(), Keypad.new(), Display.new()),
  }

  start = Clock.monotonic()
  checksum = if args[0] == "live" {
    run_live(edit phrasebook, accesses)
  } else {
    run_replay(edit phrasebook, accesses)
  }

  Log.line("{(Clock.monotonic() - start).ms()} ms")
  Console.print("{checksum}")
  for row in 0..display.rows { Console.print(phrasebook.bus.display.line(row)) }
  0
}

fn usage() -> u8 {
  Log.line("usage: session live|replay MILLIONS")
  2
}
