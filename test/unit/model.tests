// Compares the bus with a plain version, which has no page table and calls none of its code.
import /bench/processor { Machine, Processor, bank_count }
import /test/support/buses { Constructor }
import ./helpers { Recorder, RecordingBus, made_up_cartridge, recording_bus }

type PlainBus {
  cartridge: List<u8>,
  ram: Map<Int, u8> = Map(),
  bank: Int = 0,
  keypad: Recorder = Recorder {},
  display: Recorder = Recorder {},
}

fn PlainBus.read(edit self, address: Int) -> u8 {
  match address {
    0x0000..=0x5fff => @ram.get(address % 0x2000) else 0
    0x7000 => u8(@bank % 256)
    0x7001 => u8(@bank / 256)
    0x7100..=0x71ff => @keypad.read(u8(address - 0x7100))
    0x7200..=0x72ff => @display.read(u8(address - 0x7200))
    0x8000..=0xbfff => @cartridge.get(@bank * 0x4000 + address - 0x8000) else 0xff
    0xc000..=0xffff => @cartridge.get(address - 0xc000) else 0xff
    else => 0xff
  }
}

fn PlainBus.write(edit self, address: Int, value: u8) {
  match address {
    0x0000..=0x5fff => @ram[address % 0x2000] = value
    0x7000 => @bank = @bank / 256 * 256 + value
    0x7001 => @bank = Int(value) * 256 + @bank % 256
    0x7100..=0x71ff => @keypad.write(u8(address - 0x7100), value)
    0x7200..=0x72ff => @display.write(u8(address - 0x7200), value)
    else => {}
  }
}

fn PlainBus.look(self, address: Int, bank: Int) -> u8? {
  match address {
    0x0000..=0x5fff => @ram.get(address % 0x2000) else 0
    0x7000 => u8(@bank % 256)
    0x7001 => u8(@bank / 256)
    0x8000..=0xbfff => @cartridge.get(bank * 0x4000 + address - 0x8000)
    0xc000..=0xffff => @cartridge.get(address - 0xc000)
    else => none
  }
}

type PlainSave { ram: Map<Int, u8>, bank: Int }

fn PlainBus.save(self) -> PlainSave { PlainSave { ram: @ram, bank: @bank } }

fn PlainBus.restore(edit self, save: PlainSave) {
  @ram = save.ram
  @bank = save.bank
}

type Page = Int where 0 <= it < 16
type Nudge = Int where -2 <= it <= 1
type RegisterBlock = Int where 0 <= it < 4

// Most addresses are next to a boundary, so that steps often meet at the same one.
type Place = anywhere(u16) | near_page(Page, Nudge) | near_registers(RegisterBlock, Nudge)

fn Place.address(self) -> u16 {
  match self {
    :anywhere(address) => address
    :near_page(page, nudge) => u16.wrap(page * 0x1000 + nudge)
    :near_registers(block, nudge) => u16(0x7000 + block * 0x100 + nudge)
  }
}

type NearbyBank = u8 where it <= 4

type Step =
  | read(Place)
  | write(Place, u8)
  | switch(NearbyBank)
  | save
  | restore(u8)
  | look(Place)
  | look_in(NearbyBank, Place)

const longest_cartridge: List<u8> = made_up_cartridge(0x4_ffff)

test "the bus agrees with a plain version" (size: u16, is_shortened: Bool, steps: List<Step>) {
  // Generated numbers lean toward small ones, so count from either end.
  cartridge = longest_cartridge[..if is_shortened { 0xffff - size } else { size }]
  compare(recording_bus(cartridge), cartridge, 0, steps)
}

test "so does one that reuses a large list, near its end" (extra: u16, steps: List<Step>) {
  cartridge = longest_cartridge[..0x4_0000 + Int(extra)]
  compare(recording_bus(cartridge, :from_list), cartridge, 15, steps)
}

// Takes the steps on both versions. A `switch` or a `look_in` counts its bank from `first_bank`,
// and a `restore` chooses among the saves so far.
fn compare(take bus: RecordingBus, cartridge: [u8], first_bank: u8, steps: [Step]) {
  var plain = PlainBus { cartridge }
  var saves: List<(List<u8>, PlainSave)> = [(bus.save(), plain.save())]
  for step in steps {
    match step {
      :read(place) => expect bus.read(place.address()) == plain.read(place.address())
      :write(place, value) => {
        bus.write(place.address(), value)
        plain.write(place.address(), value)
      }
      :switch(bank) => {
        bus.write(0x7000, first_bank + bank)
        plain.write(0x7000, first_bank + bank)
      }
      :save => saves.push((bus.save(), plain.save()))
      :restore(choice) => {
        (save, plain_save) = saves[choice % saves.size]
        bus.restore(save)
        plain.restore(plain_save)
      }
      :look(place) => expect bus.look(place.address()) == plain.look(place.address(), plain.bank)
      :look_in(nearby, place) => {
        bank = u16(first_bank + nearby)
        expect bus.look(place.address(), bank) == plain.look(place.address(), bank)
      }
    }

    // Comparing after each step also checks the order of accesses to different devices.
    expect bus.keypad.log == plain.keypad.log and bus.display.log == plain.display.log
    expect bus.bank == plain.bank
  }

  for page in 0..16 {
    for address in [page * 0x1000, page * 0x1000 + 0xfff] {
      expect bus.look(u16(address)) == plain.look(address, plain.bank)
      expect bus.read(u16(address)) == plain.read(address)
    }
  }
}

// Makes each access on both versions, and counts the reads on which they differ.
type SideBySide { bus: RecordingBus, plain: PlainBus, differences: Int = 0 }

SideBySide is Machine {
  fn read(edit self, address: u16) -> u8 {
    byte = @bus.read(address)
    if byte != @plain.read(address) { @differences += 1 }
    byte
  }

  fn write(edit self, address: u16, value: u8) {
    @bus.write(address, value)
    @plain.write(address, value)
  }

  fn press(edit self, _key: u8) {}
}

test "the bus agrees with a plain version through the benchmark's session" {
  cartridge = made_up_cartridge(bank_count * 0x4000)
  bus = recording_bus(cartridge, each(Constructor.all))
  var both = SideBySide { bus, plain: PlainBus { cartridge } }
  var processor = Processor.new(1)
  processor.run(edit both, 1_000_000)
  expect both.differences == 0
  expect both.bus.keypad.log == both.plain.keypad.log
  expect both.bus.display.log == both.plain.display.log
}
