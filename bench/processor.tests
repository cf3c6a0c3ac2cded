// Counts the accesses of each kind. Code and the dictionary share the switchable window.
type Tally { fixed: Int = 0, switchable: Int = 0, ram: Int = 0, bank: Int = 0, devices: Int = 0 }

fn Tally.count(edit self, address: u16) {
  match address {
    0x0000..=0x5fff => @ram += 1
    0x7000..=0x7001 => @bank += 1
    0x7100..=0x72ff => @devices += 1
    0x8000..=0xbfff => @switchable += 1
    0xc000..=0xffff => @fixed += 1
    else => panic("the processor uses no other address")
  }
}

Tally is Machine {
  fn read(edit self, address: u16) -> u8 {
    @count(address)
    0
  }

  fn write(edit self, address: u16, _value: u8) { @count(address) }

  fn press(edit self, _key: u8) {}
}

test "the processor makes each kind of access as often as it says" {
  var processor = Processor.new(1), tally = Tally {}
  processor.run(edit tally, 1_000_000)
  counts = [tally.fixed, tally.switchable, tally.ram, tally.bank, tally.devices]
  expect counts.map(count => (count + 5000) / 10_000) == [48, 12 + 15, 20, 2, 3]
}
