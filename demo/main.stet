// A phrasebook with a megabyte cartridge. Keys a to c choose a language, and keys 1 to 3 show a
// phrase. `run_firmware` stands in for a processor, and so only reads and writes the bus.
import phrasebus { Bus, bank_size }
import phrasebus/display { Display }
import phrasebus/keypad { Keypad }

type Phrasebook = Bus<Keypad, Display>

const key_port = phrasebus.keypad_base + keypad.key_register
const cell_port = phrasebus.display_base + display.cell_register
const clear_port = phrasebus.display_base + display.clear_register

// A bank begins with its phrases, each as wide as the display. English is in bank 0, so the fixed
// window always shows it. The other languages' bank numbers follow its phrases.
const phrase_size = display.columns
const directory_start = 3 * phrase_size

fn make_cartridge() -> List<u8> {
  var cartridge = List.filled(64 * bank_size, u8(' '))
  put_phrases(edit cartridge, 0, ["Good morning", "Where is the station?", "Thank you"])
  put_phrases(edit cartridge, 1, ["Bonjour", "Où est la gare ?", "Merci"])
  put_phrases(edit cartridge, 30, ["Buenos días", "¿Dónde está la estación?", "Gracias"])
  put_phrases(edit cartridge, 63, ["Guten Morgen", "Wo ist der Bahnhof?", "Danke schön"])
  cartridge[directory_start..directory_start + 3].copy_from([1, 30, 63])
  cartridge
}

// Stores phrases in Latin-1, which is how the display shows its bytes.
fn put_phrases(edit cartridge: [u8], bank: Int, phrases: [Str]) {
  for number, phrase in phrases {
    start = bank * bank_size + number * phrase_size
    for column, letter in phrase.char_list() { cartridge[start + column] = u8(Int(letter)) }
  }
}

// Handles each key that's waiting.
fn run_firmware(edit bus: Phrasebook) {
  loop {
    key = bus.read(key_port)
    match key {
      keypad.no_key => return
      'a'..='c' => {
        bank = bus.read(phrasebus.fixed_window + directory_start + (key - 'a'))
        bus.write(phrasebus.bank_low, bank)
      }
      '1'..='3' => {
        offset = u16(key - '1') * phrase_size
        bus.write(clear_port, 0)
        show_phrase(edit bus, phrasebus.fixed_window + offset)
        show_phrase(edit bus, phrasebus.switchable_window + offset)
      }
      else => {}
    }
  }
}

fn show_phrase(edit bus: Phrasebook, start: u16) {
  for column in 0..phrase_size {
    letter = bus.read(start + u16(column))
    bus.write(cell_port, letter)
  }
}

fn main() {
  var bus = Bus.from_list(make_cartridge(), Keypad.new(), Display.new())
  for keys in ["a1", "b2", "c3"] {
    for key in keys.bytes { bus.keypad.press(key) }
    run_firmware(edit bus)

    Console.print("┌{"─".repeat(display.columns)}┐ keys {keys}, bank {bus.bank}")
    for row in 0..display.rows { Console.print("│{bus.display.line(row)}│") }
    Console.print("└{"─".repeat(display.columns)}┘")
  }
}
