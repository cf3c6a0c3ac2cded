import system { FakeLog, FakeStdout }

test "it shows a phrase from each language's bank, under the English" {
  var stdout = FakeStdout.new()
  code = with Console = edit stdout, Log = FakeLog.new() { main() }
  expect code == 0
  expect stdout.out.utf8_lossy() == """
    ┌────────────────────────────────┐ keys a1, bank 1
    │Good morning                    │
    │Bonjour                         │
    └────────────────────────────────┘
    ┌────────────────────────────────┐ keys b2, bank 30
    │Where is the station?           │
    │¿Dónde está la estación?        │
    └────────────────────────────────┘
    ┌────────────────────────────────┐ keys c3, bank 63
    │Thank you                       │
    │Danke schön                     │
    └────────────────────────────────┘

    """
}
