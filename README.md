# phrasebus
The memory bus of an imaginary electronic phrasebook, as a Stet package for emulators. The memory map is at the top of phrasebus.stet.
