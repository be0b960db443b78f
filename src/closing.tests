expect describe(:v4(0x0a00_0007), :too_slow) == "closed 10.0.0.7 too-slow"
expect describe(:v6(0xfd00 << 48, 7), :idle) == "closed fd00::7 idle"
expect describe(none, :full) == "closed unknown full"
