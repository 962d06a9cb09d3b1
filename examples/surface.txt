; one hour on the surface
telemetry.asm x50
telemetry.asm x10 readings=0xfff,0xffe   ; at noon
crc.asm x40
crc.asm length=2 command=0x47,0x4f
