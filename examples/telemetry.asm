; Packs a lander's sensor readings for the radio. Each raw word holds a 12-bit temperature,
; with noise above it. The packet has each temperature's top 8 bits, and then the peak and
; a 16-bit checksum.

readings: .word 0x5a3107d2, 0x11c00815, 0xe402092c, 0x7b9f0a40
          .word 0x03d50b07, 0xc8a109f3, 0x6e4408a9, 0x92f70790

          mov   r1, 0               ; which reading is next
          mov   r2, 0               ; the peak
          mov   r3, 0xffff          ; the checksum
next:     load  r4, [r1+readings]
          and   r4, r4, 0xfff
          bgeu  r2, r4, send
          mov   r2, r4
send:     shr   r5, r4, 4
          call  r15, emit
          add   r1, r1, 1
          bltu  r1, 8, next

          shr   r5, r2, 4
          call  r15, emit
          and   r3, r3, 0xffff
          out   r3
          halt

; Sends the low byte of r5, and adds it to the checksum.
emit:     and   r6, r5, 0xff
          out   r6
          mul   r3, r3, 31
          add   r3, r3, r6
          jmp   r15
