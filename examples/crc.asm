; Works out the CRC-16 of a command from the ground, a bit at a time. Each word holds one byte.

length:   .word 4
command:  .word 0x46, 0x49, 0x52, 0x45
          .space 12

          load  r7, [length]
          mov   r8, 0               ; which byte is next
          mov   r9, 0xffff          ; the CRC
byte:     load  r10, [r8+command]
          shl   r10, r10, 8
          xor   r9, r9, r10
          mov   r11, 8              ; how many bits are left
bit:      and   r10, r9, 0x8000
          shl   r9, r9, 1
          beq   r10, 0, next
          xor   r9, r9, 0x1021
next:     sub   r11, r11, 1
          bne   r11, 0, bit
          add   r8, r8, 1
          bltu  r8, r7, byte

          and   r9, r9, 0xffff
          out   r9
