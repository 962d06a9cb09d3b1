; Counts the primes below a million, with the sieve of Eratosthenes.

crossed:  .space 1000000

          mov   r1, 2               ; the candidate
          mov   r2, 0               ; how many primes there have been
try:      load  r3, [r1+crossed]
          bne   r3, 0, next
          add   r2, r2, 1
          add   r4, r1, r1          ; a multiple of the candidate
          jmp   test
cross:    store 1, [r4+crossed]
          add   r4, r4, r1
test:     bltu  r4, 1000000, cross
next:     add   r1, r1, 1
          bltu  r1, 1000000, try
          out   r2
