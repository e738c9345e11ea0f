; Counts the primes below 16,000 over and over, while the serial line's bytes are added to a hash.
; It never halts, so it suits timing.

.define limit, 16000
.define hash, 16001
.define ticks, 16002
.on timer, tick
.on serial, receive

        enable
round:  mov r1, 2
clear:  store r0, [r1]
        add r1, 1
        blt r1, limit, clear

        mov r1, 2
        mov r3, 0               ; the primes so far
next:   load r2, [r1]
        bne r2, 0, skip
        add r3, 1
        call strike
skip:   add r1, 1
        blt r1, limit, next

        bne r3, 1862, wrong
        output '.'
        jump round
wrong:  trap

; Marks the multiples of r1.
strike: mov r2, r1
        mul r2, r1
        bge r2, limit, done
mark:   store r1, [r2]
        add r2, r1
        blt r2, limit, mark
done:   ret

tick:   load r10, [ticks]
        add r10, 1
        store r10, [ticks]
        resume

receive:
        input r10, serial
        load r11, [hash]
        mul r11, 31
        add r11, r10
        store r11, [hash]
        resume
