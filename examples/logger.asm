; A data logger with a rare bug. The timer takes samples, and the main loop filters each one and
; prints its level as a digit. If the timer lands between the load and the store that count a
; sample as done, the store wipes out the handler's increment, and a sample is lost.

.define sample, 0       ; the latest reading
.define waiting, 1      ; samples that haven't been filtered
.define taken, 2        ; all samples so far
.on timer, tick

        enable
idle:   load r1, [waiting]
        beq r1, 0, idle

        load r2, [sample]
        mov r3, r2
        div r3, 6               ; A higher reading takes longer to filter.
filter: sub r3, 1
        bne r3, 0, filter

        sub r2, 1500
        div r2, 110
        add r2, '0'
        output r2

        nop                     ; The fix is `disable` here...
        load r1, [waiting]
        sub r1, 1
        store r1, [waiting]
        nop                     ; ...and `enable` here.

        add r4, 1               ; r4 counts the samples that are done.
        blt r4, 60, idle

        disable
        load r1, [waiting]
        add r1, r4
        load r2, [taken]
        bne r1, r2, lost
        output " ok\n"
        halt
lost:   output " lost a sample\n"
        trap

tick:   input r10, sensor
        store r10, [sample]
        load r10, [waiting]
        add r10, 1
        store r10, [waiting]
        load r10, [taken]
        add r10, 1
        store r10, [taken]
        resume
