; Builds 100 packets. An unrolled clear and an unrolled copy split one cause over four pairs.

buffer packet 48
data payload "thirty-two bytes of real payload"
device wire 8

func main
next_packet:
    call clear
    call copy
    call send
    add r10, r10, 1
    blt r10, 100, next_packet
    ret

func clear
    store8 [packet], 0
    store8 [packet + 8], 0
    store8 [packet + 16], 0
    store8 [packet + 24], 0
    store8 [packet + 32], 0
    store8 [packet + 40], 0
    ret

func copy
    load8 r1, [payload]
    store8 [packet], r1
    load8 r1, [payload + 8]
    store8 [packet + 8], r1
    load8 r1, [payload + 16]
    store8 [packet + 16], r1
    load8 r1, [payload + 24]
    store8 [packet + 24], r1
    ret

func send
    mov r2, 0
again:
    load8 r1, [packet + r2]
    store8 [wire], r1
    add r2, r2, 8
    blt r2, packet.size, again
    ret
