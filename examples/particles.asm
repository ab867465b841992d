; Moves 100 particles for 20 ticks. The waste is in single fields of each record, and on the stack.

const position 0
const speed 4
const scratch 8
const color 12
const record 16

buffer particles 100 * record
buffer stack 64

func main
    mov sp, stack.end
    mov r10, 0
tick:
    mov r1, particles
each:
    call move
    call draw
    add r1, r1, record
    blt r1, particles.end, each
    add r10, r10, 1
    blt r10, 20, tick
    ret

; Moves the particle at r1.
func move
    push r10                    ; This is the same for a whole tick.
    load4 r2, [r1 + position]
    load4 r10, [r1 + speed]
    add r10, r10, 1
    store4 [r1 + scratch], r10  ; Nothing ever reads this.
    store4 [r1 + speed], r10
    add r2, r2, r10
    store4 [r1 + position], r2
    store4 [r1 + color], 0xff8800
    pop r10
    ret

func draw
    load4 r2, [r1 + position]
    load4 r3, [r1 + color]
    ret
