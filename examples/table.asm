; Clears a table of 4,096 bytes, and only ever reads the first 64. Try it with --unread.
buffer table 4096

func main
    call clear
next:
    load8 r2, [table + r3]
    add r3, r3, 8
    blt r3, 64, next
    ret

func clear
    mov r1, 0
more:
    store8 [table + r1], 0
    add r1, r1, 8
    blt r1, table.size, more
    ret
