buffer score 8

func main
    call clear
    store4 [score], 7       ; Overwrites four zeros that nothing read.
    load4 r1, [score]
    store2 [score], r1      ; Stores two bytes that are already there.
    ret

func clear
    store8 [score], 0
    ret
