; Draws 60 frames, with two common kinds of waste and one store that only looks like waste.

const width 64
const height 48
const sky_height 36
const settings_size 16

buffer frame width * height
buffer saved settings_size
data settings "bright", 0, 0, "volume7", 0
device watchdog 4
device console 1

func main
    mov r10, 0
next_frame:
    call clear
    call draw_sky
    call present
    call save_settings
    call check_saved
    store4 [watchdog], 1        ; The same value each time, and never read, but the device needs it.
    add r10, r10, 1
    blt r10, 60, next_frame
    store1 [console], 'o'
    store1 [console], 'k'
    store1 [console], '\n'
    ret

; Clears the whole frame, although the sky is about to cover three quarters of it.
func clear
    mov r1, frame.size
    mov r2, 0
    call fill
    ret

func draw_sky
    mov r1, width * sky_height
    add r2, r10, 1
    mul r2, r2, 0x0101_0101_0101_0101
    call fill
    ret

; Fills the first r1 bytes of the frame with the word in r2.
func fill
    mov r3, 0
again:
    store8 [frame + r3], r2
    add r3, r3, 8
    blt r3, r1, again
    ret

; Reads every pixel.
func present
    mov r3, 0
again:
    load8 r4, [frame + r3]
    xor r11, r11, r4
    add r3, r3, 8
    blt r3, frame.size, again
    ret

; Saves the settings whether or not they've changed.
func save_settings
    mov r3, 0
again:
    load8 r4, [settings + r3]
    store8 [saved + r3], r4
    add r3, r3, 8
    blt r3, settings_size, again
    ret

func check_saved
    load8 r4, [saved]
    load8 r5, [saved + 8]
    ret
