ok

Finished after 215,285 instructions.

Bytes
  stored in buffers  323,520
    dead             138,240  42.7%  overwritten before being read
    silent            46,256  14.3%  the value was already there
  sent to devices        243         never waste

#1  138,240 dead bytes, 74.9% of the waste
  written by       main:17 > clear:34 > fill:48
  overwritten by   main:18 > draw_sky:41 > fill:48
  in frame         [########################........] 138,240 bytes
                   at 0-2303

#2  45,312 silent bytes, 24.6% of the waste
  already set by   main:17 > clear:34 > fill:48
  stored again by  main:17 > clear:34 > fill:48
  in frame         [........................########] 45,312 bytes
                   at 2304-3071

#3  944 silent bytes, 0.5% of the waste
  already set by   main:20 > save_settings:68
  stored again by  main:20 > save_settings:68
  in saved         [################] 944 bytes
                   at 0-15

Buffer frame, 3,072 bytes
  dead             [########################........] 138,240 bytes
                   at 0-2303
  silent           [........................########] 45,312 bytes
                   at 2304-3071

Buffer saved, 16 bytes
  silent           [################] 944 bytes
                   at 0-15

A picture spans its buffer: # all these bytes had waste, + some did, . none did.
