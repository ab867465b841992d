Finished after 36,063 instructions.

Bytes
  stored in buffers  48,000
    dead              7,600  15.8%  overwritten before being read
    silent           23,440  48.8%  the value was already there
  sent to devices         0         never waste

#1  15,840 silent bytes, 51.0% of the waste
  already set by   main:18 > move:28
  stored again by  main:18 > move:28
  in stack         [............................####] 15,840 bytes
                   at 56-63

#2  7,600 dead bytes, 24.5% of the waste
  written by       main:18 > move:32
  overwritten by   main:18 > move:32
  in particles     [++++++++++++++++++++++++++++++++] 7,600 bytes
                   at 8-11 (100 times, 16 apart)

#3  7,600 silent bytes, 24.5% of the waste
  already set by   main:18 > move:36
  stored again by  main:18 > move:36
  in particles     [++++++++++++++++++++++++++++++++] 7,600 bytes
                   at 12-15 (100 times, 16 apart)

Buffer particles, 1,600 bytes
  dead             [++++++++++++++++++++++++++++++++] 7,600 bytes
                   at 8-11 (100 times, 16 apart)
  silent           [++++++++++++++++++++++++++++++++] 7,600 bytes
                   at 12-15 (100 times, 16 apart)

Buffer stack, 64 bytes
  silent           [............................####] 15,840 bytes
                   at 56-63

A picture spans its buffer: # all these bytes had waste, + some did, . none did.
