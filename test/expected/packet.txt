Finished after 4,701 instructions.

Bytes
  stored in buffers  8,000
    dead             3,200  40.0%  overwritten before being read
    silent           1,584  19.8%  the value was already there
  sent to devices    4,800         never waste

#1  3,200 dead bytes, 66.9% of the waste, from 4 pairs
  written by       main:9 > clear:17-20
  overwritten by   main:10 > copy:27, 29, 31, 33
  in packet        [#####################...........] 3,200 bytes
                   at 0-31

#2  1,584 silent bytes, 33.1% of the waste, from 2 pairs
  already set by   main:9 > clear:21-22
  stored again by  main:9 > clear:21-22
  in packet        [.....................###########] 1,584 bytes
                   at 32-47

Buffer packet, 48 bytes
  dead             [#####################...........] 3,200 bytes
                   at 0-31
  silent           [.....................###########] 1,584 bytes
                   at 32-47

A picture spans its buffer: # all these bytes had waste, + some did, . none did.
