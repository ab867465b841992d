Finished after 7 instructions.

Bytes
  stored in buffers  14
    dead              4  28.6%  overwritten before being read
    silent            2  14.3%  the value was already there
  sent to devices     0         never waste

#1  4 dead bytes, 66.7% of the waste
  written by       main:4 > clear:11
  overwritten by   main:5
  in score         [####....] 4 bytes
                   at 0-3

#2  2 silent bytes, 33.3% of the waste
  already set by   main:5
  stored again by  main:7
  in score         [##......] 2 bytes
                   at 0-1

Buffer score, 8 bytes
  dead             [####....] 4 bytes
                   at 0-3
  silent           [##......] 2 bytes
                   at 0-1

A picture spans its buffer: # all these bytes had waste, + some did, . none did.
