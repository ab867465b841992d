Finished after 1,564 instructions.

Bytes
  stored in buffers  4,096
    dead             4,032  98.4%  overwritten before being read
    silent               0   0.0%  the value was already there
  sent to devices        0         never waste

#1  4,032 dead bytes, 100.0% of the waste
  written by       main:5 > clear:15
  overwritten by   (end of run)
  in table         [+###############################] 4,032 bytes
                   at 64-4095

Buffer table, 4,096 bytes
  dead             [+###############################] 4,032 bytes
                   at 64-4095

A picture spans its buffer: # all these bytes had waste, + some did, . none did.
