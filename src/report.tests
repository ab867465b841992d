test percent {
  0, 0                             => "0.0%"
  1, 3                             => "33.3%"
  2, 3                             => "66.7%"
  1, 10_000                        => "<0.1%"
  9_999, 10_000                    => ">99.9%"
  Int.max_value(), Int.max_value() => "100.0%"
}

fn access_text(address: Int) -> Text {
  bad_access_text(BadAccess { address, width: 2 }, [Region { name: "b", kind: :buffer, size: 1 }])
}

test access_text {
  1 << 43         => "an access of 2 bytes at offset 0 doesn't fit in b, which has 1 byte"
  (1 << 43) - 2   => "an access of 2 bytes at offset -2 doesn't fit in b, which has 1 byte"
  1 << 42         => "an access of 2 bytes at 0x40000000000 is in no buffer or device"
  3 << 42         => "an access of 2 bytes at 0xc0000000000 is in no buffer or device"
  0               => "an access of 2 bytes at 0x0 is in no buffer or device"
  -8              => "an access of 2 bytes at 0xfffffffffffffff8 is in no buffer or device"
  Int.max_value() => "an access of 2 bytes at 0x7fffffffffffffff is in no buffer or device"
}
