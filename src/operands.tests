const symbols: Symbols = Map.of_pairs([("rows", 4), ("grid.size", 64)])

fn parse_address(text: Str) -> Sum {
  var line = scanner(text)
  address(edit line, symbols)
}

fn parse_constant(text: Str) -> Int {
  var line = scanner(text)
  constant(edit line, symbols)
}

fn parse_bytes(text: Str) -> List<u8> {
  var line = scanner(text)
  bytes(edit line, symbols)
}

test parse_constant {
  "1_000 ; a comment"        => 1000
  "-2 + rows * 3 * 2 - 0x10" => 6
  "grid.size - 1"            => 63
  "0xffff_ffff_ffff_ffff"    => -1
  "';' + '\\n'"              => 69
}

expect parse_address("[r15 + 8 + sp]") == Sum { first: 15, second: stack_pointer, constant: 8 }
expect parse_address("[ r0-rows ]") == Sum { first: 0, constant: -4 }
expect parse_bytes(`"é;\"", 255, 'a'`) == [0xc3, 0xa9, ';', '"', 255, 'a']
expect parse_bytes(`"\t\0\\"`) == [9, 0, 92]
expect parse_bytes(`"open\`) fails scan.ParseError { message: "the quote isn't closed", .. }
expect parse_bytes("1, 256") fails scan.ParseError { message: "a byte is from 0 to 255", .. }
expect parse_bytes(`"open`) fails scan.ParseError { message: "the quote isn't closed", .. }

fn address_mistake(text: Str) -> Text {
  _ = parse_address(text) catch e { return "{e.column}: {e.message}" }
  "none"
}

test address_mistake {
  "[r1 + r2 + r3]"                => "12: too many registers"
  "[8 - r1]"                      => "6: a register can't be subtracted here"
  "[4 * r1]"                      => "6: expected a number"
  "[r16]"                         => "2: r16 isn't declared above"
  "[]"                            => "2: expected a number"
  "[12ab]"                        => "2: 12ab isn't a 64-bit number"
  "[9223372036854775808]"         => "2: 9223372036854775808 isn't a 64-bit number"
  "[9223372036854775807 + 1]"     => "24: the number doesn't fit in 64 bits"
  "[0x1_0000_0000 * 0x8000_0000]" => "2: the number doesn't fit in 64 bits"
  "['ab']"                        => "2: expected one character"
  "['\\q']"                       => "3: unknown escape"
}
