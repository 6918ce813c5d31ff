// The checksum is zlib's CRC-32 of "nested-run 1 AQID".
expect wrap([1, 2, 3]) == "nested-run 1 AQID 7b3bd7e9"

test "bytes come back as they were, even with a line break added" (contents: List<u8>) {
  expect unwrap(wrap(contents) + each("", "\n", "\r\n")) == contents
}

test "text that's cut short is refused, even with a line break added" (contents: [u8; 12]) {
  text = wrap(contents)
  for size in 0..text.size {
    reason = if size <= name.size { LoadError.not_a_run } else { :damaged }
    expect refusal(text[..size]) == reason and refusal("{text[..size]}\n") == reason
  }
}

test "text with any character changed to any other is refused" {
  text = wrap([1, 2, 3, 4])
  for at, was in text.bytes {
    for code in 0..=255 {
      if code != was {
        expect refusal("{text[..at]}{Char(u8(code))}{text[at + 1..]}") is not none
      }
    }
  }
}

fn refusal(text: Str) -> LoadError? {
  _ = unwrap(text) catch reason { return reason }
  none
}

test "each refusal has its reason" {
  expect refusal("") == :not_a_run and refusal("hello") == :not_a_run
  expect refusal(wrap([1, 2, 3]).replace("AQID", "AQIE")) == :damaged
  expect refusal(wrap([1, 2, 3]).replace(" 1 ", " 2 ")) == :unknown_version(2)
  expect refusal("nested-run 12 in some other layout") == :unknown_version(12)
  expect refusal("nested-run 1 !!!! {checksum("nested-run 1 !!!!")}") == :inconsistent
}

expect "{LoadError.not_a_run}" == "the text isn't a saved run"
expect "{LoadError.damaged}" == "the saved run has been cut short or changed"
expect "{LoadError.inconsistent}" == "the text is whole, but no run could have been saved as it"

expect "{LoadError.unknown_version(2)}"
  == "the run was saved in version 2 of the format, which is unknown"
