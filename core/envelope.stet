// Wraps a saved run's bytes in one line of text: a name, a version, base64 and a checksum.
//
// The checksum comes last and has a fixed width, so text that's cut short never has a whole one.
// It's a CRC-32 of all that's before it, which changes if any one byte does.
import codec
import crc

const name = "nested-run"

// A saved run is read by putting its points through the sampler again. So this has to go up when
// the sampler makes other points from a seed, as well as when the saved types change.
const version = 1

pub type LoadError = not_a_run | unknown_version(Int) | damaged | inconsistent

LoadError is Shown {
  fn text(self) -> Text {
    match self {
      :not_a_run => "the text isn't a saved run"
      :unknown_version(found) =>
        "the run was saved in version {found} of the format, which is unknown"
      :damaged => "the saved run has been cut short or changed"
      :inconsistent => "the text is whole, but no run could have been saved as it"
    }
  }
}

pub fn wrap(contents: [u8]) -> Text {
  var text = "{name} {version} "
  codec.add_base64(edit text, contents, codec.base64_standard)
  text.add(" {checksum(text)}")
  text
}

pub fn unwrap(text: Str) -> List<u8> fails LoadError {
  line = text.trim_end_chars(line_breaks)
  (number, rest) = (line.strip_prefix("{name} ") else fail :not_a_run).cut(' ')
  found = number.to_int() else fail :damaged
  if found != version { fail :unknown_version(found) }

  (checked, sum) = line.cut_last(' ')
  if sum != checksum(checked)[..] { fail :damaged }
  (contents, _) = (rest else fail :damaged).cut_last(' ')
  codec.from_base64(contents) else fail :inconsistent
}

const line_breaks = ascii_set("\r\n")

fn checksum(text: Str) -> Text { codec.hex(crc.crc32(0, text).be_bytes()) }
