// What's saved of a run or a merge. It holds nothing that can be worked out from the rest, so there
// are no thresholds, weights or evidence for a text to get wrong.
import bytes { Bytes }
import ./envelope { LoadError }
import ./journal { Journal }
import ./sampler { Settings, Stop }

// One of the independent runs that a run is made of.
pub data Part is Bytes { settings: Settings, stop: Stop, calls: Int, journal: Journal }

pub fn write(parts: List<Part>) -> Text { envelope.wrap(bytes.encode(parts)) }

pub fn read(text: Str) -> List<Part> fails LoadError {
  parts = bytes.try_decode<List<Part>>(envelope.unwrap(text)) else fail :inconsistent

  // No run gets past the most that `max_calls` can be, and such a count might overflow as it went
  // on.
  if parts.any(part => Size.of(part.calls) is none) { fail :inconsistent }
  parts
}
