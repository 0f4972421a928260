// Helpers that several modules' tests share.
import ./samples
import ./source { Field, Kind, Source }

// The minimal sample of this type, with some details changed.
pub fn sample_with(kind: Kind, details: [(Field, Str)]) -> Source {
  var sample = samples.minimal(kind)
  for (field, value) in details { sample.set(field, value) }
  sample
}
