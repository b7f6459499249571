// The text of a file that holds a design.
import json
import ./design { Design }
import ./ink

// Several times the size of the largest drawing.
pub const max_bytes = 2_000_000

pub type Refusal = not_a_design | too_intricate | too_large

pub fn write(design: Design) -> Text {
  // Whatever is written opens again, as the same design.
  claim if succeeds { result.size <= max_bytes and read(result) == design }
  claim fails == (ink.is_too_intricate(design.drawings) or json.encode(design).size > max_bytes)

  if ink.is_too_intricate(design.drawings) { fail Refusal.too_intricate }
  text = json.encode(design)
  if text.size > max_bytes { fail Refusal.too_large }
  text
}

pub fn read(text: Str) -> Design {
  claim if succeeds { not ink.is_too_intricate(result.drawings) }

  design = json.try_decode<Design>(text) else fail Refusal.not_a_design
  if ink.is_too_intricate(design.drawings) { fail Refusal.too_intricate }
  design
}
