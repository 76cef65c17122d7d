// Optional lines, and the switch that skips them.
import ./words

// The operator's block-delete switch. When it's on, the controller skips every optional line.
pub type Switch = off | on

pub fn is_optional(text: Str) -> Bool { words.after_slash(text.trim_suffix("\r")) is not none }

pub fn Switch.skips(self, text: Str) -> Bool { self is :on and is_optional(text) }

// Says so if a fault came with the switch on.
pub fn Switch.explain(self, reason: Str) -> Text {
  if self is :on { "{reason} (with optional lines skipped)" } else { reason }
}
