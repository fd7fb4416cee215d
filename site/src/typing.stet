// What's in the editor's fields while they're being typed in, which may not be fit to save yet.
import ./rules/edits { Measure }

pub var name: Text? = none

// A number that's refused is tried again with the next, so that a piece can go to a clear place
// even if the place halfway, with just its new x, is taken.
pub var numbers = Map<Measure, Text>()

pub fn set_name(text: Str) { @name = Text(text) }
pub fn set_number(measure: Measure, text: Str) { @numbers[measure] = text }

// Each field goes back to showing what's saved.
pub fn forget_name() { @name = none }
pub fn forget_numbers() { @numbers.clear() }

// This is none unless they're all whole numbers.
pub fn whole_numbers() -> Map<Measure, Int>? {
  var parsed = Map<Measure, Int>()
  for measure, text in @numbers { parsed[measure] = try text.trim().to_int() }
  parsed
}
