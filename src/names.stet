// The names that a sheet has set so far. Capitals in them don't matter.
import ./roof { Function }
import ./value { Value }

// Each key is a name in small letters.
pub type Names { values: Map<Text, Value> }

// Why a name can't be used.
pub type NoValue = never_set

pub fn Names.new() -> Names { Names { values: Map() } }

pub fn Names.get(self, name: Str) -> Value {
  @values.get(name.lower_ascii()) else fail NoValue.never_set
}

pub fn Names.set(edit self, name: Str, take value: Value) { @values[name.lower_ascii()] = value }

pub fn NoValue.message(self, name: Str) -> Text {
  match self {
    :never_set if Function.from_name(name.lower_ascii()) is some(function) =>
      "{name} hasn't been set, and the function {function.usage()}"
    :never_set => "{name} hasn't been set"
  }
}
