// The names that a sheet has set so far. Capitals in them don't matter.
import ./problem { Place }
import ./roof { Function }
import ./value { Value }

// How the latest line that set a name ended.
pub type Entry = value(Value) | failed(Place)

// Each key is a name in small letters.
pub type Names { entries: Map<Text, Entry> }

// Why a name can't be used.
pub type NoValue = never_set | failed(Place)

pub fn Names.new() -> Names { Names { entries: Map() } }

pub spec fn Names.entry(self, name: Str) -> Entry? { @entries.get(name.lower_ascii()) }

pub spec fn Names.has_value(self, name: Str) -> Bool { @entry(name) is some(:value(_)) }

pub fn Names.get(self, name: Str) -> Value {
  claim match @entry(name) {
    some(:value(value)) => succeeds and result == value
    some(:failed(place)) => fails :failed(given) and given == place
    none => fails :never_set
  }

  entry = @entries.get(name.lower_ascii()) else fail NoValue.never_set
  match entry {
    :value(value) => value
    :failed(place) => fail NoValue.failed(place)
  }
}

pub fn Names.set(edit self, name: Str, take entry: Entry) {
  claim every other: Text {
    @entry(other)
      == if other.lower_ascii() == name.lower_ascii() {
        some(old entry)
      } else {
        (old self).entry(other)
      }
  }

  @entries[name.lower_ascii()] = entry
}

pub fn NoValue.message(self, name: Str) -> Text {
  match self {
    :never_set if Function.from_name(name.lower_ascii()) is some(function) =>
      "{name} hasn't been set, and the function {function.usage()}"
    :never_set => "{name} hasn't been set"
    :failed(place) => "{name} has no value, because setting it failed at {place.text()}"
  }
}
