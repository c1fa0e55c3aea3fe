// The kinds of value that requests are made of, and the range of each.

pub const max_name_size = 256

// The name of a group, a pipeline, an entity or a feature.
pub type Name = Text where is_name(it)

// Spaces and commas separate names in a request, so a name can't hold them.
fn is_name(text: Str) -> Bool {
  1 <= text.size <= max_name_size and text.bytes.all(b => b > ' ' and b != ',' and b != 0x7f)
}

// Names with commas between them. It stays as text, since a list of short names would take over
// twenty times the memory.
pub type NameList = Text where it.split(',').all(name => is_name(name))

// A join's pairs, with newlines between them. Each is a group, a space and a NameList of features.
// This stays as text too, since a request can hold a quarter of a million pairs.
pub type PairList = Text where it.split('\n').all(pair => is_pair(pair))

fn is_pair(text: Str) -> Bool {
  (group, features) = split_pair(text)
  is_name(group) and features.split(',').all(name => is_name(name))
}

// Returns the group and its features. Text with no space has no features, and so isn't a pair.
pub fn split_pair(text: Str) -> (Str, Str) {
  claim result.0 == group_in(text)

  (group, features) = text.cut(' ')
  (group, features else "")
}

pub spec fn groups_in(pairs: PairList) -> [List<u8>] {
  claim result.size == pairs.parts('\n').size
  claim every at, pair in pairs.parts('\n') { result[at] == group_in(pair) }

  pairs.parts('\n').map(pair => group_in(pair))
}

spec fn group_in(pair: [u8]) -> List<u8> { copy pair[..pair.find(' ') else pair.size] }

// How far a pipeline or the watermark has got. It's either a Time or `not_started`.
pub type Mark = Int

// This is below every Time, so it needs no special case in a comparison.
pub const not_started: Mark = Int.min_value()

// The clients choose the unit, since the server only compares times, unless --clock names it.
pub type Time = Int where it > not_started

pub const max_value_size = 64 << 10

// A value is sent as the end of a line, so it can't hold a line break.
pub type Value = Text where it.size <= max_value_size and not it.has('\n') and not it.has('\r')

// One feature of one entity.
pub data Cell { entity: Name, feature: Name }

// A value, and the time at which it became true.
pub data Version { time: Time, value: Value }
