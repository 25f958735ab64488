// The names that callers give to sessions and cells.

pub const max_name_size = 64
const name_characters = ascii_set_where(c => c.is_letter() or c.is_digit() or "+-.:_".has(c))

// A name is one word of the protocol, so it's safe to repeat in a reply.
fn is_name(text: Str) -> Bool {
  1 <= text.size <= max_name_size and text.bytes.all(c => name_characters.has(c))
}

pub type SessionId = distinct Text where is_name(Text(it))
pub type Neighbor = distinct Text where is_name(Text(it))

// All of a cell's neighbors, in an order that never changes.
pub type Roster = Set<Neighbor>

expect is_name("+251911223344") and is_name("bole-2") and is_name("x".repeat(64))
expect not is_name(each("", "a b", "a=b", "a\n", "ቦሌ"))
expect not is_name("x".repeat(65))
