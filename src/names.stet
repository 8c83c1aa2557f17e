// The names that planners choose. None can hold a space or a colon, which the protocol uses to
// separate them.
pub const max_name_size = 32

pub type Name = Text where is_name(it)

pub type FlightId = Name
pub type LineName = Name
pub type CartName = Name
pub type Cabin = Name
pub type Meal = Name
pub type Label = Name

fn is_name(text: Str) -> Bool {
  1 <= text.size <= max_name_size
    and text.bytes.all(c => c is 'a'..='z' | 'A'..='Z' | '0'..='9' | '-' | '_' | '.')
}
