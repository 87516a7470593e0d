// The reasons why a drawing is refused, and where.

// Both count from 1, and the column is one on the screen, so a wide character takes two.
pub data Place { line: Int, column: Int }

pub data Refusal { place: Place, fault: Fault }

pub type Fault = tab | unprintable(Char)

pub fn Fault.message(self) -> Text {
  match self {
    :tab => "a tab has no fixed width, so use spaces"
    :unprintable(c) => "U+{Int(c).hex(4).upper_ascii()} can't stand by itself in a drawing"
  }
}
