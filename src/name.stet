// A learner's name, which also names their record.

const max_size = 12

pub type Name { pub readonly lowercase: Text }

pub Name is Shown {
  fn text(self) -> Text { @lowercase }
}

pub Name is FromText {
  misfit = "must be 1 to 12 letters (a to z) or digits"

  fn read(text: Str) -> Name? { Name.of(text) }
}

// Returns none unless this is 1 to 12 letters or digits. Capitals make no difference.
pub fn Name.of(typed: Str) -> Name? {
  is_plain = typed.bytes.all(byte => byte is 'a'..='z' | 'A'..='Z' | '0'..='9')
  if is_plain and 1 <= typed.size <= max_size {
    Name { lowercase: typed.lower_ascii() }
  } else {
    none
  }
}
