// What can be wrong with an amount that's worked out, even though each answer can be read.

pub type Fault = below_zero(name: Text) | too_large(name: Text)

pub fn Fault.reason(self) -> Text {
  match self {
    :below_zero(name) => "{name} would be below zero"
    :too_large(name) => "{name} would be too large"
  }
}
