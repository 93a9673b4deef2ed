// Why saved bytes may be refused.

// The parts of a model that are compared, in the order that they're compared.
pub table Difference | words: Str {
  states             | "the states differ"
}

pub type LoadError = damaged | differs(Difference)

pub LoadError is Shown {
  fn text(self) -> Text {
    match self {
      :damaged => "the saved bytes are damaged"
      :differs(part) => "these bytes were saved with another model: {part.words}"
    }
  }
}
