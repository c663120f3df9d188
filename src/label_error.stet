// A mistake with a label, which both a builder's calls and a text can make.

import ./showing { excerpt }

pub type LabelError = missing(Text) | repeated(Text)

LabelError is Shown {
  fn text(self) -> Text {
    match self {
      :missing(name) => "there's no label called \"{excerpt(name)}\""
      :repeated(name) => "there's more than one label called \"{excerpt(name)}\""
    }
  }
}
