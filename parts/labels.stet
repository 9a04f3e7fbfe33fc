// A source's labels, which are the pieces of its name between slashes.

part of layered

pub type LabelError = slash_in_label(Text)

pub LabelError is Shown {
  fn text(self) -> Text {
    match self {
      :slash_in_label(label) => "a label can't contain a slash, but \"{label}\" does"
    }
  }
}

// Drops repeats, so that a label's penalties are only visited once.
fn label_set(labels: [Text]) -> Set<Text> fails LabelError {
  if labels.first_where(label => label.has('/')) is some(label) { fail :slash_in_label(label) }
  Set.of(labels)
}
