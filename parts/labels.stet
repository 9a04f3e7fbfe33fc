// A source's labels, which are the pieces of its name between slashes.

part of layered

pub type LabelError =
  | slash_in_label(Text)
  | stray_source(Text)
  | bad_position(Int)
  | different_levels

pub LabelError is Shown {
  fn text(self) -> Text {
    match self {
      :slash_in_label(label) => "a label can't contain a slash, but \"{label}\" does"
      :stray_source(source) => "the source \"{source}\" has none of the labels being replaced"
      :bad_position(position) => "labels are counted from 1, so there's no position {position}"
      :different_levels => "the scores were made with different levels"
    }
  }
}

// Which of a source's labels to group it by.
type Position = Int where it >= 1

// The source's label at that position, or its whole name if it has too few. With no position, each
// source is a group of its own.
fn group_of(source: Str, position: Position?) -> Str {
  if position is some(at) { source.split('/').get(at - 1) else source } else { source }
}

// Drops repeats, so that a label's penalties are only visited once.
fn label_set(labels: [Text]) -> Set<Text> fails LabelError {
  if labels.first_where(label => label.has('/')) is some(label) { fail :slash_in_label(label) }
  Set.of(labels)
}

// A source in the score that has none of the labels.
fn Score.find_stray_source(self, labels: Set<Text>) -> Text? {
  for layer in @layers {
    for kind, _ in layer.counts {
      if not kind.source.split('/').any(label => labels.has(label)) { return kind.source }
    }
  }

  none
}
