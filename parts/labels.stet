// A source's labels, which are the pieces of its name between slashes.

part of layered

pub type LabelError =
  | slash_in_label(Text)
  | stray_source(Text)
  | bad_position(Int)
  | different_levels

pub LabelError is Shown {
  fn text(self) -> Text {
    match self {
      :slash_in_label(label) => "a label can't contain a slash, but \"{label}\" does"
      :stray_source(source) => "the source \"{source}\" has none of the labels being replaced"
      :bad_position(position) => "labels are counted from 1, so there's no position {position}"
      :different_levels => "the scores were made with different levels"
    }
  }
}

// Which of a source's labels to group it by.
type Position = Int where it >= 1

// The source's label at that position, or its whole name if it has too few. With no position, each
// source is a group of its own.
fn group_of(source: Str, position: Position?) -> Str {
  claim never panics
  claim if position is some(at) and at <= source.parts('/').size {
    result == source.parts('/')[at - 1]
  } else {
    result == source
  }

  if position is some(at) { source.split('/').get(at - 1) else source } else { source }
}

// Drops repeats, so that a label's penalties are only visited once.
fn label_set(labels: [Text]) -> Set<Text> fails LabelError {
  claim succeeds == are_labels(labels)
  claim if succeeds {
    every source: Text {
      has_any_label(source, result.keys()) == has_any_label(source, labels)
    }
  }

  claim if fails {
    fails :slash_in_label(label) and labels.has(label) and label.has('/')
  }

  if labels.first_where(label => label.has('/')) is some(label) { fail :slash_in_label(label) }
  Set.of(labels)
}

// A source in the score that has none of the labels.
fn Score.find_stray_source(self, labels: Set<Text>) -> Text? {
  claim (result is none) == @is_all_under(labels.keys())
  claim if result is some(source) {
    @has_source(source) and not has_any_label(source, labels.keys())
  }

  for rank in 0..@layers.size {
    if stray_source_in(@layers.at(rank), labels) is some(source) { return source }
  }

  none
}

fn stray_source_in(layer: Layer, labels: Set<Text>) -> Text? {
  claim (result is none)
    == every kind, _ in layer.counts { has_any_label(kind.source, labels.keys()) }
  claim if result is some(source) {
    not has_any_label(source, labels.keys())
      and any kind, _ in layer.counts { kind.source == source }
  }

  for kind, _ in layer.counts {
    if not is_under(kind.source, labels) { return kind.source }
  }

  none
}

fn is_under(source: Str, labels: Set<Text>) -> Bool {
  claim result == has_any_label(source, labels.keys())

  source.split('/').any(label => labels.has(label))
}

spec fn are_labels(labels: [Text]) -> Bool {
  every label in labels { not label.has('/') }
}

spec fn has_any_label(source: Str, labels: [Text]) -> Bool {
  any label in labels { has_label(source, label) }
}

// Each of the score's sources has one of the labels.
spec fn Score.is_all_under(self, labels: [Text]) -> Bool {
  every rank in 0..@layers.size {
    every kind, _ in @layers.at(rank).counts { has_any_label(kind.source, labels) }
  }
}

spec fn Score.has_source(self, source: Str) -> Bool {
  any rank in 0..@layers.size {
    any kind, _ in @layers.at(rank).counts { kind.source == source }
  }
}
