// Scores with ranked levels, where no lower level can outweigh a higher one.

pub module

// An overflow has to be refused, and never left to a guard. Don't write a `proved require` in this
// package, since a caller that reaches one can't be released under its own `must not panic`.
// Overflow in core/layer.stet shows what to write in its place.
must not panic

import ./core/label_index { LabelIndex, has_label }
import ./core/layer {
  Kind, Layer, Sign, count_at, is_within, same_counts_are_equal, sums_are_within, total_of,
}
import ./core/layers { Layers, Place, same_layers_are_equal }

part parts/levels, parts/score, parts/arithmetic, parts/order, parts/comparison, parts/flatten
part parts/labels, parts/indexed, parts/breakdown, parts/sorting
part proofs/score, proofs/arithmetic, proofs/order, proofs/comparison, proofs/flatten
part proofs/indexed, proofs/breakdown, proofs/sorting
