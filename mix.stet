// How often people make each kind of mistake, compared with the others.
import ./mistakes { Kind }

pub type MixError = negative_weight(Kind) | repeated_kind(Kind) | no_weight

pub MixError is Shown {
  fn text(self) -> Text {
    match self {
      :negative_weight(kind) => "the weight of the {kind} is negative"
      :repeated_kind(kind) => "the {kind} is listed twice"
      :no_weight => "a mix needs at least one weight above 0"
    }
  }
}

pub type Mix {
  // Just the kinds that weigh more than 0, in the order of a report's columns.
  pub readonly weights: List<(Kind, Int)>,
}
  claim @weights.size > 0 and every (_, weight) in @weights { weight > 0 }
  claim every later in 0..@weights.size {
    every earlier in 0..later {
      @weights[earlier].0.column_order() < @weights[later].0.column_order()
    }
  }

// Gives each kind its weight. One that isn't listed weighs 0.
pub fn Mix.new(weights: [(Kind, Int)]) -> Mix fails MixError {
  claim succeeds
    == (weights.all_distinct(pair => pair.0)
      and weights.all(pair => pair.1 >= 0)
      and weights.any(pair => pair.1 > 0))

  claim if succeeds {
    is_permutation(result.weights, weights.filter(pair => pair.1 > 0))
  }

  var listed = Set<Kind>()
  for done, (kind, weight) in weights {
    invariant every each: Kind {
      listed.has(each) == any at in 0..done { weights[at].0 == each }
    }

    if weight < 0 { fail :negative_weight(kind) }
    if listed.has(kind) { fail :repeated_kind(kind) }
    listed.add(kind)
  }

  var positive = weights.filter(((_, weight)) => weight > 0)
  if positive.is_empty() { fail :no_weight }
  positive.sort_by(((kind, _)) => kind.column_order())
  Mix { weights: positive }
}

// These are mistakes in 10,000, from Verhoeff's 1969 study of decimal codes.
pub fn Mix.usual() -> Mix {
  Mix {
    weights: [(:substitution, 7905), (:neighbor_swap, 1021), (:gap_swap(1), 82), (:doubled, 55)],
  }
}

// Shows the weights, as in "substitution: 2, neighbor swap: 1".
pub Mix is Shown {
  fn text(self) -> Text {
    @weights.map(((kind, weight)) => "{kind}: {weight}").join(", ")
  }
}
