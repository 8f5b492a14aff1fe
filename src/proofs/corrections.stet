// Why it doesn't matter in what order, or how often, the photographs are named.
part of corrections

// Neither the order of the names nor a repeated one makes any difference.
pub proof fn order_is_ignored(
  to_turn: [Text],
  to_set_aside: [Text],
  other_to_turn: [Text],
  other_to_set_aside: [Text],
) {
  require are_same_names(to_turn, other_to_turn), are_same_names(to_set_aside, other_to_set_aside)
  claim if Corrections(to_turn, to_set_aside) returns chosen {
    identical(Corrections(other_to_turn, other_to_set_aside), chosen)
  }

  // The corrections are made from nothing but the two tidied lists.
  tidied_alike(to_turn, other_to_turn)

  // So the same goes for the second.
  tidied_alike(to_set_aside, other_to_set_aside)
}

proof fn tidied_alike(typed: [Text], retyped: [Text]) {
  require are_same_names(typed, retyped)
  claim tidied(typed) == tidied(retyped)

  same_members_sorted(tidied(typed), tidied(retyped), (a, b) => a < b)
}
