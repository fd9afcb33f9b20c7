// Why the search in matrix.stet misses no loop.
part of matrix

spec fn has_no_chain(relations: [Relation], top: Int, bottom: Int) -> Bool {
  every chain: Chain { not leads_down(relations, chain.contexts, top, bottom) }
}

// Whatever lies directly above one of the map's contexts is in it too. So a chain that ends inside
// the map begins inside it.
spec fn has_all_above(relations: [Relation], next_down: Map<Int, Int>) -> Bool {
  every relation in relations {
    if next_down.has(relation.below) { next_down.has(relation.above) }
  }
}

spec fn are_steps_down(relations: [Relation], next_down: Map<Int, Int>, bottom: Int) -> Bool {
  every above, below in next_down {
    above == bottom or (is_directly_above(relations, above, below) and next_down.has(below))
  }
}

// Going round a loop from another of its contexts gives a loop.
proof fn loop_from(relations: [Relation], chain: [Int], start: Int) {
  require is_loop(relations, chain) and 0 <= start < chain.size
  claim is_loop(relations, chain[start..] + chain[1..start + 1])
}

// ## Adding a relation

// A chain that begins at the new relation's lower end never gets round to using it.
proof fn never_uses_new(relations: [Relation], new: Relation, chain: [Int], bottom: Int) {
  require has_no_chain(relations, new.below, new.above)
  require leads_down(relations + [new], chain, new.below, bottom)
  claim leads_down(relations, chain, new.below, bottom)
  decreases chain.size

  if chain.size > 1 {
    before = chain[..chain.size - 1]
    never_uses_new(relations, new, before, chain[chain.size - 2])
  }
}

proof fn loop_was_there(relations: [Relation], new: Relation, chain: [Int]) {
  require has_no_chain(relations, new.below, new.above) and is_loop(relations + [new], chain)
  claim has_loop(relations)

  if chain.find(new.below) is some(start) {
    turned = chain[start..] + chain[1..start + 1]

    // A loop through the new relation's lower end may as well begin there.
    loop_from(relations + [new], chain, start)
    never_uses_new(relations, new, turned, new.below)
  }
}

proof fn is_witness(relations: [Relation], chain: Chain) {
  require is_loop(relations, chain.contexts)
  claim has_loop(relations)
}

proof fn relating_adds_no_loop(relations: [Relation], new: Relation) {
  require has_no_chain(relations, new.below, new.above)
  claim if has_loop(relations + [new]) { has_loop(relations) }

  prove every chain: Chain {
    if is_loop(relations + [new], chain.contexts) { has_loop(relations) }
  } by {
    loop_was_there(relations, new, chain.contexts)
  }
}

// ## Merging two contexts

spec fn are_unrelated(relations: [Relation], kept: Int, absorbed: Int) -> Bool {
  kept != absorbed
    and not has_loop(relations)
    and has_no_chain(relations, kept, absorbed)
    and has_no_chain(relations, absorbed, kept)
}

// A chain that begins at one of two unrelated contexts goes on to neither of them.
proof fn goes_to_neither(
  relations: [Relation],
  kept: Int,
  absorbed: Int,
  chain: [Int],
  top: Int,
  next: Int,
) {
  require are_unrelated(relations, kept, absorbed) and (top == kept or top == absorbed)
  require chain.size > 0 and leads_down(relations, chain, top, chain[chain.size - 1])
  require is_directly_above(relations, chain[chain.size - 1], next)
  claim next != kept and next != absorbed and leads_down(relations, chain + [next], top, next)

  longer = Chain { contexts: chain + [next] }
  prove leads_down(relations, longer.contexts, top, next)
  prove not is_loop(relations, longer.contexts)
}

// So a chain that leaves the merged context is an old one from either half, and never comes back.
proof fn never_comes_back(
  relations: [Relation],
  kept: Int,
  absorbed: Int,
  chain: [Int],
  bottom: Int,
) {
  require are_unrelated(relations, kept, absorbed)
  require chain.size > 1 and leads_down(merged(relations, kept, absorbed), chain, kept, bottom)
  claim bottom != kept
  claim leads_down(relations, chain, kept, bottom)
    or leads_down(relations, [absorbed] + chain[1..], absorbed, bottom)
  decreases chain.size

  (before, previous) = (chain[..chain.size - 1], chain[chain.size - 2])
  if relations.first_where(
    relation => (if relation.above == absorbed { kept } else { relation.above }) == previous
      and (if relation.below == absorbed { kept } else { relation.below }) == bottom
  ) is some(last) {
    if chain.size == 2 {
      goes_to_neither(relations, kept, absorbed, [last.above], last.above, last.below)
    } else {
      never_comes_back(relations, kept, absorbed, before, previous)
      if leads_down(relations, before, kept, previous) {
        goes_to_neither(relations, kept, absorbed, before, kept, last.below)
      } else {
        goes_to_neither(relations, kept, absorbed, [absorbed] + before[1..], absorbed, last.below)
      }
    }
  }
}

proof fn no_loop_after_merge(relations: [Relation], kept: Int, absorbed: Int, chain: [Int]) {
  require are_unrelated(relations, kept, absorbed)
  claim not is_loop(merged(relations, kept, absorbed), chain)

  if is_loop(merged(relations, kept, absorbed), chain) {
    if chain.find(kept) is some(start) {
      // A loop through the merged context may as well begin there.
      loop_from(merged(relations, kept, absorbed), chain, start)
      never_comes_back(relations, kept, absorbed, chain[start..] + chain[1..start + 1], kept)
    } else {
      is_witness(relations, Chain { contexts: chain })
    }
  }
}

proof fn merging_adds_no_loop(relations: [Relation], kept: Int, absorbed: Int) {
  claim if are_unrelated(relations, kept, absorbed) {
    not has_loop(merged(relations, kept, absorbed))
  }

  if are_unrelated(relations, kept, absorbed) {
    prove every chain: Chain {
      not is_loop(merged(relations, kept, absorbed), chain.contexts)
    } by {
      no_loop_after_merge(relations, kept, absorbed, chain.contexts)
    }
  }
}
