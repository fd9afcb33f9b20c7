// Why the search in matrix.stet misses no loop.
part of matrix

spec fn has_no_chain(relations: [Relation], top: Int, bottom: Int) -> Bool {
  every chain: Chain { not leads_down(relations, chain.contexts, top, bottom) }
}

// ## The search

// Each way begins with a real relation, and goes on by a way that's one step shorter.
spec fn are_ways_down(relations: [Relation], ways: Map<Int, Way>, bottoms: [Int]) -> Bool {
  (every bottom in bottoms { ways.has(bottom) and ways[bottom].steps == 0 })
    and every above, way in ways {
      bottoms.has(above)
        or (is_directly_above(relations, above, way.next)
          and ways.has(way.next)
          and way.steps == ways[way.next].steps + 1)
    }
}

// The upper context has a way that's no longer than the one through this relation.
spec fn is_crossed(ways: Map<Int, Way>, relation: Relation) -> Bool {
  ways.has(relation.above)
    and ways.has(relation.below)
    and ways[relation.above].steps <= ways[relation.below].steps + 1
}

spec fn has_all_above(relations: [Relation], ways: Map<Int, Way>) -> Bool {
  every relation in relations {
    if ways.has(relation.below) { is_crossed(ways, relation) }
  }
}

// The queue is in order of distance, and nothing in it is over a step beyond the next to be done.
spec fn is_nearest_first(found: [Int], ways: Map<Int, Way>, done: Int) -> Bool {
  0 <= done and (every context in found { ways.has(context) }) and every i in 0..found.size {
    every j in i..found.size {
      ways[found[i]].steps <= ways[found[j]].steps
        and (i < done or ways[found[j]].steps <= ways[found[i]].steps + 1)
    }
  }
}

// Going up a chain, each context has a way that's at most one step longer than the last one's.
proof fn way_is_no_longer(
  relations: [Relation],
  ways: Map<Int, Way>,
  chain: [Int],
  top: Int,
  bottom: Int,
) {
  require ways.has(bottom) and ways[bottom].steps == 0 and has_all_above(relations, ways)
  require leads_down(relations, chain, top, bottom)
  claim ways.has(top) and ways[top].steps < chain.size
  decreases chain.size

  if chain.size > 1 {
    way_is_no_longer(relations, ways, chain[1..], chain[1], bottom)
  }
}

proof fn no_chain_is_shorter(relations: [Relation], ways: Map<Int, Way>, bottoms: [Int]) {
  require are_ways_down(relations, ways, bottoms) and has_all_above(relations, ways)
  claim every chain: Chain {
    every top: Int {
      every bottom in bottoms {
        if leads_down(relations, chain.contexts, top, bottom) {
          ways.has(top) and ways[top].steps < chain.contexts.size
        }
      }
    }
  } by {
    way_is_no_longer(relations, ways, chain.contexts, top, bottom)
  }
}

// ## Loops

// Going round a loop from another of its contexts gives a loop.
proof fn loop_from(relations: [Relation], chain: [Int], start: Int) {
  require is_loop(relations, chain) and 0 <= start < chain.size
  claim is_loop(relations, chain[start..] + chain[1..start + 1])
}

// ## Adding a relation

// A chain that begins at the new relation's lower end never gets round to using it.
proof fn never_uses_new(relations: [Relation], new: Relation, chain: [Int], bottom: Int) {
  require has_no_chain(relations, new.below, new.above)
  require leads_down(relations + [new], chain, new.below, bottom)
  claim leads_down(relations, chain, new.below, bottom)
  decreases chain.size

  if chain.size > 1 {
    before = chain[..chain.size - 1]
    never_uses_new(relations, new, before, chain[chain.size - 2])
  }
}

proof fn loop_was_there(relations: [Relation], new: Relation, chain: [Int]) {
  require has_no_chain(relations, new.below, new.above) and is_loop(relations + [new], chain)
  claim has_loop(relations)

  if chain.find(new.below) is some(start) {
    turned = chain[start..] + chain[1..start + 1]

    // A loop through the new relation's lower end may as well begin there.
    loop_from(relations + [new], chain, start)
    never_uses_new(relations, new, turned, new.below)
  }
}

proof fn is_witness(relations: [Relation], chain: Chain) {
  require is_loop(relations, chain.contexts)
  claim has_loop(relations)
}

proof fn relating_adds_no_loop(relations: [Relation], new: Relation) {
  require has_no_chain(relations, new.below, new.above)
  claim if has_loop(relations + [new]) { has_loop(relations) }

  prove every chain: Chain {
    if is_loop(relations + [new], chain.contexts) { has_loop(relations) }
  } by {
    loop_was_there(relations, new, chain.contexts)
  }
}

// ## Merging two contexts

spec fn are_unrelated(relations: [Relation], kept: Int, absorbed: Int) -> Bool {
  kept != absorbed
    and not has_loop(relations)
    and has_no_chain(relations, kept, absorbed)
    and has_no_chain(relations, absorbed, kept)
}

// A chain that begins at one of two unrelated contexts goes on to neither of them.
proof fn goes_to_neither(
  relations: [Relation],
  kept: Int,
  absorbed: Int,
  chain: [Int],
  top: Int,
  next: Int,
) {
  require are_unrelated(relations, kept, absorbed) and (top == kept or top == absorbed)
  require chain.size > 0 and leads_down(relations, chain, top, chain[chain.size - 1])
  require is_directly_above(relations, chain[chain.size - 1], next)
  claim next != kept and next != absorbed and leads_down(relations, chain + [next], top, next)

  longer = Chain { contexts: chain + [next] }
  prove leads_down(relations, longer.contexts, top, next)
  prove not is_loop(relations, longer.contexts)
}

// So a chain that leaves the merged context is an old one from either half, and never comes back.
proof fn never_comes_back(
  relations: [Relation],
  kept: Int,
  absorbed: Int,
  chain: [Int],
  bottom: Int,
) {
  require are_unrelated(relations, kept, absorbed)
  require chain.size > 1 and leads_down(merged(relations, kept, absorbed), chain, kept, bottom)
  claim bottom != kept
  claim leads_down(relations, chain, kept, bottom)
    or leads_down(relations, [absorbed] + chain[1..], absorbed, bottom)
  decreases chain.size

  (before, previous) = (chain[..chain.size - 1], chain[chain.size - 2])
  if relations.first_where(
    relation => (if relation.above == absorbed { kept } else { relation.above }) == previous
      and (if relation.below == absorbed { kept } else { relation.below }) == bottom
  ) is some(last) {
    if chain.size == 2 {
      goes_to_neither(relations, kept, absorbed, [last.above], last.above, last.below)
    } else {
      never_comes_back(relations, kept, absorbed, before, previous)
      if leads_down(relations, before, kept, previous) {
        goes_to_neither(relations, kept, absorbed, before, kept, last.below)
      } else {
        goes_to_neither(relations, kept, absorbed, [absorbed] + before[1..], absorbed, last.below)
      }
    }
  }
}

proof fn no_loop_after_merge(relations: [Relation], kept: Int, absorbed: Int, chain: [Int]) {
  require are_unrelated(relations, kept, absorbed)
  claim not is_loop(merged(relations, kept, absorbed), chain)

  if is_loop(merged(relations, kept, absorbed), chain) {
    if chain.find(kept) is some(start) {
      // A loop through the merged context may as well begin there.
      loop_from(merged(relations, kept, absorbed), chain, start)
      never_comes_back(relations, kept, absorbed, chain[start..] + chain[1..start + 1], kept)
    } else {
      is_witness(relations, Chain { contexts: chain })
    }
  }
}

proof fn merging_adds_no_loop(relations: [Relation], kept: Int, absorbed: Int) {
  claim if are_unrelated(relations, kept, absorbed) {
    not has_loop(merged(relations, kept, absorbed))
  }

  if are_unrelated(relations, kept, absorbed) {
    prove every chain: Chain {
      not is_loop(merged(relations, kept, absorbed), chain.contexts)
    } by {
      no_loop_after_merge(relations, kept, absorbed, chain.contexts)
    }
  }
}

// Renumbering a chain between the two gives a loop.
proof fn merging_joins_its_ends(relations: [Relation], kept: Int, absorbed: Int, chain: [Int]) {
  require kept != absorbed
  require leads_down(relations, chain, kept, absorbed)
    or leads_down(relations, chain, absorbed, kept)
  claim has_loop(merged(relations, kept, absorbed))

  renumbered = chain.map(context => if context == absorbed { kept } else { context })
  is_witness(merged(relations, kept, absorbed), Chain { contexts: renumbered })
}

// ## Inserting a context

spec fn has_no_chain_between(relations: [Relation], tops: [Int], bottoms: [Int]) -> Bool {
  every top in tops {
    every bottom in bottoms { has_no_chain(relations, top, bottom) }
  }
}

// The only new relations are those between the context and its neighbors.
proof fn what_inserting_adds(relations: [Relation], context: Int, neighbors: Neighbors) {
  claim every above: Int {
    every below: Int {
      is_directly_above(inserted(relations, context, neighbors), above, below)
        == (is_directly_above(relations, above, below)
          or (below == context and neighbors.uppers.has(above))
          or (above == context and neighbors.lowers.has(below)))
    }
  }
}

// A chain that leaves the new context is an old one from a lower neighbor. So it meets no upper
// one, and never comes back.
proof fn leaves_for_good(
  relations: [Relation],
  context: Int,
  neighbors: Neighbors,
  chain: [Int],
  bottom: Int,
) {
  require is_new(relations, context, neighbors)
  require has_no_chain_between(relations, neighbors.lowers, neighbors.uppers)
  require chain.size > 1
  require leads_down(inserted(relations, context, neighbors), chain, context, bottom)
  claim bottom != context
  claim neighbors.lowers.has(chain[1]) and leads_down(relations, chain[1..], chain[1], bottom)
  decreases chain.size

  (before, previous) = (chain[..chain.size - 1], chain[chain.size - 2])
  prove is_directly_above(inserted(relations, context, neighbors), previous, bottom)
  if chain.size > 2 {
    leaves_for_good(relations, context, neighbors, before, previous)

    // Only an upper neighbor has a relation that leads back.
    prove not neighbors.uppers.has(previous)
  }
}

proof fn no_loop_after_insert(
  relations: [Relation],
  context: Int,
  neighbors: Neighbors,
  chain: [Int],
) {
  require is_new(relations, context, neighbors) and not has_loop(relations)
  require has_no_chain_between(relations, neighbors.lowers, neighbors.uppers)
  claim not is_loop(inserted(relations, context, neighbors), chain)

  if is_loop(inserted(relations, context, neighbors), chain) {
    if chain.find(context) is some(start) {
      // A loop through the new context may as well begin there.
      loop_from(inserted(relations, context, neighbors), chain, start)
      leaves_for_good(relations, context, neighbors, chain[start..] + chain[1..start + 1], context)
    } else {
      what_inserting_adds(relations, context, neighbors)
      is_witness(relations, Chain { contexts: chain })
    }
  }
}

// A chain from a lower neighbor to an upper one is a loop, with the new context at each end.
proof fn inserting_joins_its_ends(
  relations: [Relation],
  context: Int,
  neighbors: Neighbors,
  chain: [Int],
) {
  require leads_between(relations, chain, neighbors.lowers, neighbors.uppers)
  claim has_loop(inserted(relations, context, neighbors))

  what_inserting_adds(relations, context, neighbors)
  closed = Chain { contexts: [context] + chain + [context] }
  is_witness(inserted(relations, context, neighbors), closed)
}

// ## From the relations that were read to the whole site

// A chain from `top` never leaves the relations that were read.
proof fn stays_in_lower(lower: [Relation], site: [Relation], chain: [Int], top: Int, bottom: Int) {
  require has_all_from(lower, site, top) and leads_down(site, chain, top, bottom)
  claim leads_down(lower, chain, top, bottom)
  decreases chain.size

  if chain.size > 1 {
    stays_in_lower(lower, site, chain[..chain.size - 1], top, chain[chain.size - 2])
  }
}

proof fn site_has_no_chain(lower: [Relation], site: [Relation], top: Int, bottom: Int) {
  require has_all_from(lower, site, top) and has_no_chain(lower, top, bottom)
  claim has_no_chain(site, top, bottom)

  prove every chain: Chain {
    if leads_down(site, chain.contexts, top, bottom) {
      leads_down(lower, chain.contexts, top, bottom)
    }
  } by {
    stays_in_lower(lower, site, chain.contexts, top, bottom)
  }
}

proof fn relating_is_safe(lower: [Relation], new: Relation) {
  require has_no_chain(lower, new.below, new.above)
  claim is_safe_to_relate(lower, new)

  prove every site: Site {
    if has_all_from(lower, site.relations, new.below) and not has_loop(site.relations) {
      not has_loop(site.relations + [new])
    }
  } by {
    site_has_no_chain(lower, site.relations, new.below, new.above)
    relating_adds_no_loop(site.relations, new)
  }
}

proof fn merging_is_safe(lower: [Relation], kept: Int, absorbed: Int) {
  require kept != absorbed
  require has_no_chain(lower, kept, absorbed) and has_no_chain(lower, absorbed, kept)
  claim is_safe_to_merge(lower, kept, absorbed)

  prove every site: Site {
    if has_all_from(lower, site.relations, kept)
        and has_all_from(lower, site.relations, absorbed)
        and not has_loop(site.relations) {
      not has_loop(merged(site.relations, kept, absorbed))
    }
  } by {
    // Neither is above the other in the whole site.
    site_has_no_chain(lower, site.relations, kept, absorbed)

    // The prover can do without this half, but the argument needs both.
    site_has_no_chain(lower, site.relations, absorbed, kept)
    merging_adds_no_loop(site.relations, kept, absorbed)
  }
}

proof fn inserting_is_safe(lower: [Relation], neighbors: Neighbors) {
  require has_no_chain_between(lower, neighbors.lowers, neighbors.uppers)
  claim is_safe_to_insert(lower, neighbors)

  prove every site: Site {
    every context: Int {
      if (every top in neighbors.lowers { has_all_from(lower, site.relations, top) })
          and is_new(site.relations, context, neighbors)
          and not has_loop(site.relations) {
        not has_loop(inserted(site.relations, context, neighbors))
      }
    }
  } by {
    inserting_adds_no_loop(lower, site.relations, context, neighbors)
  }
}

proof fn inserting_adds_no_loop(
  lower: [Relation],
  site: [Relation],
  context: Int,
  neighbors: Neighbors,
) {
  require has_no_chain_between(lower, neighbors.lowers, neighbors.uppers)
  require every top in neighbors.lowers { has_all_from(lower, site, top) }
  require is_new(site, context, neighbors) and not has_loop(site)
  claim not has_loop(inserted(site, context, neighbors))

  prove every top in neighbors.lowers {
    every bottom in neighbors.uppers { has_no_chain(site, top, bottom) }
  } by {
    site_has_no_chain(lower, site, top, bottom)
  }

  prove every chain: Chain {
    not is_loop(inserted(site, context, neighbors), chain.contexts)
  } by {
    no_loop_after_insert(site, context, neighbors, chain.contexts)
  }
}
