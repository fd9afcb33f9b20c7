// Why the search in matrix.stet misses no loop.
part of matrix

spec fn has_no_chain(relations: [Relation], top: Int, bottom: Int) -> Bool {
  every chain: Chain { not leads_down(relations, chain.contexts, top, bottom) }
}

// Whatever lies directly above one of the map's contexts is in it too.
spec fn has_all_above(relations: [Relation], next_down: Map<Int, Int>) -> Bool {
  every relation in relations {
    if next_down.has(relation.below) { next_down.has(relation.above) }
  }
}

spec fn are_steps_down(relations: [Relation], next_down: Map<Int, Int>, bottom: Int) -> Bool {
  every above, below in next_down {
    above == bottom or (is_directly_above(relations, above, below) and next_down.has(below))
  }
}

// A chain that ends inside such a map begins inside it.
proof fn begins_inside(
  relations: [Relation],
  next_down: Map<Int, Int>,
  chain: [Int],
  top: Int,
  bottom: Int,
) {
  require has_all_above(relations, next_down) and next_down.has(bottom)
  require leads_down(relations, chain, top, bottom)
  claim next_down.has(top)
  decreases chain.size

  if chain.size > 1 {
    begins_inside(relations, next_down, chain[1..], chain[1], bottom)
  }
}

proof fn no_way_down(relations: [Relation], next_down: Map<Int, Int>, top: Int, bottom: Int) {
  require has_all_above(relations, next_down) and next_down.has(bottom) and not next_down.has(top)
  claim has_no_chain(relations, top, bottom)

  prove every chain: Chain {
    if leads_down(relations, chain.contexts, top, bottom) { next_down.has(top) }
  } by {
    begins_inside(relations, next_down, chain.contexts, top, bottom)
  }
}

// ## Adding a relation

proof fn closes_loop(relations: [Relation], new: Relation, chain: [Int]) {
  require leads_down(relations, chain, new.below, new.above)
  claim is_loop(relations + [new], [new.above] + chain)
}

// Going round a loop from another of its contexts gives a loop.
proof fn loop_from(relations: [Relation], chain: [Int], start: Int) {
  require is_loop(relations, chain) and 0 <= start < chain.size
  claim is_loop(relations, chain[start..] + chain[1..start + 1])
}

// A chain that begins at the new relation's lower end never gets round to using it.
proof fn never_uses_new(relations: [Relation], new: Relation, chain: [Int], bottom: Int) {
  require has_no_chain(relations, new.below, new.above)
  require leads_down(relations + [new], chain, new.below, bottom)
  claim leads_down(relations, chain, new.below, bottom)
  decreases chain.size

  if chain.size > 1 {
    before = chain[..chain.size - 1]
    never_uses_new(relations, new, before, chain[chain.size - 2])
    prove not leads_down(relations, Chain { contexts: before }.contexts, new.below, new.above)
  }
}

proof fn loop_was_there(relations: [Relation], new: Relation, chain: [Int]) {
  require has_no_chain(relations, new.below, new.above) and is_loop(relations + [new], chain)
  claim has_loop(relations)

  if chain.find(new.below) is some(start) {
    turned = chain[start..] + chain[1..start + 1]
    loop_from(relations + [new], chain, start)
    never_uses_new(relations, new, turned, new.below)
    is_witness(relations, Chain { contexts: turned })
  } else {
    is_witness(relations, Chain { contexts: chain })
  }
}

proof fn is_witness(relations: [Relation], chain: Chain) {
  require is_loop(relations, chain.contexts)
  claim has_loop(relations)
}

proof fn relating_adds_no_loop(relations: [Relation], new: Relation) {
  require has_no_chain(relations, new.below, new.above)
  claim if has_loop(relations + [new]) { has_loop(relations) }

  prove every chain: Chain {
    if is_loop(relations + [new], chain.contexts) { has_loop(relations) }
  } by {
    loop_was_there(relations, new, chain.contexts)
  }
}
