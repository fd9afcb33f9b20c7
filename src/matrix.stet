// The order of the layers, which archaeologists call the matrix. This module finds the loop that a
// change would make. It knows nothing of the database, and judges the relations that it's given.
import sql { Row }

part proofs/matrix

// One context lies directly above another.
pub data Relation is Row { above: Int, below: Int }

// ## The terms that the claims use

// Any list of contexts, from the top down, however long.
pub spec data Chain { contexts: List<Int> }

pub spec fn is_directly_above(relations: [Relation], above: Int, below: Int) -> Bool {
  any relation in relations { relation.above == above and relation.below == below }
}

// Whether `chain` goes from `top` to `bottom`, with each context directly above the next.
pub spec fn leads_down(relations: [Relation], chain: [Int], top: Int, bottom: Int) -> Bool {
  chain.size > 0
    and chain[0] == top
    and chain[chain.size - 1] == bottom
    and every at in 1..chain.size { is_directly_above(relations, chain[at - 1], chain[at]) }
}

pub spec fn is_loop(relations: [Relation], chain: [Int]) -> Bool {
  chain.size > 1 and leads_down(relations, chain, chain[0], chain[0])
}

// Whether some context is above itself.
pub spec fn has_loop(relations: [Relation]) -> Bool {
  any chain: Chain { is_loop(relations, chain.contexts) }
}

// The relations as they'd be if `absorbed` were renumbered as `kept`.
pub spec fn merged(relations: [Relation], kept: Int, absorbed: Int) -> [Relation] {
  relations.map(relation => Relation {
    above: if relation.above == absorbed { kept } else { relation.above },
    below: if relation.below == absorbed { kept } else { relation.below },
  })
}

// ## Checking a change

// Returns the loop that adding `new` would close, which begins and ends with `new.above`.
pub fn loop_from_relating(relations: [Relation], new: Relation) -> List<Int>? {
  // A refusal shows a real loop.
  claim if result is some(chain) { is_loop(relations + [new], chain) and chain[0] == new.above }

  // What's allowed never puts a context above itself.
  claim if result is none and not has_loop(relations) { not has_loop(relations + [new]) }

  chain = chain_down(relations, new.below, new.above) else {
    proof relating_adds_no_loop(relations, new)
    return none
  }

  [new.above] + chain
}

// Returns a chain from the higher of two contexts down to the lower. Merging them would join its
// ends.
pub fn loop_from_merging(relations: [Relation], kept: Int, absorbed: Int) -> List<Int>? {
  require kept != absorbed

  // A refusal shows a real chain between the two.
  claim if result is some(chain) {
    leads_down(relations, chain, kept, absorbed) or leads_down(relations, chain, absorbed, kept)
  }

  // What's allowed never puts a context above itself.
  claim if result is none and not has_loop(relations) {
    not has_loop(merged(relations, kept, absorbed))
  }

  proof merging_adds_no_loop(relations, kept, absorbed)
  chain_down(relations, kept, absorbed) else chain_down(relations, absorbed, kept)
}

// ## The search

// Returns one of the shortest chains from `top` down to `bottom`.
fn chain_down(relations: [Relation], top: Int, bottom: Int) -> List<Int>? {
  claim if result is some(chain) { leads_down(relations, chain, top, bottom) }
  claim if result is none { has_no_chain(relations, top, bottom) }

  next_down = ways_down_to(relations, bottom)
  if not next_down.has(top) { return none }

  var chain: List<Int> = [top], context = top
  while context != bottom {
    invariant next_down.has(context) and leads_down(relations, chain, top, context)

    context = next_down[context]
    chain.push(context)
  }

  chain
}

// Searches upward from `bottom`, nearest first. Returns it and each context that's anywhere above
// it, with the next step on the way down.
fn ways_down_to(relations: [Relation], bottom: Int) -> Map<Int, Int> {
  claim result.has(bottom) and has_all_above(relations, result)
  claim are_steps_down(relations, result, bottom)

  uppers = contexts_directly_above(relations)
  var next_down = Map<Int, Int>(), found: List<Int> = [bottom], done = 0
  next_down[bottom] = bottom
  while done < found.size {
    invariant every context: Int { next_down.has(context) == found.has(context) }
    invariant every relation in relations {
      if found[..done].has(relation.below) { next_down.has(relation.above) }
    }

    below = found[done]
    if uppers.get(below) is some(contexts) {
      for at, above in contexts {
        invariant every context: Int { next_down.has(context) == found.has(context) }
        invariant every earlier in contexts[..at] { next_down.has(earlier) }

        if not next_down.has(above) {
          next_down[above] = below
          found.push(above)
        }
      }
    }

    done += 1
  }

  next_down
}

fn contexts_directly_above(relations: [Relation]) -> Map<Int, List<Int>> {
  claim every relation in relations {
    result.get(relation.below) is some(contexts) and contexts.has(relation.above)
  }

  claim every below, contexts in result {
    every above in contexts { is_directly_above(relations, above, below) }
  }

  var uppers = Map<Int, List<Int>>()
  for relation in relations {
    uppers.get_or_insert(relation.below, []).push(relation.above)
  }

  uppers
}
