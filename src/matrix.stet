// The order of the layers, which archaeologists call the matrix. This module finds the loop that a
// change would make. It knows nothing of the database, and judges the relations that it's given.
import sql { Row }

part proofs/matrix

// One context lies directly above another.
pub data Relation is Row { above: Int, below: Int }

// The contexts that lie directly above a new one, and those that lie directly below it.
pub data Neighbors { uppers: List<Int>, lowers: List<Int> }

// Which of a new context's sides have any neighbors. A loop would have to go through both.
pub type Sides = neither | one | both

pub fn Neighbors.sides(self) -> Sides {
  match (@uppers.is_empty(), @lowers.is_empty()) {
    (true, true) => :neither
    (false, false) => :both
    else => :one
  }
}

// The relations that put `context` between them, the upper ones first.
pub fn Neighbors.relations_with(self, context: Int) -> List<Relation> {
  claim result == inserted([], context, self)

  @uppers.map(above => Relation { above, below: context })
    + @lowers.map(below => Relation { above: context, below })
}

// ## The terms that the claims use

// Any list of contexts, from the top down, however long.
pub spec data Chain { contexts: List<Int> }

pub spec fn is_directly_above(relations: [Relation], above: Int, below: Int) -> Bool {
  any relation in relations { relation.above == above and relation.below == below }
}

// Whether `chain` goes from `top` to `bottom`, with each context directly above the next.
pub spec fn leads_down(relations: [Relation], chain: [Int], top: Int, bottom: Int) -> Bool {
  chain.size > 0
    and chain[0] == top
    and chain[chain.size - 1] == bottom
    and every at in 1..chain.size { is_directly_above(relations, chain[at - 1], chain[at]) }
}

// Whether `chain` goes from one of `tops` to one of `bottoms`.
pub spec fn leads_between(
  relations: [Relation],
  chain: [Int],
  tops: [Int],
  bottoms: [Int],
) -> Bool {
  chain.size > 0
    and tops.has(chain[0])
    and bottoms.has(chain[chain.size - 1])
    and leads_down(relations, chain, chain[0], chain[chain.size - 1])
}

// Whether it does, and no other such chain has fewer contexts.
pub spec fn is_shortest_between(
  relations: [Relation],
  chain: [Int],
  tops: [Int],
  bottoms: [Int],
) -> Bool {
  leads_between(relations, chain, tops, bottoms) and every other: Chain {
    if leads_between(relations, other.contexts, tops, bottoms) { chain.size <= other.contexts.size }
  }
}

pub spec fn is_loop(relations: [Relation], chain: [Int]) -> Bool {
  chain.size > 1 and leads_down(relations, chain, chain[0], chain[0])
}

// Whether some context is above itself.
pub spec fn has_loop(relations: [Relation]) -> Bool {
  any chain: Chain { is_loop(relations, chain.contexts) }
}

// The relations as they'd be if `absorbed` were renumbered as `kept`.
pub spec fn merged(relations: [Relation], kept: Int, absorbed: Int) -> [Relation] {
  relations.map(relation => Relation {
    above: if relation.above == absorbed { kept } else { relation.above },
    below: if relation.below == absorbed { kept } else { relation.below },
  })
}

// The relations as they'd be if `context` were put between `neighbors`.
pub spec fn inserted(relations: [Relation], context: Int, neighbors: Neighbors) -> [Relation] {
  relations
    + neighbors.uppers.map(above => Relation { above, below: context })
    + neighbors.lowers.map(below => Relation { above: context, below })
}

// Whether `context` is in none of the relations, and isn't one of its own neighbors.
pub spec fn is_new(relations: [Relation], context: Int, neighbors: Neighbors) -> Bool {
  not neighbors.uppers.has(context)
    and not neighbors.lowers.has(context)
    and every relation in relations { relation.above != context and relation.below != context }
}

// All the relations of some site, however many.
pub spec data Site { relations: List<Relation> }

// Whether `lower` has each of the site's relations from `top` down. The SQL has to see to that.
pub spec fn has_all_from(lower: [Relation], site: [Relation], top: Int) -> Bool {
  every relation in site {
    if relation.above == top or any upper in lower { upper.below == relation.above } {
      lower.has(relation)
    }
  }
}

// Whether adding `new` makes no loop in any site that `lower` could have been read from. One of
// those is `lower` itself.
pub spec fn is_safe_to_relate(lower: [Relation], new: Relation) -> Bool {
  every site: Site {
    if has_all_from(lower, site.relations, new.below) and not has_loop(site.relations) {
      not has_loop(site.relations + [new])
    }
  }
}

// The same, for a merge.
pub spec fn is_safe_to_merge(lower: [Relation], kept: Int, absorbed: Int) -> Bool {
  every site: Site {
    if has_all_from(lower, site.relations, kept)
        and has_all_from(lower, site.relations, absorbed)
        and not has_loop(site.relations) {
      not has_loop(merged(site.relations, kept, absorbed))
    }
  }
}

// The same, for a new context, whichever number it gets.
pub spec fn is_safe_to_insert(lower: [Relation], neighbors: Neighbors) -> Bool {
  every site: Site {
    every context: Int {
      if (every top in neighbors.lowers { has_all_from(lower, site.relations, top) })
          and is_new(site.relations, context, neighbors)
          and not has_loop(site.relations) {
        not has_loop(inserted(site.relations, context, neighbors))
      }
    }
  }
}

// ## Checking a change

// Returns the loop that adding `new` would close, which begins and ends with `new.above`.
pub fn loop_from_relating(relations: [Relation], new: Relation) -> List<Int>? {
  claim terminates

  // A refusal shows a real loop, which crosses `new` and comes back by one of the shortest ways.
  claim if result is some(chain) { is_loop(relations + [new], chain) and chain[0] == new.above }
  claim if result is some(chain) {
    is_shortest_between(relations, chain[1..], [new.below], [new.above])
  }

  // What's allowed never puts a context above itself.
  claim if result is none { is_safe_to_relate(relations, new) }

  chain = chain_down(relations, [new.below], [new.above]) else {
    proof relating_is_safe(relations, new)
    return none
  }

  [new.above] + chain
}

// Returns a chain from the higher of two contexts down to the lower. Merging them would join its
// ends.
pub fn loop_from_merging(relations: [Relation], kept: Int, absorbed: Int) -> List<Int>? {
  require kept != absorbed
  claim terminates

  // A refusal shows a real chain between the two, and one of the shortest.
  claim if result is some(chain) {
    is_shortest_between(relations, chain, [kept], [absorbed])
      or is_shortest_between(relations, chain, [absorbed], [kept])
  }

  // What's allowed never puts a context above itself.
  claim if result is none { is_safe_to_merge(relations, kept, absorbed) }

  // Nothing else is refused.
  claim if result is not none { has_loop(merged(relations, kept, absorbed)) }

  chain = chain_down(relations, [kept], [absorbed])
    else chain_down(relations, [absorbed], [kept]) else {
      proof merging_is_safe(relations, kept, absorbed)
      return none
    }

  proof merging_joins_its_ends(relations, kept, absorbed, chain)
  chain
}

// Returns a chain from one of a new context's lower neighbors down to one of its upper ones. The
// new context would join its ends.
pub fn loop_from_inserting(relations: [Relation], neighbors: Neighbors) -> List<Int>? {
  claim terminates

  // A refusal shows a real chain, and one of the shortest between any two of them.
  claim if result is some(chain) {
    is_shortest_between(relations, chain, neighbors.lowers, neighbors.uppers)
  }

  // What's allowed never puts a context above itself.
  claim if result is none { is_safe_to_insert(relations, neighbors) }

  // Nothing else is refused.
  claim if result is not none {
    every context: Int { has_loop(inserted(relations, context, neighbors)) }
  }

  chain = chain_down(relations, neighbors.lowers, neighbors.uppers) else {
    proof inserting_is_safe(relations, neighbors)
    return none
  }

  prove every context: Int { has_loop(inserted(relations, context, neighbors)) } by {
    inserting_joins_its_ends(relations, context, neighbors, chain)
  }

  chain
}

// ## The search

// Returns one of the shortest chains from any of `tops` down to any of `bottoms`.
fn chain_down(relations: [Relation], tops: [Int], bottoms: [Int]) -> List<Int>? {
  claim terminates
  claim if result is some(chain) { is_shortest_between(relations, chain, tops, bottoms) }
  claim if result is none {
    every top in tops {
      every bottom in bottoms { has_no_chain(relations, top, bottom) }
    }
  }

  ways = ways_down_to(relations, bottoms)
  proof no_chain_is_shorter(relations, ways, bottoms)
  reached = tops.filter(top => ways.has(top))
  nearest = try reached.min_by(top => ways[top].steps)

  var chain: List<Int> = [nearest], context = nearest
  while ways[context].steps > 0 {
    invariant ways.has(context) and leads_down(relations, chain, nearest, context)
    invariant chain.size + ways[context].steps == ways[nearest].steps + 1
    decreases ways[context].steps

    context = ways[context].next
    chain.push(context)
  }

  chain
}

// A way down from some context: the one that it goes to first, and how many relations it crosses.
data Way { next: Int, steps: Size }

// Searches upward from `bottoms`, nearest first. Returns them and each context that's anywhere
// above one, with a shortest way down.
fn ways_down_to(relations: [Relation], bottoms: [Int]) -> Map<Int, Way> {
  claim terminates
  claim are_ways_down(relations, result, bottoms) and has_all_above(relations, result)

  uppers = contexts_directly_above(relations)
  var ways = ways_of_no_steps(bottoms), found = copy bottoms, done = 0
  while done < found.size {
    invariant are_ways_down(relations, ways, bottoms)
    invariant every context: Int { ways.has(context) == found.has(context) }
    invariant is_nearest_first(found, ways, done)
    invariant every relation in relations {
      if found[..done].has(relation.below) { is_crossed(ways, relation) }
    }

    decreases relations.count(relation => not ways.has(relation.above)) + found.size - done

    below = found[done]
    way = Way { next: below, steps: ways[below].steps + 1 }
    if uppers.get(below) is some(contexts) {
      spec left = relations.count(relation => not ways.has(relation.above)) + found.size
      for at, above in contexts {
        invariant are_ways_down(relations, ways, bottoms)
        invariant every context: Int { ways.has(context) == found.has(context) }
        invariant done < found.size and found[done] == below and ways[below].steps + 1 == way.steps
        invariant is_nearest_first(found, ways, done)
        invariant every relation in relations {
          if found[..done].has(relation.below) { is_crossed(ways, relation) }
        }

        invariant every earlier in contexts[..at] { ways.has(earlier) }
        invariant relations.count(relation => not ways.has(relation.above)) + found.size <= left

        if not ways.has(above) {
          ways[above] = way
          found.push(above)
        }
      }
    }

    done += 1
  }

  ways
}

fn ways_of_no_steps(bottoms: [Int]) -> Map<Int, Way> {
  claim every context: Int { result.has(context) == bottoms.has(context) }
  claim every _, way in result { way.steps == 0 }

  var ways = Map<Int, Way>()
  for bottom in bottoms { ways[bottom] = Way { next: bottom, steps: 0 } }
  ways
}

fn contexts_directly_above(relations: [Relation]) -> Map<Int, List<Int>> {
  claim every relation in relations {
    result.get(relation.below) is some(contexts) and contexts.has(relation.above)
  }

  claim every below, contexts in result {
    every above in contexts { is_directly_above(relations, above, below) }
  }

  var uppers = Map<Int, List<Int>>()
  for relation in relations {
    uppers.get_or_insert(relation.below, []).push(relation.above)
  }

  uppers
}
