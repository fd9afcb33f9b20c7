// Every way that four contexts can be related, with a plain reckoning of what lies above what.
import sql { Statement }
import ./other_program { relating, write_all }

const pairs_of_four: List<(Int, Int)> = [(1, 2), (1, 3), (1, 4), (2, 3), (2, 4), (3, 4)]

// Each digit of `shape`, in base 3, says whether a pair is related, and which way up.
pub fn small_site(shape: Int) -> List<(Int, Int)> {
  var relations = List<(Int, Int)>()
  for at, (one, other) in pairs_of_four {
    match shape / 3.pow(at) % 3 {
      1 => relations.push((one, other))
      2 => relations.push((other, one))
      else => {}
    }
  }

  relations
}

// The fewest relations on any way from `top` down to `bottom`.
pub fn steps_down(relations: [(Int, Int)], top: Int, bottom: Int) -> Int? {
  var level: List<Int> = [top]
  for steps in 1..=4 {
    level = relations.filter(((above, _)) => level.has(above)).map(((_, below)) => below)
    if level.has(bottom) { return steps }
  }

  none
}

pub fn shapes_with_no_loop() -> List<Int> {
  List.filled_by(3.pow(6), shape => shape).filter(shape => {
    [1, 2, 3, 4].all(number => steps_down(small_site(shape), number, number) is none)
  })
}

// That's the known count of acyclic directed graphs on four labeled points.
expect shapes_with_no_loop().size == 543

// The same relations, among the four contexts after `base`.
pub fn shifted(base: Int, relations: [(Int, Int)]) -> List<(Int, Int)> {
  relations.map(((above, below)) => (base + above, base + below))
}

// Adds four contexts after `base`, each with a bag of pottery and then one of bone.
pub fn add_small_site(base: Int, relations: [(Int, Int)]) {
  contexts_and_bags: Statement = """
    with contexts as (
      insert into context (trench, description, recorded_by)
      select n % 2 + 1, '', 1 from generate_series(1, 4) n returning number)
    insert into bag (context, recorded_in, material, description, recorded_by)
    select number, number, material, '', 1
    from contexts, unnest(array['pottery', 'bone']) material order by number, material desc
    """
  write_all([contexts_and_bags, relating(shifted(base, relations))])
}
