// Joins neighboring errors into groups. An error is the number of a bad sector.
import graph { UnionFind }
import ./layout { Layout }
import ./reach { Reach, is_near, runs_linked }
import ./runs { covers }
import ./sectors { Sectors }

pub spec fn are_on(layout: Layout, errors: [Int]) -> Bool {
  every error in errors { layout.has_sector(error) }
}

pub spec fn are_neighbors(layout: Layout, a: Int, b: Int, reach: Reach) -> Bool {
  is_near(layout, layout.place_of(a), layout.place_of(b), reach)
}

pub spec fn share_surface(layout: Layout, a: Int, b: Int) -> Bool {
  layout.place_of(a).surface == layout.place_of(b).surface
}

// Whether the errors in `side` could be cut off from the rest without parting two neighbors.
pub spec fn is_clean_cut(layout: Layout, errors: [Int], reach: Reach, side: [Int]) -> Bool {
  every a in errors {
    every b in errors {
      if are_neighbors(layout, a, b, reach) { side.has(a) == side.has(b) }
    }
  }
}

// Two errors are in the same group just when a chain of neighbors leads from one to the other.
pub fn group_errors(layout: Layout, errors: Sectors, reach: Reach) -> List<List<Int>> {
  proved require are_on(layout, errors.numbers)

  // Each error is in exactly one group, and nothing else is in any.
  claim every error in errors.numbers { result.count(group => group.has(error)) == 1 }
  claim result.sum(group => group.size) == errors.size()
  claim every marked: List<Int> {
    result.sum(group => group.count(a => marked.has(a))) == errors.numbers.count(a => marked.has(a))
  }

  claim every group in result {
    not group.is_empty() and group.all(a => errors.numbers.has(a))
  }

  // No group has errors on two surfaces.
  claim every group in result {
    every a in group {
      every b in group { share_surface(layout, a, b) }
    }
  }

  // Neighbors are never parted, even by the zero angle.
  claim every group in result {
    every a in errors.numbers {
      every b in errors.numbers {
        if are_neighbors(layout, a, b, reach) { group.has(a) == group.has(b) }
      }
    }
  }

  // Nothing is joined needlessly, since no clean cut goes through a group.
  claim every side: List<Int> {
    if is_clean_cut(layout, errors.numbers, reach, side) {
      every group in result {
        every a in group {
          every b in group { side.has(a) == side.has(b) }
        }
      }
    }
  }

  labels = label_errors(layout, errors, reach)
  gather(errors, labels)
}

// Puts together the errors that have the same label.
fn gather(errors: Sectors, labels: [Size]) -> List<List<Int>> {
  proved require labels.size == errors.size()
  claim every error in errors.numbers { result.count(group => group.has(error)) == 1 }
  claim result.sum(group => group.size) == errors.size()
  claim every marked: List<Int> {
    result.sum(group => group.count(a => marked.has(a))) == errors.numbers.count(a => marked.has(a))
  }

  claim every group in result {
    not group.is_empty() and group.all(a => errors.numbers.has(a))
  }

  claim every group in result {
    every i in 0..labels.size {
      every j in 0..labels.size {
        if group.has(errors.numbers[i]) { group.has(errors.numbers[j]) == (labels[i] == labels[j]) }
      }
    }
  }

  var groups = Map<Size, List<Int>>()
  for at, error in errors.numbers {
    invariant groups.values().sum(group => group.size) == at
    invariant every marked: List<Int> {
      groups.values().sum(group => group.count(a => marked.has(a)))
        == errors.numbers[..at].count(a => marked.has(a))
    }

    invariant every i in 0..at { groups.has(labels[i]) }
    invariant every label, group in groups {
      not group.is_empty() and group.all(a => errors.numbers.has(a)) and every i in 0..labels.size {
        group.has(errors.numbers[i]) == (i < at and labels[i] == label)
      }
    }

    groups.get_or_insert(labels[at], []).push(error)
  }

  groups.values()
}

// Labels each error with the index of the first error in its group.
fn label_errors(layout: Layout, errors: Sectors, reach: Reach) -> List<Size> {
  proved require are_on(layout, errors.numbers)
  spec numbers = errors.numbers
  claim result.size == numbers.size
  claim every i in 0..numbers.size {
    every j in 0..numbers.size {
      if are_neighbors(layout, numbers[i], numbers[j], reach) { result[i] == result[j] }
    }
  }

  claim every i in 0..numbers.size {
    result[i] < numbers.size and share_surface(layout, numbers[i], numbers[result[i]])
  }

  claim every side: List<Int> {
    if is_clean_cut(layout, numbers, reach, side) {
      every i in 0..numbers.size { side.has(numbers[i]) == side.has(numbers[result[i]]) }
    }
  }

  var sets = UnionFind.new()
  for index in 0..errors.size() {
    invariant joins_only_chains(layout, numbers, reach, sets)
    invariant has_joined(layout, numbers, reach, sets, index)

    neighbors = neighbors_of(layout, errors, reach, index)
    for at, neighbor in neighbors {
      invariant joins_only_chains(layout, numbers, reach, sets)
      invariant has_joined(layout, numbers, reach, sets, index)
      invariant every j in neighbors[..at] {
        sets.smallest_in_set(index) == sets.smallest_in_set(j)
      }

      _ = sets.union(index, neighbor)
    }
  }

  sets.labels(errors.size())
}

// Whether each of the first `count` errors is in the same set as all its neighbors.
spec fn has_joined(
  layout: Layout,
  errors: [Int],
  reach: Reach,
  sets: UnionFind,
  count: Int,
) -> Bool {
  every i in 0..count {
    every j in 0..errors.size {
      if are_neighbors(layout, errors[i], errors[j], reach) {
        sets.smallest_in_set(i) == sets.smallest_in_set(j)
      }
    }
  }
}

// Whether each set is on one surface, and no clean cut goes through it.
spec fn joins_only_chains(layout: Layout, errors: [Int], reach: Reach, sets: UnionFind) -> Bool {
  is_flat = every i in 0..errors.size {
    root = sets.smallest_in_set(i)
    0 <= root < errors.size and share_surface(layout, errors[i], errors[root])
  }

  is_flat and every side: List<Int> {
    if is_clean_cut(layout, errors, reach, side) {
      every i in 0..errors.size {
        side.has(errors[i]) == side.has(errors[sets.smallest_in_set(i)])
      }
    }
  }
}

// The indexes of the errors that one is joined to. It's enough that either reaches the other, so a
// walk from neighbor to neighbor can get to all of a group, wherever it starts.
pub fn neighbors_of(layout: Layout, errors: Sectors, reach: Reach, index: Size) -> List<Int> {
  proved require are_on(layout, errors.numbers) and index < errors.size()
  spec numbers = errors.numbers
  claim every i in result { 0 <= i < numbers.size }
  claim every i in 0..numbers.size {
    result.has(i)
      == (are_neighbors(layout, numbers[index], numbers[i], reach)
        or are_neighbors(layout, numbers[i], numbers[index], reach))
  }

  runs = runs_linked(layout, layout.place_of(errors.numbers[index]), reach)
  var found = List<Int>()
  for at, run in runs {
    invariant every i in found { 0 <= i < numbers.size and covers(runs, numbers[i]) }
    invariant every i in 0..numbers.size {
      if covers(runs[..at], numbers[i]) { found.has(i) }
    }

    (first, end) = errors.indexes_in(run)
    for i in first..end { found.push(i) }
  }

  found
}
