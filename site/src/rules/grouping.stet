// Joins neighboring sectors into groups. A sector is damaged if it's bad or filled, and the two
// count alike here.
import graph { UnionFind }
import ./layout { Layout }
import ./reach { Reach, is_near, runs_linked }
import ./runs { covers }
import ./sectors { Sectors }

pub spec fn are_on(layout: Layout, sectors: [Int]) -> Bool {
  every sector in sectors { layout.has_sector(sector) }
}

pub spec fn are_neighbors(layout: Layout, a: Int, b: Int, reach: Reach) -> Bool {
  is_near(layout, layout.place_of(a), layout.place_of(b), reach)
}

pub spec fn share_surface(layout: Layout, a: Int, b: Int) -> Bool {
  layout.place_of(a).surface == layout.place_of(b).surface
}

// Whether the sectors in `side` could be cut off from the rest without parting two neighbors.
pub spec fn is_clean_cut(layout: Layout, damaged: [Int], reach: Reach, side: [Int]) -> Bool {
  every a in damaged {
    every b in damaged {
      if are_neighbors(layout, a, b, reach) { side.has(a) == side.has(b) }
    }
  }
}

// Two sectors are in the same group just when a chain of neighbors leads from one to the other.
pub fn group_sectors(layout: Layout, damaged: Sectors, reach: Reach) -> List<List<Int>> {
  proved require are_on(layout, damaged.numbers)

  // Each sector is in exactly one group, and nothing else is in any.
  claim every sector in damaged.numbers { result.count(group => group.has(sector)) == 1 }
  claim result.sum(group => group.size) == damaged.size()
  claim every marked: List<Int> {
    result.sum(group => group.count(a => marked.has(a)))
      == damaged.numbers.count(a => marked.has(a))
  }

  claim every group in result {
    not group.is_empty() and group.all(a => damaged.numbers.has(a))
  }

  // No group has sectors on two surfaces.
  claim every group in result {
    every a in group {
      every b in group { share_surface(layout, a, b) }
    }
  }

  // Neighbors are never parted, even by the zero angle.
  claim every group in result {
    every a in damaged.numbers {
      every b in damaged.numbers {
        if are_neighbors(layout, a, b, reach) { group.has(a) == group.has(b) }
      }
    }
  }

  // Nothing is joined needlessly, since no clean cut goes through a group.
  claim every side: List<Int> {
    if is_clean_cut(layout, damaged.numbers, reach, side) {
      every group in result {
        every a in group {
          every b in group { side.has(a) == side.has(b) }
        }
      }
    }
  }

  labels = label_sectors(layout, damaged, reach)
  gather(damaged, labels)
}

// Puts together the sectors that have the same label.
fn gather(damaged: Sectors, labels: [Size]) -> List<List<Int>> {
  proved require labels.size == damaged.size()
  claim every sector in damaged.numbers { result.count(group => group.has(sector)) == 1 }
  claim result.sum(group => group.size) == damaged.size()
  claim every marked: List<Int> {
    result.sum(group => group.count(a => marked.has(a)))
      == damaged.numbers.count(a => marked.has(a))
  }

  claim every group in result {
    not group.is_empty() and group.all(a => damaged.numbers.has(a))
  }

  claim every group in result {
    every i in 0..labels.size {
      every j in 0..labels.size {
        if group.has(damaged.numbers[i]) {
          group.has(damaged.numbers[j]) == (labels[i] == labels[j])
        }
      }
    }
  }

  var groups = Map<Size, List<Int>>()
  for at, sector in damaged.numbers {
    invariant groups.values().sum(group => group.size) == at
    invariant every marked: List<Int> {
      groups.values().sum(group => group.count(a => marked.has(a)))
        == damaged.numbers[..at].count(a => marked.has(a))
    }

    invariant every i in 0..at { groups.has(labels[i]) }
    invariant every label, group in groups {
      not group.is_empty()
        and group.all(a => damaged.numbers.has(a))
        and every i in 0..labels.size {
          group.has(damaged.numbers[i]) == (i < at and labels[i] == label)
        }
    }

    groups.get_or_insert(labels[at], []).push(sector)
  }

  groups.values()
}

// Labels each sector with the index of the first sector in its group.
fn label_sectors(layout: Layout, damaged: Sectors, reach: Reach) -> List<Size> {
  proved require are_on(layout, damaged.numbers)
  spec numbers = damaged.numbers
  claim result.size == numbers.size
  claim every i in 0..numbers.size {
    every j in 0..numbers.size {
      if are_neighbors(layout, numbers[i], numbers[j], reach) { result[i] == result[j] }
    }
  }

  claim every i in 0..numbers.size {
    result[i] < numbers.size and share_surface(layout, numbers[i], numbers[result[i]])
  }

  claim every side: List<Int> {
    if is_clean_cut(layout, numbers, reach, side) {
      every i in 0..numbers.size { side.has(numbers[i]) == side.has(numbers[result[i]]) }
    }
  }

  var sets = UnionFind.new()
  for index in 0..damaged.size() {
    invariant joins_only_chains(layout, numbers, reach, sets)
    invariant has_joined(layout, numbers, reach, sets, index)

    neighbors = neighbors_of(layout, damaged, reach, index)
    for at, neighbor in neighbors {
      invariant joins_only_chains(layout, numbers, reach, sets)
      invariant has_joined(layout, numbers, reach, sets, index)
      invariant every j in neighbors[..at] {
        sets.smallest_in_set(index) == sets.smallest_in_set(j)
      }

      _ = sets.union(index, neighbor)
    }
  }

  sets.labels(damaged.size())
}

// Whether each of the first `count` sectors is in the same set as all its neighbors.
spec fn has_joined(
  layout: Layout,
  damaged: [Int],
  reach: Reach,
  sets: UnionFind,
  count: Int,
) -> Bool {
  every i in 0..count {
    every j in 0..damaged.size {
      if are_neighbors(layout, damaged[i], damaged[j], reach) {
        sets.smallest_in_set(i) == sets.smallest_in_set(j)
      }
    }
  }
}

// Whether each set is on one surface, and no clean cut goes through it.
spec fn joins_only_chains(layout: Layout, damaged: [Int], reach: Reach, sets: UnionFind) -> Bool {
  is_flat = every i in 0..damaged.size {
    root = sets.smallest_in_set(i)
    0 <= root < damaged.size and share_surface(layout, damaged[i], damaged[root])
  }

  is_flat and every side: List<Int> {
    if is_clean_cut(layout, damaged, reach, side) {
      every i in 0..damaged.size {
        side.has(damaged[i]) == side.has(damaged[sets.smallest_in_set(i)])
      }
    }
  }
}

// The indexes of the sectors that one is joined to. It's enough that either reaches the other, so a
// walk from neighbor to neighbor can get to all of a group, wherever it starts.
pub fn neighbors_of(layout: Layout, damaged: Sectors, reach: Reach, index: Size) -> List<Int> {
  proved require are_on(layout, damaged.numbers) and index < damaged.size()
  spec numbers = damaged.numbers
  claim every i in result { 0 <= i < numbers.size }
  claim every i in 0..numbers.size {
    result.has(i)
      == (are_neighbors(layout, numbers[index], numbers[i], reach)
        or are_neighbors(layout, numbers[i], numbers[index], reach))
  }

  runs = runs_linked(layout, layout.place_of(damaged.numbers[index]), reach)
  var found = List<Int>()
  for at, run in runs {
    invariant every i in found { 0 <= i < numbers.size and covers(runs, numbers[i]) }
    invariant every i in 0..numbers.size {
      if covers(runs[..at], numbers[i]) { found.has(i) }
    }

    (first, end) = damaged.indexes_in(run)
    for i in first..end { found.push(i) }
  }

  found
}
