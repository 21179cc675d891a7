// What stays true during a Walk, and why each kind of step keeps it so.

part of multimap

spec fn Walk.is_sound(self, links: [List<Size>]) -> Bool {
  @is_well_formed(links)
    and @path_is_connected(links)
    and @misses_no_link(links)
    and @closed_are_right(links)
}

spec fn Walk.is_well_formed(self, links: [List<Size>]) -> Bool {
  are_in_range(links)
    and @marks.size == links.size
    and @marks_match_path()
    and @stretches_are_in_order()
    and (every node in @pending { node < links.size })
    and every node, mark in @marks {
      if mark is :unseen { is_listed_from(@pending, 0, node) }
    }
}

spec fn is_listed_from(nodes: [Size], first: Size, node: Int) -> Bool {
  any at in first..nodes.size { nodes[at] == node }
}

spec fn Walk.marks_match_path(self) -> Bool {
  (every at, node in @path {
    node < @marks.size and @marks[node] is :open(place) and place == at
  })
    and every node, mark in @marks {
      match mark {
        :unseen => true
        :open(at) => at < @path.size and @path[at] == node
        :closed(label) => label < @closed_count
      }
    }
}

spec fn Walk.stretches_are_in_order(self) -> Bool {
  (if @stretches.size == 0 { @path.size == 0 } else { @stretches[0].path_start == 0 })
    and (every stretch in @stretches {
      stretch.path_start < @path.size and stretch.pending_start <= @pending.size
    })
    and every j in 0..@stretches.size {
      every i in 0..j {
        @stretches[i].path_start < @stretches[j].path_start
          and @stretches[i].pending_start <= @stretches[j].pending_start
      }
    }
}

spec fn Walk.path_end(self, number: Int) -> Int {
  if 0 <= number + 1 < @stretches.size { @stretches[number + 1].path_start } else { @path.size }
}

// The path leads forward. A stretch's nodes lead back to its first, which leads to what's pending.
spec fn Walk.path_is_connected(self, links: [List<Size>]) -> Bool {
  @stretches_are_in_order()
    and (every j in 0..@path.size {
      every i in 0..j + 1 { leads(links, @path[i], @path[j]) }
    })
    and (every number, stretch in @stretches {
      every at in stretch.path_start..@path_end(number) {
        leads(links, @path[at], @path[stretch.path_start])
      }
    })
    and every stretch in @stretches {
      every at in stretch.pending_start..@pending.size {
        leads(links, @path[stretch.path_start], @pending[at])
      }
    }
}

// Whether a link to the node is pending for the stretch, or is known not to lead back before it.
spec fn Walk.is_accounted_for(self, stretch: Stretch, node: Size) -> Bool {
  node < @marks.size
    and (is_listed_from(@pending, stretch.pending_start, node) or match @marks[node] {
      :unseen => false
      :open(at) => at >= stretch.path_start
      :closed(_) => true
    })
}

spec fn Walk.misses_no_link(self, links: [List<Size>]) -> Bool {
  (every node in @path { node < links.size }) and every stretch in @stretches {
    every at in stretch.path_start..@path.size {
      every target in links[@path[at]] { @is_accounted_for(stretch, target) }
    }
  }
}

spec fn Walk.closed_are_right(self, links: [List<Size>]) -> Bool {
  @marks.size == links.size
    and (every node, mark in @marks {
      if mark is :closed(label) {
        every target in links[node] {
          target < @marks.size and @marks[target] is :closed(next) and next <= label
        }
      }
    })
    and every a in 0..@marks.size {
      every b in 0..@marks.size {
        if @marks[a] is :closed(_) and @marks[a] == @marks[b] { leads(links, a, b) }
      }
    }
}

// Each step either enters a node, or lowers the height.
spec fn Walk.unseen_count(self) -> Int { @marks.count(mark => mark is :unseen) }
spec fn Walk.height(self) -> Int { @pending.size + @stretches.size }

spec fn Walk.has_link_to_follow(self) -> Bool {
  @pending.size > 0 and every stretch in @stretches { stretch.pending_start < @pending.size }
}

// Every open node leads to the next pending one, by way of the last stretch's first node.
proof fn path_leads_to_next(links: [List<Size>], walk: Walk) {
  require walk.path_is_connected(links), walk.has_link_to_follow()
  claim every node in walk.path { leads(links, node, walk.pending[walk.pending.size - 1]) }

  if walk.stretches.last() is some(stretch) {
    next = walk.pending[walk.pending.size - 1]
    first = walk.path[stretch.path_start]
    prove every at in 0..walk.path.size { leads(links, walk.path[at], next) } by {
      leads_through(links, walk.path[at], first, next)
    }
  }
}

spec fn has_entered(links: [List<Size>], before: Walk, after: Walk) -> Bool {
  node = before.pending.last() else return false
  stretch = after.stretches.last() else return false
  node < links.size
    and node < before.marks.size
    and after.marks == before.marks.with_item_at(node, :open(before.path.size))
    and after.path == before.path + [node]
    and after.stretches == before.stretches + [stretch]
    and stretch.path_start == before.path.size
    and stretch.pending_start == before.pending.size - 1
    and after.pending == before.pending[..before.pending.size - 1] + links[node]
    and after.closed_count == before.closed_count
}

proof fn entering_is_sound(links: [List<Size>], before: Walk, after: Walk) {
  require before.is_sound(links), before.has_link_to_follow(), has_entered(links, before, after)
  require before.marks[before.pending[before.pending.size - 1]] is :unseen
  claim after.is_sound(links)

  node = before.pending[before.pending.size - 1]
  prove after.is_well_formed(links)
  prove after.closed_are_right(links)
  prove after.misses_no_link(links)
  prove after.path_is_connected(links) by {
    path_leads_to_next(links, before)
    leads_to_itself(links, node)
    prove every start in after.path {
      every target in links[node] { leads(links, start, target) }
    } by {
      leads_on(links, start, node)
    }
  }
}

proof fn merging_is_sound(links: [List<Size>], before: Walk, after: Walk, back: Size) {
  require before.is_sound(links), before.has_link_to_follow(), before.stretches.size > 0
  require before.marks[before.pending[before.pending.size - 1]] == :open(back)
  require back < before.stretches[before.stretches.size - 1].path_start
  require after.stretches == before.stretches[..before.stretches.size - 1]
  require identical(after, Walk { ..before, stretches: after.stretches })
  claim after.is_sound(links)

  prove after.is_well_formed(links)
  prove after.path_is_connected(links) by {
    first = before.path[after.stretches[after.stretches.size - 1].path_start]

    // The whole path leads to where the link goes, and that leads to the merged stretch's first
    // node.
    path_leads_to_next(links, before)
    prove every node in before.path { leads(links, node, first) } by {
      leads_through(links, node, before.path[back], first)
    }
  }
}

// Whether the only change is that the nodes in this range of the path have been given the label.
spec fn closes(before: [Mark], after: [Mark], start: Int, end: Int, label: Size) -> Bool {
  after.size == before.size and every node in 0..before.size {
    if before[node] is :open(at) and start <= at < end {
      after[node] == :closed(label)
    } else {
      after[node] == before[node]
    }
  }
}

spec fn has_closed(before: Walk, after: Walk) -> Bool {
  stretch = before.stretches.last() else return false
  stretch.path_start <= before.path.size
    and closes(before.marks, after.marks, stretch.path_start, before.path.size, before.closed_count)
    and after.unseen_count() == before.unseen_count()
    and after.path == before.path[..stretch.path_start]
    and after.stretches == before.stretches[..before.stretches.size - 1]
    and after.pending == before.pending
    and after.closed_count == before.closed_count + 1
}

proof fn closing_is_sound(links: [List<Size>], before: Walk, after: Walk) {
  require before.is_sound(links), has_closed(before, after)
  require before.stretches[before.stretches.size - 1].pending_start == before.pending.size
  claim after.is_sound(links)

  start = before.stretches[before.stretches.size - 1].path_start
  prove after.is_well_formed(links)
  prove after.misses_no_link(links)
  prove after.closed_are_right(links) by {
    prove every i in start..before.path.size {
      every j in start..before.path.size { leads(links, before.path[i], before.path[j]) }
    } by {
      leads_through(links, before.path[i], before.path[start], before.path[j])
    }
  }
}
