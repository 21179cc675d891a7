// Reaching among numbered nodes, and what it means for components to be right.

part of multimap

spec fn are_in_range(links: [List<Size>]) -> Bool {
  every targets in links {
    every target in targets { target < links.size }
  }
}

spec fn leads_in(links: [List<Size>], start: Int, end: Int, steps: Int) -> Bool {
  decreases steps

  if steps <= 0 { return start == end }
  any middle in 0..links.size {
    leads_in(links, start, middle, steps - 1) and any target in links[middle] { target == end }
  }
}

// Unlike `reaches`, this allows no steps, so a node leads to itself.
spec fn leads(links: [List<Size>], start: Int, end: Int) -> Bool {
  opaque

  any length: Length { leads_in(links, start, end, length.steps) }
}

proof fn leads_to_itself(links: [List<Size>], node: Int) { claim leads(links, node, node) }

proof fn leads_on(links: [List<Size>], start: Int, middle: Int) {
  require leads(links, start, middle), 0 <= middle < links.size
  claim every end in links[middle] { leads(links, start, end) }

  prove every end in links[middle] {
    every length: Length {
      if leads_in(links, start, middle, length.steps) { leads(links, start, end) }
    }
  } by {
    spec longer = Length { steps: max(length.steps, 0) + 1 }
    prove leads_in(links, start, middle, longer.steps - 1)
    prove leads_in(links, start, end, longer.steps)
  }
}

proof fn leads_further(links: [List<Size>], start: Int, middle: Int, end: Int, steps: Int) {
  require leads(links, start, middle), leads_in(links, middle, end, steps)
  claim leads(links, start, end)
  decreases steps

  if steps > 0 {
    prove every last in 0..links.size {
      if leads_in(links, middle, last, steps - 1) {
        every target in links[last] { leads(links, start, target) }
      }
    } by {
      leads_further(links, start, middle, last, steps - 1)
      leads_on(links, start, last)
    }
  }
}

proof fn leads_through(links: [List<Size>], start: Int, middle: Int, end: Int) {
  require leads(links, start, middle), leads(links, middle, end)
  claim leads(links, start, end)

  prove every length: Length {
    if leads_in(links, middle, end, length.steps) { leads(links, start, end) }
  } by {
    leads_further(links, start, middle, end, length.steps)
  }
}

// Whether each label lists just the nodes that have it, from lowest to highest.
spec fn are_listed(labels: [Size], members: [List<Size>]) -> Bool {
  (every node, label in labels {
    label < members.size and any member in members[label] { member == node }
  })
    and (every label, nodes in members {
      every node in nodes { node < labels.size and labels[node] == label }
    })
    and every nodes in members {
      every j in 0..nodes.size {
        every i in 0..j { nodes[i] < nodes[j] }
      }
    }
}

spec fn never_rise(links: [List<Size>], labels: [Size]) -> Bool {
  labels.size == links.size and every node, targets in links {
    every target in targets { target < labels.size and labels[target] <= labels[node] }
  }
}

spec fn Components.are_right(self, links: [List<Size>]) -> Bool {
  are_listed(@labels, @members) and never_rise(links, @labels) and every a in 0..links.size {
    every b in 0..links.size {
      if @labels[a] == @labels[b] { leads(links, a, b) }
    }
  }
}

// Whether the order has each label that's in use, once.
spec fn Components.is_order(self, order: [Size]) -> Bool {
  order.all_distinct(label => label)
    and (every label in order { label < @members.size and @members[label].size > 0 })
    and every label in @labels { order.has(label) }
}

// Whether each of these targets is in the node's own component, or in a deeper one.
spec fn is_before_all(labels: [Size], depths: [Size], node: Int, targets: [Size]) -> Bool {
  every target in targets {
    labels.get(node) is some(own)
      and labels.get(target) is some(next)
      and own < depths.size
      and next < depths.size
      and (own == next or depths[own] < depths[next])
  }
}

// Whether each depth but 0 is one more than that of a component, from `first` up, that links to it.
spec fn are_tight(links: [List<Size>], labels: [Size], depths: [Size], first: Int) -> Bool {
  labels.size == links.size and every label, depth in depths {
    depth == 0 or any node, own in labels {
      first <= own < depths.size
        and depths[own] + 1 == depth
        and any target in links[node] { labels.get(target) == label }
    }
  }
}

spec fn depths_are_right(links: [List<Size>], labels: [Size], depths: [Size]) -> Bool {
  are_tight(links, labels, depths, 0)
    and every node, targets in links { is_before_all(labels, depths, node, targets) }
}

// Whether each of the labels is listed once, at its depth, and the last depth is in use.
spec fn is_layout(order: [Size], depths: [Size], layout: [List<Size>]) -> Bool {
  (every label in order {
    label < depths.size and depths[label] < layout.size and layout[depths[label]].has(label)
  })
    and (every depth, labels in layout {
      every label in labels {
        order.has(label) and label < depths.size and depths[label] == depth
      }
    })
    and (every labels in layout { labels.all_distinct(label => label) })
    and (layout.size == 0 or layout[layout.size - 1].size > 0)
}
