// Sorts numbered nodes into components, which are the largest sets that all reach each other.
// `links[node]` lists the nodes that a node leads to in one step.
//
// The graph package can do this too, but it doesn't claim that its answer is right, and a plan's
// rules rest on that.

part of multimap

// Components are numbered so that a link never leads to a higher one.
data Components {
  // The number of each node's component.
  labels: List<Size>,
  // Each component's nodes, from lowest to highest.
  members: List<List<Size>>,
}

fn Components.of(links: [List<Size>]) -> Components {
  proved require are_in_range(links)
  claim result.are_right(links)
  claim terminates

  var walk = Walk.new(links)
  while not walk.pending.is_empty() or not walk.stretches.is_empty() {
    decreases (walk.unseen_count(), walk.height())

    // proofs/walk.stet says what this means, and why each step keeps it.
    invariant walk.is_sound(links)

    walk.step(links)
  }

  var labels = List<Size>(), members = List.filled(walk.closed_count, List<Size>())
  for node, mark in walk.marks {
    invariant labels.size == node and members.size == walk.closed_count
    invariant every at, label in labels { walk.marks[at] is :closed(same) and same == label }
    invariant are_listed(labels, members)

    // So the panic below can't happen.
    prove mark is :closed(_)
    :closed(label) = mark else panic("the walk closes every node")
    labels.push(label)
    members[label].push(node)
  }

  Components { labels, members }
}

// Returns the components' numbers, in the order of their first nodes.
fn Components.in_order(self) -> List<Size> {
  proved require are_listed(@labels, @members)
  claim @is_order(result)

  var order = List<Size>()
  for node, label in @labels {
    invariant every x in order {
      x < @members.size and @members[x].size > 0 and @members[x][0] < node
    }

    if @members[label][0] == node { order.push(label) }
  }

  order
}

// Returns a depth for each component. That's one more than the greatest of the others that link to
// it, or 0 if there are none.
fn Components.depths(self, links: [List<Size>]) -> List<Size> {
  proved require are_listed(@labels, @members) and never_rise(links, @labels)
  claim depths_are_right(links, @labels, result) and result.size == @members.size

  var depths = List<Size>.filled(@members.size, 0)
  for label, nodes in reverse @members {
    // Only higher labels link to this one, and they're done, so its depth is final.
    invariant every node, own in @labels {
      own < label or is_before_all(@labels, depths, node, links[node])
    }

    for done, node in nodes {
      for at, target in links[node] {
        invariant depths.size == @members.size and are_tight(links, @labels, depths, label)

        // The components that are done still come before all that they link to.
        invariant every x, own in @labels {
          own <= label or is_before_all(@labels, depths, x, links[x])
        }

        invariant every x in nodes[..done] { is_before_all(@labels, depths, x, links[x]) }

        // The links so far stay in this component or lead to a deeper one.
        invariant is_before_all(@labels, depths, node, links[node][..at])

        next = @labels[target]
        if next != label { depths[next] = max(depths[next], depths[label] + 1) }
      }
    }
  }

  depths
}

// Returns the labels of each depth, keeping their order.
fn by_depth(order: [Size], depths: [Size]) -> List<List<Size>> {
  proved require order.all_distinct(label => label) and order.all(label => label < depths.size)
  claim is_layout(order, depths, result)

  var layout = List<List<Size>>()
  for label in order {
    layout.grow_to(depths[label] + 1, [])
    layout[depths[label]].push(label)
  }

  layout
}

// A depth-first walk that finds components by the path-based method. It keeps its own stacks, so a
// long chain is no problem.
type Walk {
  marks: List<Mark>,
  // The nodes that have been entered but have no component yet. Each reaches all the later ones.
  path: List<Size> = [],
  // The path, cut into pieces whose nodes are known to reach each other.
  stretches: List<Stretch> = [],
  // The nodes to look at, last first. That's every node, and then each stretch's unfollowed links.
  pending: List<Size>,
  closed_count: Size = 0,
}

// An open node has a place on the path, and a closed one has the number of its component.
type Mark = unseen | open(Size) | closed(Size)

// Where a stretch's share of each list begins.
data Stretch { path_start: Size, pending_start: Size }

fn Walk.new(links: [List<Size>]) -> Walk {
  proved require are_in_range(links)
  claim result.is_sound(links)

  Walk {
    marks: List.filled(links.size, Mark.unseen),
    pending: List.filled_by(links.size, at => at),
  }
}

fn Walk.step(edit self, links: [List<Size>]) {
  proved require @is_sound(links) and (@pending.size > 0 or @stretches.size > 0)
  claim @is_sound(links)
  claim @unseen_count() < (old self).unseen_count()
    or (@unseen_count() == (old self).unseen_count() and @height() < (old self).height())

  spec before = self
  if @stretches.last() is some(stretch) and stretch.pending_start == @pending.size {
    @close_stretch()
    proof closing_is_sound(links, before, self)
    return
  }

  match @marks[@pending[@pending.size - 1]] {
    :unseen => {
      @enter_next(links)
      proof entering_is_sound(links, before, self)
    }

    // The link leads back before the last stretch, which is therefore one with the stretch before
    // it. The link stays pending, since it may lead further back still.
    :open(at) if at < @stretches[@stretches.size - 1].path_start => {
      _ = @stretches.pop()
      proof merging_is_sound(links, before, self, at)
    }

    :open(_) | :closed(_) => _ = @pending.pop()
  }
}

// Puts the next pending node on the path, as a stretch of its own.
fn Walk.enter_next(edit self, links: [List<Size>]) {
  claim has_entered(links, old self, self)

  node = @pending.remove(@pending.size - 1)
  @marks[node] = :open(@path.size)
  @stretches.push(Stretch { path_start: @path.size, pending_start: @pending.size })
  @path.push(node)
  @pending.extend(links[node])
}

// The last stretch has no links left to follow, and none of them led back, so it's a whole
// component.
fn Walk.close_stretch(edit self) {
  proved require @marks_match_path() and @stretches_are_in_order()
  claim has_closed(old self, self)

  stretch = @stretches.remove(@stretches.size - 1)
  for at in stretch.path_start..@path.size { @marks[@path[at]] = :closed(@closed_count) }

  @path.truncate(stretch.path_start)
  @closed_count += 1
}
