// What holds while a forest grows.

part of forests

// Each node that has been seen hangs from others that have, and the rest are still alone.
spec fn is_growing(network: Network, found: [Place], is_seen: [Bool]) -> Bool {
  found.size == network.graph.node_count
    and is_seen.size == found.size
    and every node, place in found {
      is_placed(network.graph, network.edges, found, node)
        and if is_seen[node] {
          is_seen[place.parent] and is_seen[place.root]
        } else {
          place.root == node and place.rank == 0
        }
    }
}

// Each node that has been seen has all of its neighbors in its tree, unless it's still waiting.
spec fn are_closed_but(network: Network, found: [Place], is_seen: [Bool], waiting: [Size]) -> Bool {
  require is_growing(network, found, is_seen)

  every node in 0..found.size {
    not is_seen[node] or waiting.has(node) or every link in network.links[node] {
      is_seen[link.to] and found[link.to].root == found[node].root
    }
  }
}

// The queue has nodes of the root's tree, by rank, starting with the root.
spec fn is_tree_so_far(found: [Place], is_seen: [Bool], root: Size, queue: [Size]) -> Bool {
  require is_seen.size == found.size

  queue.first() == root and every rank, node in queue {
    node < found.size and is_seen[node] and found[node].root == root and found[node].rank == rank
  }
}
