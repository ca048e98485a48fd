// A tree through each connected part of a network.

import ./graphs { Graph }
import ./networks { Network }
import ./routes { joins }

part proofs/forests

// Where a node is in its tree. Ranks rise away from the root, whose `parent` is itself, and whose
// `via` means nothing.
pub data Place { root: Size, parent: Size, via: Size, rank: Size }

// Whether these are the places of all the nodes, in trees that no edge leaves.
pub spec fn is_forest(graph: Graph, edges: [Int], places: [Place]) -> Bool {
  places.size == graph.node_count
    and (every node in 0..places.size { is_placed(graph, edges, places, node) })
    and every index in edges {
      graph.edges.get(index) is some(edge) and places[edge.from].root == places[edge.to].root
    }
}

pub spec fn is_placed(graph: Graph, edges: [Int], places: [Place], node: Int) -> Bool {
  place = places.get(node) else return false
  parent = places.get(place.parent) else return false
  root = places.get(place.root) else return false
  if place.root == node { return place.parent == node }
  edges.has(place.via)
    and joins(graph, place.via, place.parent, node)
    and parent.root == place.root
    and root.rank <= parent.rank < place.rank
}

// Searches breadth first from each node that no earlier tree has reached.
pub fn places(network: Network) -> List<Place> {
  spec graph = network.graph

  claim is_forest(graph, network.edges, result)

  node_count = network.graph.node_count
  var found =
    List.filled_by(node_count, node => Place { root: node, parent: node, via: 0, rank: 0 })
  var is_seen = List.filled(node_count, false)
  for root in 0..node_count {
    invariant every node in 0..root { is_seen[node] }

    if not is_seen[root] { grow(network, root, edit found, edit is_seen) }
  }

  found
}

// Adds the tree of all the nodes that a new root is connected to.
fn grow(network: Network, root: Size, edit found: [Place], edit is_seen: [Bool]) {
  proved require is_growing(network, found, is_seen) and are_closed_but(network, found, is_seen, [])
  proved require root < found.size and not is_seen[root]
  claim is_growing(network, found, is_seen) and are_closed_but(network, found, is_seen, [])
  claim is_seen[root] and every node in 0..found.size {
    if (old is_seen)[node] { is_seen[node] }
  }

  var queue: List<Size> = [root], done = 0
  is_seen[root] = true
  while done < queue.size {
    invariant 0 <= done <= queue.size and is_growing(network, found, is_seen)
    invariant is_tree_so_far(found, is_seen, root, queue)
    decreases is_seen.count(seen => not seen) + queue.size - done

    parent = queue[done]
    spec left = is_seen.count(seen => not seen) + queue.size
    for followed, link in network.links[parent] {
      invariant done < queue.size and queue[done] == parent and is_growing(network, found, is_seen)
      invariant is_tree_so_far(found, is_seen, root, queue)
      invariant are_closed_but(network, found, is_seen, queue[done..])
      invariant is_seen.count(seen => not seen) + queue.size == left

      invariant every i in 0..followed {
        is_seen[network.links[parent][i].to] and found[network.links[parent][i].to].root == root
      }

      // The link leads back too, so it can't come from an earlier tree, which is closed.
      prove networks.has_link(network.links[link.to], link.edge)
      if is_seen[link.to] { continue }
      is_seen[link.to] = true
      found[link.to] = Place { root, parent, via: link.edge, rank: queue.size }
      queue.push(link.to)
    }

    done += 1
  }
}
