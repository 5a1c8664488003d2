// The index that a file says next, and why the walk down the tree finds it.
part of weights

// Returns the index, and the reader that comes after it.
pub spec fn descend(tree: [Int], out: [Int], node: Int, reader: Reader) -> (Int, Reader) {
  require node >= 1
  decreases max(tree.size - node, 0)
  claim result.1.file == reader.file, result.1.at >= reader.at

  if node >= tree.size / 2 { return (node - tree.size / 2, reader) }
  (goes_right, next) = side_at(free(tree, out, 2 * node + 1), free(tree, out, node), reader)
  descend(tree, out, 2 * node + Int(goes_right), next)
}

spec fn side_at(right: Int, total: Int, reader: Reader) -> (Bool, Reader) {
  if not 0 < right < total { return (right > 0, reader) }
  chance = max(right * certain / total, 1)
  (reader.bit(chance), reader.after(chance))
}

// The weight of the indexes under the node that aren't ruled out.
spec fn free(tree: [Int], out: [Int], node: Int) -> Int {
  require node >= 1
  decreases max(tree.size - node, 0)
  claim result >= 0

  if node < tree.size / 2 {
    return free(tree, out, 2 * node) + free(tree, out, 2 * node + 1)
  }

  if out.has(node - tree.size / 2) { 0 } else { max(tree.get(node) else 0, 0) }
}

// The tree with more weight on the node and all that are above it.
pub spec fn raised(tree: [Int], node: Int) -> [Int] {
  decreases max(node, 0)
  claim result.size == tree.size
  claim every n in 0..tree.size {
    result[n] == tree[n] or (1 <= n <= node and result[n] == tree[n] + 2)
  }

  if not 1 <= node < tree.size { return tree }
  raised(tree, node / 2).with_item_at(node, tree[node] + 2)
}

spec fn has_shape(tree: [Int], count: Int) -> Bool {
  2 <= tree.size <= 1 << 33
    and tree.size.is_power_of_two()
    and 0 < count <= tree.size / 2
    and (every n in 1..tree.size { 0 <= tree[n] <= tree[1] })
    and every leaf in tree.size / 2..tree.size {
      (tree[leaf] > 0) == (leaf - tree.size / 2 < count)
    }
}

// Whether each node has the sum of its children. The lagging one has been raised before its child.
spec fn is_summed(tree: [Int], lagging: Int) -> Bool {
  every n in 1..tree.size / 2 {
    tree[n] == tree[2 * n] + tree[2 * n + 1] + 2 * Int(n == lagging)
  }
}

spec fn is_tree(tree: [Int]) -> Bool {
  2 <= tree.size <= 1 << 33
    and tree.size.is_power_of_two()
    and is_summed(tree, 0)
    and every n in 1..tree.size { tree[n] >= 0 }
}

pub spec fn are_distinct(indexes: [Int]) -> Bool {
  every j in 0..indexes.size {
    every i in 0..j { indexes[i] != indexes[j] }
  }
}

// Whether the node is this far above the leaves.
spec fn is_node(tree: [Int], node: Int, height: Int) -> Bool {
  0 <= height <= 32 and 1 <= node < tree.size and tree.size / 2 <= node << height < tree.size
}

spec fn is_under(tree: [Int], index: Int, node: Int, height: Int) -> Bool {
  0 <= height <= 32 and 0 <= index < tree.size / 2 and (tree.size / 2 + index) >> height == node
}

// Whether `rest` has just the ruled out indexes that are under the node.
spec fn is_rest(tree: [Int], out: [Int], rest: [Int], node: Int, height: Int) -> Bool {
  are_distinct(rest)
    and (every other in rest { out.has(other) and is_under(tree, other, node, height) })
    and every other in out {
      if is_under(tree, other, node, height) { rest.has(other) }
    }
}

spec fn side_of(indexes: [Int], bit: Int, is_right: Bool) -> [Int] {
  indexes.filter(other => (other & bit != 0) == is_right)
}

spec fn weight_of(tree: [Int], indexes: [Int]) -> Int {
  indexes.sum(index => tree.get(tree.size / 2 + index) else 0)
}

proof fn children_are_nodes(tree: [Int], node: Int, height: Int) {
  require 2 <= tree.size <= 1 << 33, tree.size.is_power_of_two(), is_node(tree, node, height)
  claim (height > 0) == (node < tree.size / 2)
  claim if height > 0 {
    is_node(tree, 2 * node, height - 1) and is_node(tree, 2 * node + 1, height - 1)
  }
}

proof fn halves(first_leaf: Int, index: Int, height: Int) {
  require 0 < height <= 32,
    1 << height <= first_leaf <= 1 << 32,
    first_leaf.is_power_of_two(),
    0 <= index < first_leaf
  claim (first_leaf + index) >> (height - 1)
    == 2 * ((first_leaf + index) >> height) + Int(index & ((1 << height) / 2) != 0) by bits
}

proof fn bit_picks_child(tree: [Int], index: Int, node: Int, height: Int) {
  require 2 <= tree.size <= 1 << 33,
    tree.size.is_power_of_two(),
    is_node(tree, node, height),
    height > 0

  spec is_right = index & ((1 << height) / 2) != 0
  claim is_under(tree, index, 2 * node, height - 1)
    == (is_under(tree, index, node, height) and not is_right)
  claim is_under(tree, index, 2 * node + 1, height - 1)
    == (is_under(tree, index, node, height) and is_right)

  if 0 <= index < tree.size / 2 { halves(tree.size / 2, index, height) }
}

proof fn side_is_rest(
  tree: [Int],
  out: [Int],
  rest: [Int],
  node: Int,
  height: Int,
  is_right: Bool,
) {
  require is_tree(tree),
    is_node(tree, node, height),
    height > 0,
    is_rest(tree, out, rest, node, height)
  claim is_rest(
    tree,
    out,
    side_of(rest, (1 << height) / 2, is_right),
    2 * node + Int(is_right),
    height - 1,
  )

  prove every other in out {
    is_under(tree, other, 2 * node + Int(is_right), height - 1)
      == (is_under(tree, other, node, height) and (other & ((1 << height) / 2) != 0) == is_right)
  } by {
    bit_picks_child(tree, other, node, height)
  }
}

proof fn free_is_rest(tree: [Int], out: [Int], rest: [Int], node: Int, height: Int) {
  require is_tree(tree), is_node(tree, node, height), is_rest(tree, out, rest, node, height)
  decreases height
  claim free(tree, out, node) == tree[node] - weight_of(tree, rest)

  children_are_nodes(tree, node, height)
  if height > 0 {
    bit = (1 << height) / 2
    side_is_rest(tree, out, rest, node, height, false)
    side_is_rest(tree, out, rest, node, height, true)
    free_is_rest(tree, out, side_of(rest, bit, false), 2 * node, height - 1)
    free_is_rest(tree, out, side_of(rest, bit, true), 2 * node + 1, height - 1)
    prove weight_of(tree, rest)
      == weight_of(tree, side_of(rest, bit, false)) + weight_of(tree, side_of(rest, bit, true))
  } else {
    prove rest.size <= 1 by {
      if rest.size > 1 { prove rest[0] == rest[1] }
    }
  }
}

proof fn free_has_leaf(tree: [Int], out: [Int], index: Int, node: Int, height: Int) {
  require is_tree(tree), is_node(tree, node, height)
  decreases height
  claim if is_under(tree, index, node, height) and not out.has(index) {
    free(tree, out, node) >= tree[tree.size / 2 + index]
  }

  children_are_nodes(tree, node, height)
  if height > 0 {
    free_has_leaf(tree, out, index, 2 * node, height - 1)
    free_has_leaf(tree, out, index, 2 * node + 1, height - 1)
  }
}

// All that a step of the walk needs to know of the child that it goes to.
spec fn is_child(
  tree: [Int],
  out: [Int],
  rest: [Int],
  node: Int,
  height: Int,
  index: Int,
  is_right: Bool,
) -> Bool {
  require 0 < height <= 32, node >= 1

  (child, bit) = (2 * node + Int(is_right), (1 << height) / 2)
  is_node(tree, child, height - 1)
    and is_rest(tree, out, side_of(rest, bit, is_right), child, height - 1)
    and free(tree, out, child) == tree[child] - weight_of(tree, side_of(rest, bit, is_right))
    and free(tree, out, child) <= tree[child]
    and if is_under(tree, index, node, height) and (index & bit != 0) == is_right {
      is_under(tree, index, child, height - 1)
        and (out.has(index) or free(tree, out, child) >= tree[tree.size / 2 + index])
    }
}

proof fn step_down(tree: [Int], out: [Int], rest: [Int], node: Int, height: Int, index: Int) {
  require is_tree(tree),
    is_node(tree, node, height),
    height > 0,
    is_rest(tree, out, rest, node, height)
  claim node < tree.size / 2
  claim is_child(tree, out, rest, node, height, index, false),
    is_child(tree, out, rest, node, height, index, true)

  bit = (1 << height) / 2
  bit_picks_child(tree, index, node, height)

  // Each fact is needed of the left child and of the right one.
  side_is_rest(tree, out, rest, node, height, false)
  side_is_rest(tree, out, rest, node, height, true)
  free_is_rest(tree, out, side_of(rest, bit, false), 2 * node, height - 1)
  free_is_rest(tree, out, side_of(rest, bit, true), 2 * node + 1, height - 1)
  free_has_leaf(tree, out, index, 2 * node, height - 1)
  free_has_leaf(tree, out, index, 2 * node + 1, height - 1)
}

// How many leaves are under the node.
spec fn span(size: Int, node: Int) -> Int {
  opaque

  claim 0 <= result <= 1 << 33

  if 1 <= node < size <= 1 << 33 { size >> node.bit_width() } else { 0 }
}

proof fn spans_add_up(size: Int, node: Int) {
  require 1 <= node < size <= 1 << 33, size.is_power_of_two()
  claim span(size, node)
    == if node < size / 2 { span(size, 2 * node) + span(size, 2 * node + 1) } else { 1 }

  prove if node >= size / 2 { size >> node.bit_width() == 1 } by bits
  prove if node < size / 2 {
    size >> node.bit_width()
      == (size >> (2 * node).bit_width()) + (size >> (2 * node + 1).bit_width())
  } by bits
}

proof fn root_is_heaviest(tree: [Int], node: Int) {
  require is_tree(tree), 1 <= node < tree.size
  decreases node
  claim tree[node] <= tree[1]

  if node > 1 { root_is_heaviest(tree, node / 2) }
}

proof fn raising_keeps_sums(tree: [Int], count: Int, node: Int) {
  require has_shape(tree, count), is_summed(tree, 0), 1 <= node < tree.size
  decreases node
  claim is_summed(raised(tree, node), lagging: node), raised(tree, node)[1] == tree[1] + 2

  if node > 1 { raising_keeps_sums(tree, count, node / 2) }
}
