// Codes a palette index with a chance that's in proportion to how often it has been needed.
part specs/weights

import ./arithmetic { Coder, certain, code }
import ./counts { count_is_full }
import ./palette { max_labels }
import ./reader { Reader }

// A binary tree with its root at 1. Its second half has the weight of each index, and every other
// node has the sum of its two children. Ruling an index out leaves the tree alone, since a guess is
// usually right.
pub type Weights { pub readonly nodes: List<Int>, pub readonly count: ProofOnly<Int> }
  claim has_shape(@nodes, @count), is_summed(@nodes, lagging: 0)

// A weight times `certain` has to fit in an Int.
const max_weight = 1 << 46

pub fn Weights.new(palette_size: Size) -> Weights {
  require 0 < palette_size <= max_labels
  claim never panics
  claim result.count == palette_size

  first_leaf = 1 << (palette_size - 1).bit_width()
  var nodes = List.filled(2 * first_leaf, 0)
  nodes[first_leaf..first_leaf + palette_size].fill(1)
  prove every leaf in first_leaf..nodes.size { span(nodes.size, leaf) == 1 } by {
    spans_add_up(nodes.size, leaf)
  }

  for node in reverse 1..first_leaf {
    invariant nodes.size == 2 * first_leaf, nodes[0] == 0
    invariant every leaf in first_leaf..nodes.size {
      nodes[leaf] == Int(leaf - first_leaf < palette_size)
    }

    invariant every n in node..first_leaf { nodes[n] == nodes[2 * n] + nodes[2 * n + 1] }
    invariant every n in max(node, 1)..nodes.size { 0 <= nodes[n] <= span(nodes.size, n) }

    proof spans_add_up(nodes.size, node)
    nodes[node] = nodes[2 * node] + nodes[2 * node + 1]
  }

  prove every n in 1..nodes.size { nodes[n] <= nodes[1] } by { root_is_heaviest(nodes, n) }
  Weights { nodes, count: proof_only(palette_size) }
}

// Walks down the tree, and codes a bit wherever both sides have weight that isn't ruled out. It
// drops each index from `ruled_out` as the walk turns away from it.
pub inline fn Weights.code(
  edit self,
  edit coder: any Coder,
  edit ruled_out: List<Int>,
  index: Int,
) -> Int {
  spec tree = old @nodes
  spec out = old ruled_out
  proved require are_distinct(ruled_out), every other in ruled_out { 0 <= other < @count }
  proved require any other in 0..@count { not ruled_out.has(other) }
  claim never panics except [count_is_full]
  claim 0 <= result < @count, not out.has(result), @count == old @count
  claim if coder.is_writer() and 0 <= index < @count and not out.has(index) { result == index }
  claim @nodes == raised(tree, tree.size / 2 + result)
  claim every file: List<u8> {
    if coder.may_have(file) {
      (old coder).may_have(file)
        and descend(tree, out, 1, (old coder).reader(file)) == (result, coder.reader(file))
    }
  }

  edit weights = @nodes[..]
  if weights[1] >= max_weight { count_is_full() }

  first_leaf = weights.size / 2
  var node = 1, total = weights[1], bit = first_leaf / 2
  spec var height: Int = first_leaf.trailing_zeros()
  spec is_told = coder.is_writer() and 0 <= index < @count and not out.has(index)
  proof free_is_rest(tree, out, ruled_out, 1, height)
  prove every other in 0..@count {
    if not out.has(other) { free(tree, out, 1) > 0 }
  } by {
    free_has_leaf(tree, out, other, 1, height)
  }

  for done, other in ruled_out {
    invariant total == tree[1] - weight_of(tree, ruled_out[..done])

    total -= weights[first_leaf + other]
  }

  while bit > 0 and not ruled_out.is_empty() {
    invariant is_node(tree, node, height),
      bit == (1 << height) / 2,
      weights == raised(tree, node / 2)
    invariant is_rest(tree, out, ruled_out, node, height), total == free(tree, out, node), total > 0
    invariant if is_told { is_under(tree, index, node, height) }
    invariant every file: List<u8> {
      if coder.may_have(file) {
        (old coder).may_have(file)
          and descend(tree, out, 1, (old coder).reader(file))
            == descend(tree, out, node, coder.reader(file))
      }
    }

    proof step_down(tree, out, ruled_out, node, height, index)
    proof free_is_rest(tree, out, ruled_out, node, height)
    var right = weights[2 * node + 1]
    for done, other in ruled_out {
      invariant right == tree[2 * node + 1] - weight_of(tree, side_of(ruled_out[..done], bit, true))
      invariant -weight_of(tree, ruled_out[..done]) <= right <= max_weight

      prove weight_of(tree, ruled_out[..done + 1]) <= weight_of(tree, ruled_out) <= max_weight
      prove side_of(ruled_out[..done + 1], bit, true)
        == side_of(ruled_out[..done], bit, true) + if other & bit != 0 { [other] } else { [] }
      prove weights[first_leaf + other] == tree[first_leaf + other]
      prove weights[first_leaf + other] & -Int(other & bit != 0)
        == if other & bit != 0 { tree[first_leaf + other] } else { 0 }
      right -= weights[first_leaf + other] & -Int(other & bit != 0)
    }

    prove right == free(tree, out, 2 * node + 1)
    goes_right = code_side(edit coder, right, total, index & bit != 0)
    spec before = ruled_out
    ruled_out.retain(other => (other & bit != 0) == goes_right)
    prove ruled_out == side_of(before, bit, goes_right)
    weights[node] += 2
    total = if goes_right { right } else { total - right }
    (node, bit) = (2 * node + Int(goes_right), bit >> 1)
    spec height -= 1
  }

  while bit > 0 {
    invariant is_node(tree, node, height),
      bit == (1 << height) / 2,
      weights == raised(tree, node / 2)
    invariant height == 0 or is_rest(tree, out, [], node, height), free(tree, out, node) > 0
    invariant if is_told { is_under(tree, index, node, height) }
    invariant every file: List<u8> {
      if coder.may_have(file) {
        (old coder).may_have(file)
          and descend(tree, out, 1, (old coder).reader(file))
            == descend(tree, out, node, coder.reader(file))
      }
    }

    proof step_down(tree, out, [], node, height, index)
    goes_right = code_side(edit coder, weights[2 * node + 1], weights[node], index & bit != 0)
    weights[node] += 2
    (node, bit) = (2 * node + Int(goes_right), bit >> 1)
    spec height -= 1
  }

  weights[node] += 2
  proof raising_keeps_sums(tree, @count, node)
  node - first_leaf
}

inline fn code_side(edit coder: any Coder, right: Int, total: Int, goes_right: Bool) -> Bool {
  proved require 0 <= right <= total <= max_weight, total > 0
  claim if result { right > 0 } else { right < total }
  claim if coder.is_writer() and 0 < right < total { result == goes_right }
  claim every file: List<u8> {
    if coder.may_have(file) {
      (old coder).may_have(file)
        and side_at(right, total, (old coder).reader(file)) == (result, coder.reader(file))
    }
  }

  if 0 < right < total {
    code(edit coder, goes_right, max(right * certain / total, 1))
  } else {
    right > 0
  }
}
