// Lays the family tree out on its side, with a row for each copy and a step for each generation.
import ./stemma { Stemma }

pub type Who = source | family(Int) | witness(Int)

// A lost source sits halfway between its first and last child, so `row` may have a fraction.
pub data Spot { depth: Int, row: F64 }

pub data Node { who: Who, members: List<Int>, spot: Spot }

// A line runs down to `child` from where its parent is.
pub data Line { from: Spot, child: Node }

// `order` has the copies from the top row to the bottom one.
pub data Tree { root: Node, lines: List<Line>, order: List<Int> }

pub fn tree_of(stemma: Stemma, witness_count: Int) -> Tree {
  var lines = List<Line>(), order = List<Int>()
  everyone =
    List.filled_by(witness_count, witness => witness).filter(it => not stemma.left_out.has(it))
  root = lay_out(stemma, :source, everyone, 0, edit lines, edit order)
  Tree { root, lines, order }
}

pub fn Tree.depth(self) -> Int { @lines.map(line => line.child.spot.depth).max() else 1 }

fn lay_out(
  stemma: Stemma,
  who: Who,
  members: [Int],
  depth: Int,
  edit lines: List<Line>,
  edit order: List<Int>,
) -> Node {
  if who is :witness(witness) {
    order.push(witness)
    return Node { who, members: members.list(), spot: Spot { depth, row: F64(order.size - 1) } }
  }

  // If the copies with the right reading are left out, one family may have all the others.
  var children = List<Node>()
  limit = if who == :source { members.size + 1 } else { members.size }
  for member in members {
    if order.has(member) { continue }
    (child, its_members) = branch_to(stemma, member, limit)
    children.push(lay_out(stemma, child, its_members, depth + 1, edit lines, edit order))
  }

  row = ((children.first()?.spot.row else 0.0) + (children.last()?.spot.row else 0.0)) / 2.0
  spot = Spot { depth, row }
  for child in children { lines.push(Line { from: spot, child }) }

  Node { who, members: members.list(), spot }
}

// The largest family with this member that's smaller than the limit, or else the copy by itself.
fn branch_to(stemma: Stemma, member: Int, limit: Int) -> (Who, List<Int>) {
  var who = Who.witness(member), members: List<Int> = [member]
  for family, kin in stemma.families {
    if members.size < kin.group.members.size < limit and kin.group.members.has(member) {
      (who, members) = (:family(family), kin.group.members)
    }
  }

  (who, members)
}
