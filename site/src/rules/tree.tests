import ./helpers { leaving_out, with_slips }
import ./stemma { stemma_of }
import ./testimony { Testimony }

fn tree_with(count: Int, slips: [Str]) -> Tree {
  tree_of(stemma_of(Testimony(with_slips(count, slips))), count)
}

fn line_to(tree: Tree, who: Who) -> (Spot, Spot) {
  line = tree.lines.first_where(line => line.child.who == who) else panic("no line leads there")
  (line.from, line.child.spot)
}

test "with no evidence, every copy hangs from the source" {
  tree = tree_with(3, ["B"])
  expect tree.order == [0, 1, 2] and tree.depth() == 1
  expect tree.lines.all(line => line.from == Spot { depth: 0, row: 1.0 })
}

test "a family's copies are drawn together, under its source" {
  tree = tree_with(5, ["AE", "ACE"])
  expect tree.order == [0, 4, 2, 1, 3] and tree.depth() == 3
  (inner, outer) = (Spot { depth: 2, row: 0.5 }, Spot { depth: 1, row: 1.25 })
  expect line_to(tree, :witness(4)) == (inner, Spot { depth: 3, row: 1.0 })
  expect line_to(tree, :family(0)) == (outer, inner)
  expect line_to(tree, :witness(2)) == (outer, Spot { depth: 2, row: 2.0 })
  expect line_to(tree, :family(1)) == (tree.root.spot, outer)
}

type Mask = Int where 1 <= it <= 62

test "every copy and every family is drawn once" (masks: List<Mask>) {
  slips = masks.first_items(8).map(mask => {
    Text.from_chars("ABCDEF".char_list().filter(c => (mask >> (Int(c) - 65)) & 1 == 1))
  })

  stemma = stemma_of(Testimony(with_slips(6, slips.map(slip => slip[..]))))
  tree = tree_of(stemma, 6)
  expect tree.order.sorted() == [0, 1, 2, 3, 4, 5]
  expect tree.lines.size == 6 + stemma.families.size
}

test "a copy that's left out isn't drawn, and one family may have all the others" {
  work = with_slips(4, ["BCD", "CD"])
  tree = tree_of(stemma_of(Testimony(leaving_out(work, "A"))), 4)
  expect tree.order == [1, 2, 3] and tree.depth() == 3
  expect line_to(tree, :family(0)).0 == tree.root.spot
  expect tree_of(stemma_of(Testimony(leaving_out(work, "A B C D"))), 4).lines.is_empty()
}
