// Draws the family tree on its side, with each copy's row at the end of its line.
import ../rules/stemma { Stemma, family_name }
import ../rules/tree { Line, Node, Spot, Tree, tree_of }
import ../rules/work { Witness, sigla }
import ./advice { who_is_left_out }

// These are in the drawing's own units. The style sheet makes the list's rows match them.
const row_height = 40.0
const width = 240.0
const left_margin = 16.0

// `hues` has the color of each copy's reading, or is empty. `label` draws the rest of a copy's row.
pub view FamilyTree(stemma: Stemma, witnesses: [Witness], hues: [Int?], label: view(Int), ...div) {
  live tree = tree_of(stemma, witnesses.size)

  <div class="family-tree" ...>
    <svg
      viewBox="0 0 {width} {F64(@tree.order.size) * row_height}"
      role="img"
      aria-label={description(stemma, witnesses)}
    >
      for line in @tree.lines key line.child.members {
        <path
          class="descent"
          class.slender={rests_on_one_slip(stemma, line.child)}
          d={path(@tree, line)}
          data-hue={shared_hue(line.child, hues)}
        />
      }
      <circle class="source" cx={left_margin} cy={y_of(@tree.root.spot)} r="6">
        <title>"The lost source of all the copies"</title>
      </circle>
      for line in @tree.lines key line.child.members {
        :family(family) = line.child.who else continue
        (x, y) = (x_of(@tree, line.child), y_of(line.child.spot))
        <g class="family" data-hue={shared_hue(line.child, hues)}>
          <circle cx={x} cy={y} r="12"/>
          <text x={x} y={y}>{family_name(family)}</text>
        </g>
      }
    </svg>
    <ol>
      for witness in @tree.order {
        <li data-hue={hues.get(witness) else none}>
          <b title={witnesses[witness].name}>{witnesses[witness].siglum}</b>
          <div>label(witness)</div>
        </li>
      }
    </ol>
  </div>
  if not stemma.left_out.is_empty() {
    <p class="muted left-out">{who_is_left_out(stemma, witnesses)}</p>
  }
}

// Two scribes can make one slip by chance, so such a family shouldn't look as sure as the others.
fn rests_on_one_slip(stemma: Stemma, node: Node) -> Bool {
  node.who is :family(family) and stemma.families.get(family)?.slips == 1
}

// A branch is colored if all the copies on it that survive read alike.
fn shared_hue(node: Node, hues: [Int?]) -> Int? {
  surviving = node.members.filter_map(member => hues.get(member) else none)
  first = try surviving.first()
  if surviving.all(hue => hue == first) { first } else { none }
}

fn x_at(tree: Tree, depth: Int) -> F64 {
  left_margin + (width - left_margin) * F64(depth) / F64(tree.depth())
}

// Every copy is at the right edge, however few generations lead to it.
fn x_of(tree: Tree, node: Node) -> F64 {
  if node.who is :witness(_) { width } else { x_at(tree, node.spot.depth) }
}

fn y_of(spot: Spot) -> F64 { (spot.row + 0.5) * row_height }

// A line curves to its child's row within one generation, and then runs straight.
fn path(tree: Tree, line: Line) -> Text {
  (start, level) = (x_at(tree, line.from.depth), x_at(tree, line.child.spot.depth))
  (from, to) = (y_of(line.from), y_of(line.child.spot))
  bend = (start + level) / 2.0
  "M {start} {from} C {bend} {from} {bend} {to} {level} {to} L {x_of(tree, line.child)} {to}"
}

fn description(stemma: Stemma, witnesses: [Witness]) -> Text {
  if stemma.families.is_empty() { return "A tree with no families yet" }
  var parts = List<Text>()
  for family, kin in stemma.families {
    parts.push("{family_name(family)} has {sigla(witnesses, kin.group.members)}")
  }

  "A tree in which {parts.join(", ")}"
}
