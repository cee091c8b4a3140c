// The tentative family tree. A group of copies is a family if more slips speak for it than for any
// group that contradicts it. So a tie settles nothing, and the order of the copies never matters.
import ./evidence { Group, is_borne_out, miss_no_clue, share_a_rejected_reading }
import ./testimony { Testimony }

pub data Kin { group: Group, slips: Int }

// `families` are drawn in the tree, and `doubts` are the groups that didn't get in. The groups that
// are listed `apart`, since a copy is lost there, have no bearing on either.
pub data Stemma { families: List<Kin>, doubts: List<Kin>, apart: List<Kin>, left_out: List<Int> }

// What the tree has to say about the copies that have one reading.
pub type Advice = alone | family(Int) | unrelated | crosses(Int)

// A tree of 26 copies has at most 24 families.
const greek_letters = "αβγδεζηθικλμνξοπρστυφχψω"

pub fn stemma_of(testimony: Testimony) -> Stemma {
  // Every family rests on rejected readings that all its members share.
  claim every family in result.families { is_borne_out(family.group, testimony) }

  // No other place adds to a family's weight.
  claim every family in result.families { 1 <= family.slips <= family.group.places.size }

  // The families make a tree.
  claim every a in result.families {
    every b in result.families { are_nested_or_disjoint(a.group.members, b.group.members) }
  }

  // A group is a family if it outweighs all that cut across it, and is otherwise in doubt.
  claim every family in result.families {
    outweighs_rivals(family, result.families + result.doubts)
  }

  claim every doubt in result.doubts {
    is_borne_out(doubt.group, testimony)
      and not outweighs_rivals(doubt, result.families + result.doubts)
  }

  // A loss is never evidence for a family or against one.
  claim every kin in result.families + result.doubts {
    every index in kin.group.places {
      every witness, reading in testimony.places[index].readings {
        reading is not none or testimony.left_out.has(witness)
      }
    }
  }

  claim every kin in result.apart {
    is_borne_out(kin.group, testimony)
      and kin.group.is_apart
      and 1 <= kin.slips <= kin.group.places.size
  }

  // No group has a copy that's left out, or one that's lost at any of its places.
  claim result.left_out == testimony.left_out
  claim every kin in result.families + result.doubts + result.apart {
    has_only_survivors(kin.group, testimony)
  }

  // No evidence is missing from all three.
  claim every index, place in testimony.places {
    every a in 0..place.readings.size {
      every b in 0..a {
        if share_a_rejected_reading(testimony, index, a, b) {
          any kin in result.families + result.doubts + result.apart {
            kin.group.members.has(a) and kin.group.members.has(b) and kin.group.places.has(index)
          }
        }
      }
    }
  }

  all = weighed_groups(testimony)
  stemma = sorted_out(all, testimony.left_out)
  prove every kin in all { has_only_survivors(kin.group, testimony) } by {
    members_survive(kin.group, testimony)
  }

  stemma
}

// Each group is a family, in doubt or apart.
fn sorted_out(all: [Kin], left_out: [Int]) -> Stemma {
  claim result.left_out == left_out
  claim every kin in result.families { all.has(kin) and not kin.group.is_apart }
  claim every kin in result.doubts { all.has(kin) and not kin.group.is_apart }
  claim every kin in result.apart { all.has(kin) and kin.group.is_apart }
  claim every kin in all { (result.families + result.doubts + result.apart).has(kin) }
  claim every a in result.families {
    every b in result.families { are_nested_or_disjoint(a.group.members, b.group.members) }
  }

  claim every kin in result.families { outweighs_rivals(kin, result.families + result.doubts) }
  claim every kin in result.doubts { not outweighs_rivals(kin, result.families + result.doubts) }

  weighed = all.filter(kin => not kin.group.is_apart)
  Stemma {
    families: prevailing(weighed),
    doubts: weighed.filter(kin => not prevails(kin, weighed)),
    apart: all.filter(kin => kin.group.is_apart),
    left_out: left_out.list(),
  }
}

spec fn has_only_survivors(group: Group, testimony: Testimony) -> Bool {
  every member in group.members {
    not testimony.left_out.has(member) and every index in group.places {
      testimony.places.get(index)?.readings.get(member) is some(some(_))
    }
  }
}

proof fn members_survive(group: Group, testimony: Testimony) {
  require is_borne_out(group, testimony)
  claim has_only_survivors(group, testimony)
}

spec fn outweighs_rivals(kin: Kin, all: [Kin]) -> Bool {
  every rival in all {
    kin.slips > rival.slips or are_nested_or_disjoint(kin.group.members, rival.group.members)
  }
}

fn weighed_groups(testimony: Testimony) -> List<Kin> {
  claim every kin in result { is_borne_out(kin.group, testimony) }
  claim every kin in result { 1 <= kin.slips <= kin.group.places.size }
  claim miss_no_clue(result.map(kin => kin.group), testimony)

  evidence.groups(testimony).map(group => Kin { group, slips: group.slip_count(testimony) })
}

pub spec fn are_nested_or_disjoint(a: [Int], b: [Int]) -> Bool {
  (every member in a { b.has(member) })
    or (every member in b { a.has(member) })
    or (every member in a { not b.has(member) })
}

fn prevailing(all: [Kin]) -> List<Kin> {
  claim every kin in result { all.has(kin) }
  claim every a in result {
    every b in result { not cross(a.group.members, b.group.members) }
  }

  all.filter(kin => prevails(kin, all))
}

fn prevails(kin: Kin, all: [Kin]) -> Bool {
  all.all(rival => kin.slips > rival.slips or not cross(kin.group.members, rival.group.members))
}

// Two groups can't be in one tree if they overlap and neither is inside the other.
pub fn cross(a: [Int], b: [Int]) -> Bool {
  claim result == not are_nested_or_disjoint(a, b)

  a.any(member => b.has(member)) and not is_within(a, b) and not is_within(b, a)
}

fn is_within(inner: [Int], outer: [Int]) -> Bool { inner.all(member => outer.has(member)) }

// Lost sources are given Greek letters.
pub fn family_name(family: Int) -> Text {
  if greek_letters.char_list().get(family) is some(letter) { "{letter}" } else { "{family + 1}" }
}

// It goes by how the holders are related, and never by how many there are. A family counts only its
// members that aren't lost, and of those that fit, the smallest is named.
pub fn Stemma.advice(self, holders: [Int], lost: [Int] = []) -> Advice {
  if holders.size == 1 { return :alone }
  surviving = @families.map(kin => kin.group.members.filter(member => not lost.has(member)))
  fitting = List.filled_by(surviving.size, family => family).filter(it => surviving[it] == holders)
  if fitting.min_by(it => @families[it].group.members.size) is some(family) {
    return :family(family)
  }

  if surviving.find_where(members => cross(members, holders)) is some(family) {
    return :crosses(family)
  }

  :unrelated
}

// Of the groups that contradict this one, the one with the most slips.
pub fn Stemma.strongest_rival(self, doubt: Kin) -> Kin? {
  rivals = (@families + @doubts).filter(kin => cross(kin.group.members, doubt.group.members))
  rivals.max_by(kin => kin.slips)
}
