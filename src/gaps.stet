// Works on the steps between an upload's anchors. A step's anchor is the index of a slot that
// stands for it, and the anchors are in the order of their slots.
import ./pairing

// A run of additions and moves, and the slots between the anchors on either side of it.
data Gap { first_step: Size, end_step: Size, first_slot: Size, end_slot: Size }

// There's none between two anchors whose steps are side by side.
fn between(anchors: [Size?], slot_count: Size) -> List<Gap> {
  var gaps = List<Gap>(), first_step = 0, first_slot = 0
  for end_step in 0..=anchors.size {
    end_slot = if end_step == anchors.size { slot_count } else { anchors[end_step] else continue }
    if first_step < end_step {
      gaps.push(Gap { first_step, end_step, first_slot, end_slot })
    }

    (first_step, first_slot) = (end_step + 1, end_slot + 1)
  }

  gaps
}

// Pairs as many slots with equal steps as can be in order, between each two anchors. A gap's
// last pair comes first, and so wins where a caller can use only one of two.
pub fn pair_up<T: Key + Copy>(anchors: [Size?], slots: [T?], steps: [T]) -> List<(Size, Size)> {
  var pairs = List<(Size, Size)>()
  for gap in between(anchors, slots.size) {
    var items = List<T>(), indexes = List<Size>()
    for at in gap.first_slot..gap.end_slot {
      items.push(slots[at] else continue)
      indexes.push(at)
    }

    for (item, step) in reverse pairing.longest(items, steps[gap.first_step..gap.end_step]) {
      pairs.push((indexes[item], gap.first_step + step))
    }
  }

  pairs
}

// Adds those of the `others` that are in order with the anchors.
pub fn filled_in(take anchors: List<Size?>, others: [Size?], slot_count: Size) -> List<Size?> {
  for gap in between(anchors, slot_count) {
    for position in gap.first_step..gap.end_step {
      if others[position] is some(at) and gap.first_slot <= at < gap.end_slot {
        anchors[position] = at
      }
    }
  }

  anchors
}
