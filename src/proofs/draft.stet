// Lemmas for the claims on a draft and its clause numbers.
part of draft

// A subclause is never chosen without its clause.
proof fn chosen_parent_is_numbered(
  above: [Block],
  depths: [Size],
  level: Int,
  conditions: [Condition],
  given: Answers,
) {
  decreases above.size
  require depths.size == above.size,
    every at, depth in depths { depth == chosen_depth(above[at], given) }
  require is_chosen(conditions, given)
  require template.open_heading(above, level) is some(parent)
    and parent.role is :clause(own)
    and own == level
    and parent.conditions.is_prefix_of(conditions)
  claim numbering.last_depth(depths) >= level

  last = above.size - 1
  if not (above[last].role is :clause(own) and own <= level) {
    chosen_parent_is_numbered(above[..last], depths[..last], level, conditions, given)
  }
}

proof fn paragraph_has_outline(
  paragraph: Paragraph,
  block: Block,
  numbers: [Number],
  outcomes: [Outcome],
  given: Answers,
) {
  require is_paragraph_for(paragraph, block, numbers, outcomes, given)
  claim is_outline_of(paragraph, block, given)
}
