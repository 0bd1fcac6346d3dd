const nested = """
  = Terms
  See \{#b}.
  # A [if a]
  ## B \{#b} [if b]
  One
  // This doesn't end the paragraph.
  paragraph.

  Another.
  ## C[if b: , too]
  = End [if b]
  Signed.
  # D
  ? a yes/no A?
  ? b yes/no B?
  """

test "a block has the conditions of the headings that it's under" {
  outline = parse(nested).blocks.map(block => {
    (block.role, block.conditions.map(condition => condition.subject.question).join(""))
  })

  expect outline == [
    (:title, ""),
    (:paragraph, ""),
    (:clause(1), "a"),
    (:clause(2), "ab"),
    (:paragraph, "ab"),
    (:paragraph, "ab"),
    (:clause(2), "a"),
    (:title, "b"),
    (:paragraph, "b"),
    (:clause(1), ""),
  ]
}

test "a reference may come before its target, and a paragraph may have several lines" {
  blocks = parse(nested).blocks
  expect blocks[1].pieces[2].content == :reference(3)
  expect blocks[4].pieces == [Piece { content: :words("One paragraph.") }]
}

test "a mistake is reported with its line" {
  (text, line, words) = each(
    ("// Nothing", 1, "no text"),
    ("? a text A?\n? a text B?\nx", 2, "asked twice"),
    ("x\n? a", 2, "write a question"),
    ("# A\n### B", 2, "subclause"),
    ("# A\n= End\n## B", 3, "subclause"),
    ("#1 fan", 1, "put a space"),
    ("# A \{#a}\n# B \{#a}", 2, "two clauses"),
    ("# A \{#a b}", 1, "a label"),
    ("= A \{#a}", 1, "no number"),
    ("\n# A [if gone]", 2, "no question"),
    ("# A\none\n// two\n\{gone}", 4, "no question"),
  )
  _ = parse(text) catch e {
    expect e.line == line and e.message.contains(words)
    return
  }

  expect false
}

test "a damaged template is read or refused, and never crashes" (
  position: u16,
  put: Text,
  cut: u8,
) {
  at = Int(position) % nested.size
  _ = parse(nested[..at] + put + nested[min(at + Int(cut) % 8, nested.size)..]) catch _ {}
}
