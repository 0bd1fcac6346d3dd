import ./samples

fn draft_for(pairs: Str) -> Draft { Draft(samples.parsed(), samples.answered(["Ann"], pairs)) }

fn labels(pairs: Str) -> List<Text> {
  draft_for(pairs).paragraphs.map(paragraph => paragraph.label).filter(label => label != "")
}

fn references(pairs: Str, at: Size) -> List<Text?> {
  draft_for(pairs).paragraphs[at].spans
    .filter(span => span.piece.content is :reference(_))
    .map(span => span.text)
}

test "dropping a clause renumbers the rest, and the references to them" {
  expect labels("secret=yes court=yes") == ["1", "2", "2.1"]
  expect references("secret=yes", 1) == ["2"]
  expect labels("secret=no court=yes") == ["1", "1.1"]
  expect references("secret=no", 1) == ["1"]
}

test "a reference to a dropped clause has no text" {
  expect references("secret=no court=yes", 7) == [none]
}

test "a clause is undecided until its question has a valid answer" {
  expect draft_for(each("", "secret=maybe")).paragraphs[3].presence == :undecided("secret")
  expect draft_for("secret=no").paragraphs[3].presence == :dropped("secret")
}
