// Styles the draft's paragraphs for the screen, marking what's missing and what a field changes.
import extra/tui { Run, Style }
import ./affected { Influence }
import ./agreement
import ./blanks { Blank }
import ./draft { Presence, Span }
import ./form { Field }
import ./interview { Interview }

// Returns the blocks to show beside a field, each under its heading. If the field's answer breaks a
// reference, that comes first.
pub fn blocks_beside(state: Interview, field: Field) -> List<Size> {
  var wanted = affected.blocks(field, state.source, state.given), shown = Set<Size>()
  if field.status is :conflict(conflict) { wanted.insert(0, conflict.referrer) }
  for at in wanted {
    if heading_of(state, at) is some(heading) { shown.add(heading) }
    shown.add(at)
  }

  shown.keys()
}

// Returns the blocks that are, or may yet be, in the agreement.
pub fn all_blocks(state: Interview) -> List<Size> {
  var shown = List<Size>()
  for at, paragraph in state.drafted.paragraphs {
    if paragraph.presence is not :dropped(_) { shown.push(at) }
  }

  shown
}

fn heading_of(state: Interview, at: Size) -> Size? {
  state.source.blocks[..at + 1].find_last_where(block => block.role is not :paragraph)
}

// Returns "Clause 3" for any block in that clause.
pub fn place_of(state: Interview, at: Size) -> Text {
  label = heading_of(state, at).map(heading => state.drafted.paragraphs[heading].label) else ""
  if label.is_empty() { "The text" } else { "Clause {label}" }
}

// A phrase that's dropped is only shown, struck out, beside the field that dropped it.
pub fn runs(state: Interview, at: Size, field: Field?) -> List<Run> {
  paragraph = state.drafted.paragraphs[at]
  is_heading = state.source.blocks[at].role is not :paragraph
  base = faded(Style { bold: is_heading }, paragraph.presence)
  shown = paragraph.spans.filter(span => {
    span.presence is not :dropped(question) or field?.question.name == question
  })

  var styled: List<Run> = [Run { text: agreement.number_prefix(paragraph), style: base }]
  influence = field.map(current => Influence(current, state.source, state.given))
  tidied = agreement.tidy(shown)
  for phrase in tidied.chunks_by(span => span.piece.conditions) {
    // Without these, the alternatives in an either-or would read as one sentence.
    is_set_apart = phrase[0].presence is not :kept
    if is_set_apart { styled.push(Run { text: "«", style: Style { dim: true } }) }
    for span in phrase {
      is_changed = influence?.changes(span.piece, state.given) else false
      styled.push(span_run(span, base, is_changed, state))
    }

    if is_set_apart { styled.push(Run { text: "»", style: Style { dim: true } }) }
  }

  if is_heading and paragraph.presence is not :kept {
    note = if paragraph.presence is :dropped(_) { " (left out)" } else { " (undecided)" }
    styled.push(Run { text: note, style: Style { italic: true } })
  }

  styled
}

fn span_run(span: Span, base: Style, is_changed: Bool, state: Interview) -> Run {
  var style = faded(base, span.presence)
  if is_changed {
    style = Style { ..style, color: :cyan, underline: not style.strike }
  }

  if span.text is none {
    style.color = if span.piece.content is :reference(_) { :red } else { :yellow }
  }

  Run { text: span.text else placeholder(span, state), style }
}

fn faded(style: Style, presence: Presence) -> Style {
  match presence {
    :kept => style
    :undecided(_) => Style { ..style, dim: true }
    :dropped(_) => Style { ..style, dim: true, strike: true }
  }
}

fn placeholder(span: Span, state: Interview) -> Text {
  match span.piece.content {
    :blank(blank) => "[{blank_name(blank)}]"
    :calculation(:amount(formula, _)) => "[{state.source.formulas[formula.at].name}]"
    :calculation(:schedule(schedule)) => "[{schedule.interval.name} payments]"
    else => "[?]"
  }
}

fn blank_name(blank: Blank) -> Text {
  match blank.form {
    :pronoun(case, _) => case.name
    :agrees_with_number(words) | :agrees_with_names(words) | :agrees_with_pronoun(words) => {
      if words.singular.is_empty() { words.plural } else { "{words.singular}/{words.plural}" }
    }
    else => blank.question
  }
}
