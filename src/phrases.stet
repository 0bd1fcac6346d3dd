// Opens and closes the optional phrases, such as "[if rush: …]", in a paragraph or a sum.
import scan { Scanner }
import ./mistakes { Mistake }
import ./questions { Condition, Question }

// Where the phrases are, and so how a mistake in one is worded.
pub type Place = paragraph | sum

// The conditions of the phrases that are open at some point, the outermost first.
pub type Phrases { place: Place, pub readonly open: List<Condition> = [] }

const spaces = ascii_set(" \t\n")

pub spec fn Phrases.are_decidable(self, declared: Map<Text, Question>) -> Bool {
  every condition in @open { questions.is_decidable(condition, declared) }
}

pub fn Phrases.new(place: Place) -> Phrases { Phrases { place } }

// Reads the start or the end of a phrase. Returns false, and reads nothing, if neither comes next.
pub fn Phrases.eat_bracket(edit self, edit input: Scanner, declared: Map<Text, Question>) -> Bool {
  proved require questions.is_keyed_by_name(declared) and @are_decidable(declared)
  claim @are_decidable(declared)

  if input.eat("]") {
    _ = @open.pop() else fail Mistake { message: advice(@place, :stray_bracket) }
    return true
  }

  if not input.eat("[") { return false }
  if input.eat_until_one_of(spaces) != "if" { fail Mistake { message: advice(@place, :no_if) } }
  condition: Text = input.eat_until(':')
  if not input.eat(":") { fail Mistake { message: advice(@place, :no_colon) } }
  @open.push(questions.parse_condition(condition, declared))
  input.skip_while(spaces)
  true
}

pub fn Phrases.check_closed(self) {
  if not @open.is_empty() {
    fail Mistake { message: "an optional phrase has no closing ]" }
  }
}

type Slip = no_if | no_colon | stray_bracket

table advice(place: Place, slip: Slip) -> Str {
  :paragraph | :no_if              => `write an optional phrase as [if name: words], or \[ for the sign`
  :paragraph | :no_colon           => "a : is missing"
  :paragraph | :stray_bracket      => `this ] closes nothing (for the sign, write \])`
  :sum       | :no_if or :no_colon => "write an optional term as [if name: - amount]"
  :sum       | :stray_bracket      => "this ] closes nothing"
}
