// Small templates, and the helpers that read, answer and finish a template in any test.
import ./agreement
import ./answers { Answers }
import ./grammar { Party }
import ./mistakes { Error }
import ./template { Template }

pub const text = """
  ? client parties Who is the client?
  ? secret yes/no Keep secrets?
  ? years number For how many years?
  ? fee dollars What is the fee?
  ? court yes/no Allow an injunction?

  = Agreement
  \{client} \{client: hires|hire} us, at the fee in clause \{#fee}.

  # Secrets \{#secrets} [if secret]
  We keep \{client their} secrets for \{years in words} \{years: year|years}.

  # Fee \{#fee}
  The fee is \{fee in words} [if secret: despite clause \{#secrets}].

  ## Injunction [if court]
  A court may enforce clause \{#secrets}.
  """

pub const price = """
  ? fee            dollars  Fee?
  ? takes_deposit  yes/no   Deposit?
  ? share          percent  What share?
  ? in_parts       yes/no   Installments?
  ? count          number   How many?
  ? first          date     First due?
  ? balance = fee [if takes_deposit: - deposit]
  ? deposit = share of fee

  # Price
  You owe \{balance in words}.

  # Deposit [if takes_deposit]
  You have paid \{share in words}, which is \{deposit}.

  # Installments [if in_parts]
  \{balance in count monthly payments from first}
  """

pub const hours = """
  ? paid pounds Paid?
  ? rate pounds Rate?
  ? hours number Hours?
  ? left = £25 - paid + hours x rate
  ? due = left + £1,000
  """

pub const sums = """
  ? a dollars A?
  ? b dollars B?
  ? c dollars C?
  ? n number N?
  ? p percent P?
  ? on yes/no On?
  ? client parties Who?
  ? outer = n x inner [if on: + p of c [if client is several: - b]] + a
  ? inner = b - $1
  ? unused = c


  """

// Every space in Unicode that stays on its line, including those with no width.
pub const every_space = " \t\u{a0}\u{1680}\u{180e}\u{2000}\u{2001}\u{2002}\u{2003}\u{2004}\u{2005}\u{2006}\u{2007}\u{2008}\u{2009}\u{200a}\u{200b}\u{202f}\u{205f}\u{2060}\u{3000}\u{feff}"

// The template has to be accepted.
pub fn parsed(template_text: Str = text) -> Template {
  template.parse(template_text) catch e { panic("line {e.line}: {e.message}") }
}

// Returns none if the template is refused.
pub fn accepted(template_text: Str) -> Template? {
  some(template.parse(template_text)) catch _ { none }
}

// Returns none if the template is accepted.
pub fn refusal(template_text: Str) -> Error? {
  _ = template.parse(template_text) catch e { return e }
  none
}

pub fn refused_at(template_text: Str) -> Int? { refusal(template_text)?.line }

// Takes pairs such as "secret=yes fee=5". The clients have no pronouns.
pub fn answered(clients: [Str], pairs: Str) -> Answers {
  var given = Answers {}
  given.parties["client"] = clients.map(name => Party { name })
  for pair in pairs.words() { given.typed[pair.cut('=').0] = pair.cut('=').1 else "" }
  given
}

// Returns the whole agreement, or none if it isn't ready. The template has to be accepted.
pub fn finished(template_text: Str, pairs: Str = "", clients: [Party] = []) -> Text? {
  var given = answered([], pairs)
  given.parties["client"] = clients
  agreement.finish(parsed(template_text), given)
}
