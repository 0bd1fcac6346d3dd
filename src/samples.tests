// Small templates, and a short way to write answers to them.
import ./answers { Answers }
import ./grammar { Party }
import ./template { Template }

pub const text = """
  ? client parties Who is the client?
  ? secret yes/no Keep secrets?
  ? years number For how many years?
  ? fee dollars What is the fee?
  ? court yes/no Allow an injunction?

  = Agreement
  \{client} \{client: hires|hire} us, at the fee in clause \{#fee}.

  # Secrets \{#secrets} [if secret]
  We keep \{client their} secrets for \{years in words} \{years: year|years}.

  # Fee \{#fee}
  The fee is \{fee in words} [if secret: despite clause \{#secrets}].

  ## Injunction [if court]
  A court may enforce clause \{#secrets}.
  """

pub const price = """
  ? fee            dollars  Fee?
  ? takes_deposit  yes/no   Deposit?
  ? share          percent  What share?
  ? in_parts       yes/no   Installments?
  ? count          number   How many?
  ? first          date     First due?
  ? balance = fee [if takes_deposit: - deposit]
  ? deposit = share of fee

  # Price
  You owe \{balance in words}.

  # Deposit [if takes_deposit]
  You have paid \{share in words}, which is \{deposit}.

  # Installments [if in_parts]
  \{balance in count monthly payments from first}
  """

pub const hours = """
  ? paid pounds Paid?
  ? rate pounds Rate?
  ? hours number Hours?
  ? left = £25 - paid + hours x rate
  ? due = left + £1,000
  """

pub fn parsed(source: Str = text) -> Template {
  template.parse(source) catch e { panic("{e.message}") }
}

// Takes pairs such as "secret=yes fee=5". The clients have no pronouns.
pub fn answered(clients: [Str], pairs: Str) -> Answers {
  var given = Answers {}
  given.parties["client"] = clients.map(name => Party { name })
  for pair in pairs.words() { given.typed[pair.cut('=').0] = pair.cut('=').1 else "" }
  given
}
