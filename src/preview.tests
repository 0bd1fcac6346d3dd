import ./answers { Answers }
import ./grammar { Party }
import ./samples { answered }

// Writes what's underlined as <this>, and what's struck out as ~this~.
fn beside(given: Answers, position: Size, text: Str = samples.text) -> List<Text> {
  state = Interview(samples.parsed(text), given)
  field = state.fields[position]
  blocks_beside(state, field).map(at => {
    marked = runs(state, at, field).filter(run => run.text != "").map(run => {
      if run.style.strike {
        "~{run.text}~"
      } else if run.style.underline {
        "<{run.text}>"
      } else {
        run.text
      }
    })

    marked.join("").replace("><", "").replace("~~", "")
  })
}

test "the field's blanks are marked, under their clause's heading" {
  expect beside(answered([], ""), 0)
    == ["Agreement", "<[client]> <[hires/hire]> us, at the fee in clause 1."]
  expect beside(answered(["Ann", "Bo"], "secret=yes"), 1) == [
    "Agreement",
    "<Ann and Bo> <hire> us, at the fee in clause 2.",
    "1. Secrets",
    "We keep <their> secrets for [years] [year/years].",
  ]
}

test "what an answer drops is struck out beside it, and hidden elsewhere" {
  expect beside(answered(["Ann"], "secret=no fee=1"), 2) == [
    "~Secrets~ (left out)",
    "~We keep [their] secrets for [years] [year/years].~",
    "1. Fee",
    "The fee is one dollar ($1.00) «~despite clause [?]~».",
  ]
  expect beside(answered(["Ann"], "secret=no fee=1"), 3)
    == ["1. Fee", "The fee is <one dollar ($1.00)>."]
}

test "a broken reference is shown first" {
  expect beside(answered(["Ann"], "secret=no court=yes"), 2)[..3]
    == ["1.1 Injunction", "A court may enforce clause [?].", "~Secrets~ (left out)"]
}

test "a signature block has lines of its own on the screen too" {
  text = "? client parties Who?\n\nSigned: \{client signatures} in ink."
  expect beside(answered(["Ann"], ""), 0, text) == ["Signed:\n<{"_".repeat(30)}\nAnn>\nin ink."]
}

test "an amount is marked beside each field that it comes from" {
  expect beside(answered([], "takes_deposit=yes fee=8"), 2, samples.price) == [
    "1. Price",
    "You owe <[balance]>.",
    "2. Deposit",
    "You have paid <[share]>, which is <[deposit]>.",
  ]
  expect beside(answered([], "takes_deposit=yes fee=8 share=25"), 0, samples.price) == [
    "1. Price",
    "You owe <six dollars ($6.00)>.",
    "2. Deposit",
    "You have paid twenty-five percent (25%), which is <$2.00>.",
  ]
}

test "a name affects an amount that goes by the number of parties, but its pronoun doesn't" {
  text = """
    ? c parties Who?
    ? fee dollars Fee?
    ? due = fee [if c is several: + $5]

    # Parties
    \{c} for \{c themselves}.
    # Fee
    Pay \{due}.
    """
  var given = answered([], "fee=10")
  given.parties["c"] = [Party { name: "Ann", pronoun: :she }]
  expect beside(given, 0, text) == ["1. Parties", "<Ann> for <herself>.", "2. Fee", "Pay <$10.00>."]
  expect beside(given, 2, text) == ["1. Parties", "Ann for <herself>."]
}
