# Notes

## Open questions about the spec
- **What if a clause that's kept refers to one that's dropped?** The program won't guess at new wording. It marks the question that dropped the clause, and won't write the agreement until one of the two choices changes. A template avoids this by putting the reference in an optional phrase.
- **Is a signature line an unfilled blank?** It's taken not to be, since it's filled in with a pen.
- **Do the rules cover what's typed into an answer?** An answer is copied as it's typed, so "clause 4" or "ten dollars" inside one isn't checked.
- **What kind of file is the agreement?** Plain UTF-8 text in American English, with a line for each paragraph, so that it opens cleanly in a word processor.

## Rules that must always hold
1. No finished agreement has an unfilled blank or an undecided clause.
2. No finished agreement refers to a clause that was left out.
3. Clauses are numbered in order with no gaps, and every reference shows its target's final number.
4. An amount in words is the same amount as the figures beside it.
5. Lists, pronouns and verbs agree with the parties that I named.
6. I'm asked for everything that the chosen clauses need, and for nothing else.
7. My answers are there when I come back, even those for a clause that I dropped.
