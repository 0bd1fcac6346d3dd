# Reviews

## 2027-01-07, of 39f777b
I ran the built program on a terminal, and found two small bugs. Neither gave a wrong sum, number or reference.

What I tried:
- 250 generated templates with worked-out amounts and schedules, most of them round, against a model of my own. They had every currency and interval, counts from 0 to 361, amounts up to the limit and past it, and years from 1000 to 9999. None differed.
- About 70 odd templates, dates and names: wrapped marks, unusual spaces, nested terms, cycles, and numbers typed by hand.
- Bursts of keys, pastes, undo, the mouse, screens down to 1 by 1, and 23,000 random keys with resizing. Nothing panicked.
- Answers files that were cut short or foreign, links, one file given twice, two people at once, files replaced while in use, signals, and closing the terminal.
- 10,000 paragraphs, 2,000 round schedules of 360 payments, 2,000 parties, and 500 optional phrases in a paragraph. The slowest opened in 3 s, and a key took about 0.1 s at most.

### Bugs
**1. A template is refused if a line ends inside `{30 in words}`, `{$25 in words}` or `{10% in words}`.**

    A late charge of {$25 in
    words} applies.

- Right answer: "A late charge of twenty-five dollars ($25.00) applies." A paragraph may be wrapped, and `{fee in words}` and schedules can be split in just this way.
- What it did: exit code 1, with "line 1 of the template: no question is named '$25'", which doesn't point to the line break. A break before `in`, or two spaces there, does the same. examples/payments.txt is refused once its paragraphs are rewrapped to 60, 65, 70 or 72 columns.
- With `? 1 dollars Fee?` and an answer of 500, `{1 in words}` split in that way is accepted, and gives "five hundred dollars ($500.00)". NOTES.md says that it's refused, as it is on one line.

**2. The last keys before Ctrl-Z aren't saved while the program is suspended.**
- Input: in a text field, type "abc", wait a second, type "def", and press Ctrl-Z at once.
- Right answer: the answers file has "abcdef", since NOTES.md says that answers are saved within a second.
- What it did: two seconds later, back at the shell, the file still had "abc", and nothing had said so. A copy of it, or a second run, would start from the shortened answer. Closing the terminal did save the rest.

### For the owner to decide
These may be deliberate, but each can put something into an agreement that you didn't mean.

1. **Should "her" or "she/her" pick he?** At a pronoun, "her" and "she/her" both pick he, and "him" and "he/him" both pick it. The field is ticked, and I got "Ann signs for himself." This follows your rule that a character which doesn't continue a spelling starts afresh.
2. **Should a title's `[if …]` drop the clauses under it?** With `= HOURLY TERMS [if hourly]`, then `# Rates`, and an answer of no, the title goes and the Rates clause stays. The template is accepted, and README.md doesn't say what a condition on a title does.
3. **Should a schedule or a signature block always have lines of its own?** Without blank lines around it in the template, it runs into its neighbors: "Pay as follows: Payment 1 of 2: …" and "Total: $100.00 10 days of grace apply."
4. **Should Ctrl-S notice that the template has changed?** If I correct the template while the form is open, the agreement is written with the old wording, and nothing says so.
5. **Should a round schedule have cents?** This is the open question in NOTES.md, and a whole fee can raise it. $1,001 less 30%, in 3 round payments, gives $234.70, $233.00 and $233.00.

"item 4" and "clause four" in a template, and "[TBD]" in an answer, go into the agreement unchecked. README.md says so, and you've already settled that.
