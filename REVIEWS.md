# Reviews

## 2027-01-07, of 39f777b
I ran the built program on a terminal, and found two small bugs. Neither gave a wrong sum, number or reference.

What I tried:
- 250 generated templates with worked-out amounts and schedules, most of them round, against a model of my own. They had every currency and interval, counts from 0 to 361, amounts up to the limit and past it, and years from 1000 to 9999. None differed.
- About 70 odd templates, dates and names: wrapped marks, unusual spaces, nested terms, cycles, and numbers typed by hand.
- Bursts of keys, pastes, undo, the mouse, screens down to 1 by 1, and 23,000 random keys with resizing. Nothing panicked.
- Answers files that were cut short or foreign, links, one file given twice, two people at once, files replaced while in use, signals, and closing the terminal.
- 10,000 paragraphs, 2,000 round schedules of 360 payments, 2,000 parties, and 500 optional phrases in a paragraph. The slowest opened in 3 s, and a key took about 0.1 s at most.

### Bugs
**1. A template is refused if a line ends inside `{30 in words}`, `{$25 in words}` or `{10% in words}`.**

    A late charge of {$25 in
    words} applies.

- Right answer: "A late charge of twenty-five dollars ($25.00) applies." A paragraph may be wrapped, and `{fee in words}` and schedules can be split in just this way.
- What it did: exit code 1, with "line 1 of the template: no question is named '$25'", which doesn't point to the line break. A break before `in`, or two spaces there, does the same. examples/payments.txt is refused once its paragraphs are rewrapped to 60, 65, 70 or 72 columns.
- With `? 1 dollars Fee?` and an answer of 500, `{1 in words}` split in that way is accepted, and gives "five hundred dollars ($500.00)". NOTES.md says that it's refused, as it is on one line.

**2. The last keys before Ctrl-Z aren't saved while the program is suspended.**
- Input: in a text field, type "abc", wait a second, type "def", and press Ctrl-Z at once.
- Right answer: the answers file has "abcdef", since NOTES.md says that answers are saved within a second.
- What it did: two seconds later, back at the shell, the file still had "abc", and nothing had said so. A copy of it, or a second run, would start from the shortened answer. Closing the terminal did save the rest.

### For the owner to decide
These may be deliberate, but each can put something into an agreement that you didn't mean.

1. **Should "her" or "she/her" pick he?** At a pronoun, "her" and "she/her" both pick he, and "him" and "he/him" both pick it. The field is ticked, and I got "Ann signs for himself." This follows your rule that a character which doesn't continue a spelling starts afresh.
2. **Should a title's `[if …]` drop the clauses under it?** With `= HOURLY TERMS [if hourly]`, then `# Rates`, and an answer of no, the title goes and the Rates clause stays. The template is accepted, and README.md doesn't say what a condition on a title does.
3. **Should a schedule or a signature block always have lines of its own?** Without blank lines around it in the template, it runs into its neighbors: "Pay as follows: Payment 1 of 2: …" and "Total: $100.00 10 days of grace apply."
4. **Should Ctrl-S notice that the template has changed?** If I correct the template while the form is open, the agreement is written with the old wording, and nothing says so.
5. **Should a round schedule have cents?** This is the open question in NOTES.md, and a whole fee can raise it. $1,001 less 30%, in 3 round payments, gives $234.70, $233.00 and $233.00.

"item 4" and "clause four" in a template, and "[TBD]" in an answer, go into the agreement unchecked. README.md says so, and you've already settled that.

## 2027-01-07, second review, of 70114c2
I looked where the review above didn't, and found three more small bugs. The code hasn't changed since, so its two bugs and five questions still stand.

What I tried:
- 300 generated templates with nested clauses, references and parties, against a model of my own. Each run started from another client's answers, and replaced them by typing. None differed, and the 28 with a reference to a dropped clause weren't written.
- 20,000 damaged copies of the two samples, which I only had the program read. Nothing panicked.
- Punctuation beside dropped phrases, wrapped lines other than prose, other encodings, names in other scripts, pastes of several lines, and answers files edited by hand.
- Long prompts and long choices, paging through a schedule, undo after removing a party, keys behind the replace dialog, saving during steady typing, and an answers file that's removed and put back.
- 3,000 optional clauses, 3,000 broken references, a paragraph of 500 KB and an answer of 100 KB. Each opened in under a second. Two extremes were slow, and I don't count them, since no office would write them. "section" followed by 1,000 alternative phrases took 73 s to open (250 took 1 s), and 500 nested phrases took over 40 s.

### Bugs
**1. A page break doesn't end a line, so the heading after it is lost without warning.** Here `<FF>` is a form feed, U+000C.

    # One
    Text.<FF># Two
    Text.

    # Three {#t}
    See clause {#t}.

- Right answer: three clauses, and "See clause 3." NOTES.md says that a line may end with "Unicode's other line breaks", and a form feed is one of them. A vertical tab in its place works, and so does a form feed after a line's end.
- What it did: it wrote "Text. # Two Text." under clause 1, and then "2. Three" and "See clause 2."
- If an optional clause ends with `Text.<FF>= SIGNATURES`, dropping the clause also drops the title and all that's under it.

**2. A dropped phrase leaves a space inside straight quotes, if a dash, another quote or an optional phrase touches them.** With `x` answered no:

| Template | Right answer | What it did |
|-|-|-|
| `The "Services [if x: and Goods]"—as listed` | `The "Services"—as listed` | `The "Services "—as listed` |
| `The work—"[if x: all] repairs"` | `The work—"repairs"` | `The work—" repairs"` |
| `"the 'Work [if x: and Goods]'"` | `"the 'Work'"` | `"the 'Work '"` |
| `the "Work [if x: and more]"[if y: , as defined,]`, with `y` yes | `the "Work", as defined,` | `the "Work ", as defined,` |

NOTES.md says that a dropped phrase leaves no extra space inside quotes. The first row is right with curly quotes.

**3. Under a long prompt, a choice's pick can be off the screen.**
- Input: on a screen of 80 by 24, a choice of 20 options with names like `Erie-County-Court`, and a prompt of about 150 characters, which takes five rows. Type the start of the 16th option.
- Right answer: the pick can be seen, since NOTES.md says that a long choice "shows the page of them that has the pick".
- What it did: it showed the first 15 options, with none of them picked, though the field was ticked. The hint and "1 to 16 of 20 options" were cut off too. The affected text did have the right option.

### For the owner to decide
1. **Should typing "New York" pick Kansas?** An option can't hold a space, so a list of the states has `New-York`. Space goes round the options, and the letters after it start afresh. "New York" gave "The law of Kansas applies", "West Virginia" gave Virginia, and "North Dakota" gave Alabama. On a yes/no, "no" and then a space gives yes. Each time the field is ticked. This follows README.md, and is like question 1 above.
2. **Should a worked-out line that's wrapped be refused?** Its second line is taken for a paragraph, and the sum goes without it. With a fee of 1,000, a deposit of 300 and `paid` yes, this wrote "- deposit" at the top, and then "Pay $1,000.00." The second line of a wrapped prompt also goes into the agreement.

       ? balance = fee
           [if paid: - deposit]

       # Pay
       Pay {balance}.

3. **Should a heading or a note be allowed in the middle of a paragraph?** Wrapping can put `#`, `=` or `//` at the start of a line, and nothing warns of it. "Send to Suite" and then "# 400, Boston." made a new clause, "2. 400, Boston." "The balance" and then "= fee less deposit." ended an optional clause early, so the rest of it stayed in when I dropped it. "https:" and then "//example.com/terms before you sign." lost that whole line.
4. **Should names that are pasted on separate lines be separate parties?** Two lines, "Ann Lee" and "Bo Chan", became one party: "Ann Lee Bo Chan is", with one signature line.
