# Notes

## Rules that must always hold
1. No finished agreement has an unfilled blank or an undecided clause. A signature line isn't a blank, since it's filled in with a pen.
2. Clauses are numbered in order with no gaps. Every reference in a finished agreement is to a clause that's there, and shows its final number.
3. An amount or a percentage in words is the same as the figures beside it.
4. Lists, pronouns and verbs agree with the parties that I named, whatever a pronoun's capitals.
5. I'm asked for everything that the chosen clauses, amounts and schedules need, and for nothing else.
6. My answers are there when I come back, even those for a clause that I dropped, or that this template doesn't ask for.
7. While I'm typing on a choice, any option that's picked starts with my spelling. When I come to a choice and type an option's whole name, that option is picked, whatever was picked before.
8. A party keeps the pronoun that I picked until I type or pick in that pronoun's field, or change that party's name. Once I've changed the name, even while its pronoun isn't being asked, no agreement uses that pronoun unless I pick it again. A space at either end isn't a change, even a no-break one, but a character with no width is.
9. Every worked-out amount in a finished agreement is right for the answers now in the form, is never negative, and takes nothing from a term that's left out.
10. A schedule's payments add up exactly to its amount, with or without `round`. That word never changes a due date, or what I'm asked.
11. A template that types a clause number or an amount in one of the forms that README.md lists, with no backslash to allow it, never becomes an agreement.
12. A template with text directly after a question or a worked-out line never becomes an agreement.
13. Wrapping a paragraph at ordinary spaces never changes the agreement, unless a line then starts like a heading, a question or a note, or holds only a no-break space. A line with only such a space is blank, so it ends the paragraph.

## Other rules

### Templates
- A template's lines may end with CR, LF or Unicode's other line breaks. Where form feeds end a line, several together end it once, and that line is counted in a mistake's line number. Any other form feed is a space.
- Spaces of any kind, even those with no width, don't count around a heading, a question or a note, or on a blank line.
- A template is refused if it has `{1 in words}` and also a question or a worked-out amount named 1, since that could mean either. The same goes for a 1 in a term or a schedule.
- A template's prompts and notes aren't checked for typed numbers, since they don't go into the agreement.
- A word and figures that marks keep apart are refused if some answers would bring them together, and the line given is the word's. Where optional phrases or plurals are nested between them, or depend on each other, they may be refused even if no answers would.
- Every worked-out line is checked when the template is read, even if no text uses it. Of two lines with one name, the later is refused. Of lines that depend on each other, the first is.
- A term's sign goes inside its optional phrase, and a phrase holds whole terms or other phrases.

### The form
- Fields come in the order in which the chosen text first needs them. No choice has a default.
- If a clause that's kept refers to one that's dropped, nothing is reworded. The question that dropped it is marked until one of the two choices changes. A template avoids this by putting the reference in an optional phrase.
- A text answer or a name needs a letter or a digit, and can't hold `___` or a control character.
- Numbers, amounts and percentages that are typed can't be negative, and are never rounded. Commas have to be between thousands, so "12,50" is refused. A point needs a digit on each side.
- A date is typed as 2027-03-01, March 1, 2027 or 1 Mar 2027. The form 3/1/27 is refused as unclear.
- Beside a field, text that's dropped or undecided is dimmed, and such a phrase is in «guillemets». Numbers there count only the clauses chosen so far.

### Typing on a choice
- A pause doesn't end a spelling. A paste does, and picks nothing new.
- A spelling that's a whole option picks it, even if it's one character, so "1" picks 1 among 1/10/14. Capitals count only between options that differ in nothing else. A longer spelling that isn't whole keeps the pick if that fits, and otherwise picks the next option that does.
- A first letter counts as repeated while the spelling has no other character. So among Lloyd/Lee, "ll" picks Lloyd and "lll" goes on to Lee. Among A/A-plus, "aa" goes on to A-plus.
- For "y" then "n", a yes/no is a choice of just those two options, in either order and any capitals.
- A spelling that starts no option is shown until that question's answer is next edited, even after I leave the field. It isn't saved.
- A choice with more options than fit on the screen shows the page of them that has the pick, though a long prompt can push the pick off the screen. Any of them can still be typed.

### Amounts and schedules
- A fault is shown as soon as the answers that cause it are there, even while others are missing. A field that's empty or can't be read says that instead, and one with several faults gives the first.
- An amount that's worked out from a faulty one has no value, and isn't itself faulty. So its other fields aren't marked.
- A schedule such as `{$0.02 in 3 monthly payments from first}` or `{$2 in 3 round monthly payments from first}` is accepted, though no answer can save it. The date's field says that a payment would be zero.
- A single round payment is the whole amount, even if that's $0.50.

### The agreement's text
- The agreement is plain UTF-8 text in American English, with a line for each paragraph, apart from schedules and signature blocks.
- If an answer ends with a period, as "Acme Inc." does, the sentence doesn't add another.
- A dropped phrase leaves no extra space between words, inside quotes or brackets, or before the end of a sentence. The exception is inside straight quotes that touch a dash, another quote or an optional phrase, where it can leave one.
- A no-break space stays, unless it's alone between two marks.
- Beside a schedule or a signature block, only an ordinary space that would have been written becomes a line break. So a comma, or a period after a dropped phrase, closes up to the block. The space after a clause's number stays a space.

### Files
- Answers are saved within a second, and again on leaving. The exception is what I type just before Ctrl-Z, which may not be saved until the program goes on or ends.
- If someone else changes or removes the answers file meanwhile, it's left as it is, and Ctrl-S is refused. Answers that can't be saved are printed on leaving, with exit code 1. All of that holds even if I've typed nothing since the file changed.
- Leaving with changes that the agreement hasn't been written with prints a reminder.
- The answers and the agreement have to be plain files, or links to them. A pipe or a terminal is refused.
- The exit code is 0 after Ctrl-Q, 130 after Ctrl-C, 1 for a file or a terminal that can't be used, and 2 for a wrong command line.
