# Notes

## Open questions about the spec
- Should a no-break space that's alone between two marks be kept? Today `{first}`, a no-break space and `{last}` give "AnnLee". Keeping it would change old agreements, which rule 15 forbids, so it's still lost.
- Should a line that holds only a no-break space count as blank? It does, so wrapping on both sides of such a space ends the paragraph, in spite of rule 18. Otherwise a line that looks blank would join two paragraphs.

## Rules that must always hold
1. No finished agreement has an unfilled blank or an undecided clause.
2. No finished agreement refers to a clause that was left out.
3. Clauses are numbered in order with no gaps, and every reference shows its target's final number.
4. An amount or a percentage in words is the same as the figures beside it.
5. Lists, pronouns and verbs agree with the parties that I named, whatever a pronoun's capitals.
6. I'm asked for everything that the chosen clauses, amounts and schedules need, and for nothing else.
7. My answers are there when I come back, even those for a clause that I dropped.
8. When I come to a choice and type an option's whole name, that option is picked, whatever was picked before.
9. A template that types a clause number or an amount in one of the forms that README.md lists, with no backslash to allow it, never becomes an agreement.
10. Once I've changed a party's name, no agreement uses the pronoun that was picked before the change, unless I pick it again.
11. A party whose name I haven't changed keeps the pronoun that I picked, until I type or pick in that pronoun's field.
12. A schedule's payments add up exactly to its amount, even if they're round.
13. Every worked-out amount in a finished agreement is right for the answers now in the form, is never negative, and takes nothing from a term that's left out.
14. `round` never changes a due date, or what I'm asked.
15. Old templates and answers give the same agreements, except where that clashes with rule 17 or 18, with a form feed that ends a line, or with the line break beside a schedule or a signature block.
16. While I'm typing on a choice, any option that's picked starts with my spelling.
17. A template with text directly after a question or a worked-out line never becomes an agreement.
18. Wrapping a paragraph at ordinary spaces never changes the agreement, unless a line then starts like a heading, question or note.

## Other rules
- If a clause that's kept refers to one that's dropped, nothing is reworded. The question that dropped it is marked, and the agreement isn't written until one of the two choices changes. A template avoids this by putting the reference in an optional phrase.
- A signature line isn't an unfilled blank, since it's filled in with a pen.
- The agreement is plain UTF-8 text in American English, with a line for each paragraph, apart from schedules and signature blocks.
- Beside a schedule or a signature block, only a space that would have been written becomes a line break. So a comma, or a period after a dropped phrase, still closes up to the block. A no-break space isn't changed, and nor is the space after a clause's number.
- A template's lines may end with CR, LF or Unicode's other line breaks. A form feed ends a line only if it has text on both sides, and several together end it once. A line that ends so is counted in a mistake's line number. Any other form feed is a space.
- Spaces of any kind, even those with no width, don't count around a heading, a question or a note, or on a blank line.
- A template is refused if it has `{1 in words}` and also a question or a worked-out amount named 1, since that could mean either. The same goes for a 1 in a term or a schedule.
- A template's prompts and comments aren't checked for typed numbers, since they don't go into the agreement.
- A word and figures that marks keep apart are refused if some answers would bring them together, and the line given is the word's. Where optional phrases or plurals are nested between them, or depend on each other, they may be refused even if no answers would.
- Every worked-out line is checked when the template is read, even if no text uses it. Of two lines with one name, the later is refused. Of lines that depend on each other, the first is.
- A term's sign goes inside its optional phrase, and a phrase holds whole terms or other phrases.
- A fault is shown as soon as the answers that cause it are there, even while others are missing. A field that's empty or can't be read says that instead, and one with several faults gives the first.
- A schedule such as `{$0.02 in 3 monthly payments from first}` or `{$2 in 3 round monthly payments from first}` is accepted, though no answer can save it. The date's field says that a payment would be zero.
- A round schedule of two or more payments needs a whole dollar for each, so $2.50 in 3 has a payment of zero. A single payment is the whole amount, even if that's $0.50.
- An amount that's worked out from a faulty one has no value, and isn't itself faulty. So its other fields aren't marked.
- Fields come in the order in which the chosen text first needs them. No choice has a default.
- A pause doesn't end a spelling. A paste does, and picks nothing new.
- A spelling that's a whole option picks it, even if it's one character, so "1" picks 1 among 1/10/14. Capitals count only between options that differ in nothing else. A longer spelling that isn't whole keeps the pick if that fits, and otherwise picks the next option that does.
- A first letter counts as repeated while the spelling has no other character. So among Lloyd/Lee, "ll" picks Lloyd and "lll" goes on to Lee. Among A/A-plus, "aa" goes on to A-plus.
- For "y" then "n", a yes/no is a choice of just those two options, in either order and any capitals.
- A spelling that starts no option is shown until that question's answer is next edited, even after I leave the field. It isn't saved.
- A choice with more options than fit on the screen shows the page of them that has the pick. Any of them can still be typed.
- A party's pronoun is asked only if that party is alone and the chosen text uses it.
- A change to a name forgets its pronoun even while that isn't being asked. A no-break space at either end isn't a change, since the agreement leaves it out. A character with no width is one.
- A text answer or a name needs a letter or a digit, and can't hold `___` or a control character.
- Numbers, amounts and percentages that are typed can't be negative, and are never rounded. Commas have to be between thousands, so "12,50" is refused. A point needs a digit on each side.
- A date is typed as 2027-03-01, March 1, 2027 or 1 Mar 2027. The form 3/1/27 is refused as unclear.
- If an answer ends with a period, as "Acme Inc." does, the sentence doesn't add another. A dropped phrase leaves no extra space between words, inside quotes or brackets, or before the end of a sentence. A no-break space stays, unless it's alone between marks.
- Beside a field, text that's dropped or undecided is dimmed, and such a phrase is in «guillemets». Numbers there count only the clauses chosen so far.
- Answers are saved within a second, and again on leaving. Those that the template doesn't ask for are kept.
- If someone else changes or removes the answers file meanwhile, it's left as it is. Answers that can't be saved are printed on leaving, with exit code 1, even if I've typed nothing since the file changed.
- The agreement is written only at Ctrl-S, and only once its answers are saved. So it's refused if someone has changed or removed the answers file meanwhile, even if I've typed nothing since. Leaving with later changes prints a reminder.
- The program asks before it replaces an agreement whose text it didn't write in this run. It never writes one over the template or the answers.
- The answers and the agreement have to be plain files, or links to them. A pipe or a terminal is refused.
- The exit code is 0 after Ctrl-Q, 130 after Ctrl-C, 1 for a file or a terminal that can't be used, and 2 for a wrong command line.
