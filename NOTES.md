# Notes

## Rules that must always hold
1. My allowances are exact fractions. No rounding ever decides whether a question passes.
2. The allowances in play never total more than the amount that I started with, at any moment and under any mix of rules. What's handed on has left its giver.
3. A question passes only when its p-value is within the allowance that it holds. One that doesn't pass hands nothing down, however small the p-values beneath it are.
4. Siblings divide all of their parent's allowance in proportion to their whole numbers of parts, until a branch is finished, which is when its question and all beneath it have passed. Only a finished branch hands anything to its siblings, and only by its family's rule. Whatever reaches a question that has passed, then or later, goes to its children by their rule.
5. Handing on never costs a conclusion: whatever passes with keep throughout passes under any rules.
6. Testing the questions one at a time, in any order, until none can pass, gives the same verdicts as the rounds.
7. The written procedure is the one that I tried on the screen, and no imagined p-value changes it. A reader who has only its text reaches the screen's verdicts, for any p-values.
8. Rearranging the tree never loses a question, or gives it another question's p-values.
9. Typing a p-value, with or without `<`, `>`, `≤`, `≥` or `,` before it, never changes my questions, their parts, their rules or the procedure. Nor does what I typed at a prompt that I cancelled, or a p-value that I type next.
10. A figure that I type after `=` is either refused and changes nothing, or becomes exactly that question's allowance in the Allowance column and changes only its family's parts. When it changes a sibling's allowance, I'm told.
11. My saved plan is never lost or overwritten without my being told. A run that made an edit leaves its last plan in a file, even if a signal ends it while the terminal is frozen, unless neither the plan's file nor a new one beside it can be written. That new file never writes over anything.
12. A run leaves nothing made or changed but the plan, its `.unsaved` files and the procedure's file.

## Other rules

### The plan
- A new plan starts with an allowance of 1/20. It can be anything above 0 and below 1. To hold some back, I lower it.
- A question has from 1 to 2^63 - 1 parts.
- A family's rule lasts while its parent has no children. A moved question comes under its new family's rule.
- Questions are numbered Q1, Q2 and so on from the top, so a move renumbers them.
- A name is one line of text that isn't blank. Names may repeat.
- A plan always has at least one set of p-values.
- A question with no p-value doesn't pass.
- The procedure's sentences about handing on come last, so the tests keep their numbers.
- Undo goes back to the start of this run, and no further.

### Typing
- If a figure for an allowance would leave nothing for the siblings that make up the difference, its refusal gives the amount to stay below.
- A question with no siblings holds all of its parent's allowance, or of the starting allowance, so any other figure for it is refused.
- Typing the figure that a question already has still reduces its family's parts, so 80 and 20 become 4 and 1, and an only child's become 1. If they're the smallest already, it isn't an edit.
- `≦`, `≧`, `⩽` and `⩾` start a p-value and are refused, as `≤` and `≥` are.
- Esc is a key of its own on every page, and not just at a prompt. So Alt and a key act as Esc and then that key, except for the four that edit by words, which do nothing outside a prompt. Two Escs and the rest of an arrow's code are Esc and that arrow, though a few terminals send Alt and an arrow that way.

### The screen
- A decimal below 0.00001 is written with an exponent, as in 5e-6.
- A decimal that leaves digits out ends in … on the screen, and follows "just over" in a sentence. A p-value that's too wide for its column loses the space after `✓»` first, then digits, and never part of its exponent.
- On a narrow screen the table leaves out whole columns: the parts, then the rule, then the allowance, and the verdicts last. The heading and the message beneath the table end in … if they don't fit, even within a number.
- The table has a Rule column only while some question's family has next or share. It names that rule on each member's row, even an only child's.
- Only width that's left over widens the columns of sets with long names, shortest first and then from the left, so that the most are whole. If no heading shows the whole of the chosen set's name, the explanation of a verdict begins with it.
- An explanation gives the allowance of the round in which the question passed, or else of the last round. For a question that isn't tested, that's what it would hold. The finished branches that it names are at its own level or above, and five or more neighboring siblings are a range.
- The message beneath the table has two rows. It takes more from the table, down to one question, for a set's name that wraps, an explanation that names finished branches, a refusal at a prompt or the sentence about a typed allowance. The conclusions after that sentence may be cut short.

### Files
- A new plan's file is made at the first edit. A file that doesn't hold a valid plan, such as one with an unknown rule, is refused and left alone.
- The file gives a rule as `top_level_rule`, or as a question's `children_rule`. Keep is left out, and a missing rule is keep.
- A plan's file that has been removed is written again at the next save. It isn't watched between saves.
- If a save fails, or finds that another program has changed the file, a warning stays up and the save is tried again.
- If the save at the end fails, the exit code is 1, unless a signal ended the run, which then ends by that signal. A signal leaves five seconds for that save, even if it comes after `q`.
- While the terminal is frozen, keys may go unread, and those make no edit if a signal then ends the run. The plan is saved at once, but the run may take some ten seconds to give up on the terminal.
- An `.unsaved` file goes beside the name that I gave, even if that's a link to another folder, and has the permissions of any new file. It's only changed if I open it as my plan, or name it with `--out`. So `w` won't follow a link to one, whichever plan it came from.
- `w` never takes the name of a plan that's yet to be saved. So until the plan has a file, `w` won't follow a link to a missing one.
