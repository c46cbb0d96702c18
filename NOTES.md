# Notes

## Open questions
- Should `P=0.03` on the heart example's Q1 say "raises Q7"? The ticket's case 6 has "lowers Q7", but its rule is "lowers" if the siblings fell, and Q7 goes up from 0.01 to 0.02 as Q1 goes down from 0.04 to 0.03. The program follows the rule, and says "raises".

## Rules that must always hold
1. My allowances are exact fractions. No rounding ever decides whether a question passes.
2. The allowances in play never total more than the amount that I started with, at any moment and under any mix of rules. What's handed on has left its giver.
3. A question passes only when its p-value is within the allowance that it holds.
4. A question that doesn't pass hands nothing down, however small the p-values beneath it are.
5. The written procedure is the one that I tried on the screen, and no imagined p-value changes it. A reader who has only its text reaches the screen's verdicts, for any p-values.
6. Rearranging the tree never loses a question, or gives it another question's p-values.
7. My saved plan is never lost or overwritten without my being told.
8. Typing a p-value, with or without `<`, `>`, `≤`, `≥` or `,` before it, never changes my questions, their parts, their rules or the procedure.
9. A run that made an edit leaves its last plan in a file, even if a signal ends it while the terminal is frozen, unless neither the plan's file nor a new one beside it can be written.
10. Keeping my unsaved work never writes over anything.
11. Only a finished branch hands anything to its siblings, and only by its family's rule. A branch is finished when its question and all beneath it have passed. Whatever reaches a question that has passed, then or later, goes to its children by their rule.
12. Until one of them finishes, siblings divide all of their parent's allowance, in proportion to their whole numbers of parts. To hold some back, I lower the starting allowance.
13. Handing on never costs a conclusion: whatever passes with keep throughout passes under any rules.
14. Testing the questions one at a time, in any order, until none can pass, gives the same verdicts as the rounds.
15. A run leaves nothing made or changed but the plan, its `.unsaved` files and the procedure's file.
16. Once the figure that I type after `=` is accepted, it's exactly that question's allowance in the Allowance column.
17. The only things that such a figure changes in my plan are that family's parts. A refused one changes nothing.
18. What I typed at a prompt that I cancelled, and a p-value that I type next, never change my procedure.
19. When `=` changes a sibling's allowance, I'm told.

## Other rules
- A new plan starts with an allowance of 1/20. It can be anything above 0 and below 1.
- A question has at least one part, and keeps its parts when it's moved.
- A figure for an allowance is refused if it would leave nothing for the siblings that make up the difference. The refusal gives the amount to stay below.
- A question with no siblings holds all of its parent's allowance, or of the starting allowance, so any other figure for it is refused.
- A figure is never rounded to fit. It's refused if the smallest parts that give it would be more than a question can have, which is 2^63 - 1.
- Typing the figure that a question already has still reduces its family's parts, so 80 and 20 become 4 and 1, and an only child's become 1. If they're the smallest already, it isn't an edit.
- If a refusal at a prompt, or the sentence about a typed allowance, needs more than two rows, it takes them from the table, down to one question. The conclusions after that sentence may be cut short.
- A family's rule belongs to its parent, or to the plan for the top level. It moves with that parent, and lasts while it has no children. A moved question comes under its new family's rule. New questions and plans start with keep.
- A question with no p-value doesn't pass, so it hands nothing down.
- Questions are numbered Q1, Q2 and so on from the top, so a move renumbers them. Names may repeat.
- A name is one line of text that isn't blank.
- A plan always has at least one set of p-values.
- `≦`, `≧`, `⩽` and `⩾` start a p-value and are refused, as `≤` and `≥` are. Any other key that isn't a command, such as `P` or `~`, does nothing in the table.
- An exponent goes no further than e-9999, so that a slip of the hand can't use up the memory.
- A decimal below 0.00001 is written with an exponent, as in 5e-6.
- A decimal that leaves digits out is cut short and never rounded up. It ends in … on the screen, and follows "just over" in a sentence. A p-value that's too wide for its column loses digits, and never part of its exponent.
- On a narrow screen the table leaves out whole columns: the parts, then the rule, then the allowance, and the verdicts last. The heading and the message beneath the table end in … if they don't fit, even within a number.
- The table has a Rule column only while some question's family has next or share. It names that rule on each member's row, even an only child's.
- The space after `✓»` gives way before a digit of the p-value does.
- An explanation gives the allowance of the round in which the question passed, or else of the last round. For a question that isn't tested, that's what it would hold. It names the finished branches that added to it, at its own level or above, and five or more neighboring siblings as a range. If it then needs more than two rows, it takes them from the table, down to one question.
- Width that's left over widens the columns of sets with long names, shortest first and then from the left, so that the most are whole. No set or column narrows or goes for it.
- If no heading shows the whole of the chosen set's name, the explanation of a verdict begins with it. A name that wraps there takes rows from the table, down to one question.
- The procedure only speaks of handing on if a family of two or more has next or share. Those sentences come last, so the tests keep their numbers.
- Esc is a key of its own on every page, and not just at a prompt. So Alt and a key act as Esc and then that key, except for the four that edit by words, which do nothing outside a prompt.
- Two Escs and the rest of an arrow's code are Esc and that arrow, though a few terminals send Alt and an arrow that way.
- Undo goes back to the start of this run, and no further.
- A new plan's file is made at the first edit. A file that doesn't hold a valid plan is refused and left alone.
- The file gives a rule as `top_level_rule`, or as a question's `children_rule`. Keep is left out, and a missing rule is keep. A file with an unknown rule is refused and left alone.
- The plan is saved after each edit, and once more at the end of a run that made any. A file that has been removed is written again. The file isn't watched between saves.
- If a save fails, or finds that another program has changed the file, a warning stays up and the save is tried again.
- If the save at the end fails, the exit code is 1, unless a signal ended the run, which then ends by that signal. A signal leaves five seconds for that save, even if it comes after `q`.
- While the terminal is frozen, keys may go unread, and those make no edit if a signal then ends the run. The plan is saved at once, but the run may take some ten seconds to give up on the terminal.
- An `.unsaved` file goes beside the name that I gave, even if that's a link to another folder, and has the permissions of any new file.
- `w` asks before it replaces a file, and never writes over the plan, or takes the name of one that's yet to be saved. So until the plan has a file, `w` won't follow a link to a missing one.
- An `.unsaved` file is only changed if I open it as my plan, or name it with `--out`. So `w` won't follow a link to one, whichever plan it came from.
