# Reviews

## 2027-01-09, at 780555f
One bug, in a narrow case. No wrong allowance, verdict or saved number was found.

### What I tried
All of it was on the built program, in a real terminal.

- 200 random sessions of about 240 commands, with `=`, rules, moves, sets, undo, ties and p-values 1e-30 above an allowance, some typed into a tiny window. The verdicts, the explained allowance and the saved file matched a separate model in Python's fractions.
- Odd and pasted names and numbers, the largest parts, and screens down to 1 by 1.
- Plan files that were cut short, empty, doubled, linked or piped in, or had unknown or repeated fields. `w` aimed at the plan, a folder and devices.
- Two runs on one file, and a file replaced during a run. Ending by a closed terminal, Ctrl-Z and then a closed terminal, repeated Ctrl-C, repeated SIGTERM, and a signal while the terminal was frozen.
- 2,000 questions as one family, a chain and a comb, and 20,000 as one family. The slowest edit took 1.5 s.

### Bug: unsaved work is lost if a signal comes while the terminal is frozen
**Input.**
1. Open a copy of examples/heart.json, named p.json, on a pseudo-terminal of 160 by 50.
2. From outside, add a blank line to the end of p.json.
3. Type `aBleeding` and Enter. The warning says that the plan "will go to a new .unsaved file beside it".
4. Stop reading the terminal's output but leave it open, as a stalled remote connection does, and press `?` ten times, which fills it. Or call `tcflow(terminal, TCOOFF)`, and press nothing.
5. Send SIGTERM or SIGHUP, as someone would to end a program that seems stuck.

**Right answer.** p.json.unsaved-1 holds the plan with Bleeding. Rule 9 in NOTES.md says that a run that made an edit leaves its last plan in a file, unless none can be written. The folder could be written, and the warning promised it.

**What it did.** It ran for another 10 to 12 s, and ended by the signal. The folder held only p.json, without Bleeding, so the edit was nowhere. That happened in every such run, with either signal. The work is kept if step 4 is left out, or if step 5 closes the frozen terminal instead.

### For the owner to decide
These follow the ticket, README.md or NOTES.md, but could hurt a user. I saw each one.

1. **Should `=` say when it changes figures that were just typed?** With three questions and 1/20, type `.03`, `.01` and `.005` from the top down. They total less than 1/20, so the last one raises Q1 to 0.03375 and Q2 to 0.01125, above the protocol's figures. The table shows that, but no message does unless a verdict changes.
2. **Is the limit on parts too low for `=`?** Figures typed out of order make the parts grow quickly. With four questions of one part each, give Q4 `.007`, Q1 `.001`, Q4 `.012`, Q2 `.006` and Q4 `.011`. The Parts column now reads like `52296912…` on every row, and `.015` for Q2 is refused as taking too many parts. The refusal gives no way out, such as setting the parts again with `s`.
3. **Should a p-value that's typed with a sign be able to change the procedure?** On the heart example's Q1, `=0.03` or `P=0.03` and Enter sets Q1's allowance to 0.03, and saves it. The prompt's title is right, but the message says only "Hopeful loses Q3, Q5." It's much like the slip with `<0.001` that was mended. `-0.03` takes a part from Q1 and enters 0.03. `u` undoes these.
4. **Should `≤`, `≥` and `,` start a p-value, to be refused as `<` is?** They're ignored, and the digits after them are taken. On Q3, `≥0.01` is entered as 0.01 and passes. `,01` is entered as 1.
5. **Should opening a plan mention every `.unsaved` file?** It names only `.unsaved-1`, even when later work is in `.unsaved-2`, and says nothing of that one once `.unsaved-1` is removed. After a closed terminal, nothing else tells her that it's there.

## 2027-01-09, second review, at 08d2594
One bug, which depends on timing. No wrong allowance, verdict or procedure was found. The code hasn't changed since the review above, so I didn't repeat its cases, and its bug and questions still stand.

### What I tried
All of it was on the built program, in tmux or on a pseudo-terminal.

- A reader in Python that has only the text that `w` wrote, and the p-values. On 120 random plans, each rearranged by keys, it reached all 5,004 of the screen's verdicts, including 457 with ✓». `--print` gave the same text.
- Keys that come while the program is busy, run together or arrive in pieces. Other terminals' key codes, Tab and arrows at a prompt, and stray keys at "Replace the file?".
- 300 sessions with names made of emoji, joiners, combining marks and wide letters, resized between commands. None panicked.
- Ctrl-Z and then `kill`, `bg`, `fg` or `exit`. A signal or a closed terminal with many edits waiting, and a closed terminal with SIGHUP ignored. Unsaved work was kept each time, and 25 SIGKILLs around the last save all left a plan that opens.
- File names that are 255 bytes long, aren't UTF-8 or hold a newline, a missing folder, a limit on file size, and `--print` to a full device.
- 1,000 sets, 10,000 edits in one run, and a sentence that's taller than the screen. Only a screen full of p-values near 1e-9999 made moving about slow, at half a second a key.

### Bug: an Esc that's pressed while the program is busy doesn't cancel, and the next p-value changes the procedure
**Input.** Make a plan that takes about a second to edit, and open it:

    import json
    n = 2000
    json.dump({
        "starting_allowance": "0.05", "top_level_rule": "share",
        "questions": [{"name": f"E{i}", "depth": 0, "parts": 1} for i in range(n)],
        "sets": [{"name": f"S{k}", "p_values": [f"1/{20 * (n - i)}" for i in range(n)]} for k in range(10)],
    }, open("p.json", "w"))

At four keys a second, press `+`, `=` and Esc, and then type `0.03` and Enter.

**Right answer.** Q1 has 2 parts, the others have 1, and Q1's p-value in S0 is 0.03. The ticket says that Esc cancels, and rule 8 in NOTES.md says that typing a p-value never changes the parts. The same keys give that answer if the `+` is left to finish first.

**What it did.** The Esc and the `0` were both lost, and `.03` was accepted as Q1's allowance. The saved plan gave Q1 5,997 parts and the others 2, and the p-value was as before. That happened in all of three runs, and in three more with five sets and a key every 0.15 s.

A small plan does the same if the Esc and the next key arrive within 30 ms, as they could after a remote connection stalls. At 100 ms it's right. On the heart example, Esc, `0.03` and Enter then give Q1 an allowance of 0.03 after `=`, set the starting allowance to 0.03 after `A`, and rename Q1 "Survival.03" after `r`.

### For the owner to decide
I saw each of these. None breaks a written rule.

1. **Should `D` delete a set at one key, when `D` is also the last byte of ←?** If the bytes of ← arrive as Esc and, 70 ms or more later, `[D`, as they might on a poor connection, the chosen set is deleted and the plan is saved. The message says so until she moves, and `u` brings the set back only in that run. In the same way, ↑ opens the prompt for the starting allowance, which then takes the p-value that she types next.
2. **Should Ctrl-Z save first?** Add a question, and press Ctrl-Z within a tenth of a second. The file lacks it for as long as the program is suspended, so `--print` gives the earlier procedure, with no warning. It's saved if the job is then ended by `kill` or `exit`.
3. **Should `--print` mention an `.unsaved` file, on standard error?** A test says that it's silent on purpose. But after a closed terminal has put her latest work in heart.json.unsaved-1, `heart.json --print` gives a procedure without that work, and nothing tells her.
