# Who Says It Which Way
This is a terminal program for a team that studies speech, and suspects that people adopt new forms in a fixed order. You enter how often each speaker used each form, and how many chances they had. The program looks for a ladder, in which using one form implies using the ones before it, and marks the exceptions. It then tells you whether chance could have made that ladder, and what to ask next to test it.

## Try the example
The example is a made-up study. Run these commands from the project's top. They open a copy, because every change is saved as you go.

    stet build
    cp examples/city.json tmp/city.json
    tmp/main tmp/city.json

1. You'll see a table of speakers against forms, under the line “14 speakers, 7 forms. 10 exceptions in 85 known cells: a fit of 88.2%.”
2. Press `r` to rearrange the table into a staircase. It says “Exceptions went from 10 to 1.”, and the fit is now 98.8%. The forms run from “glottal stop”, which is taken up first, to “this is me”.
3. Press Tab to compare that with tables that are shuffled by form. They have 11.9 exceptions on average, and p = 0.001, so chance would seldom do as well. A caution adds that the cells have from 8 to 40 chances.
4. Press `o` to shuffle by speaker instead. The average is 11.2, and p is 0.001 again.
5. Press Tab for the questions. The first is about S3 and “man as pronoun”. It needs 5 chances, the order predicts used, and the order's lead is 0.
6. Press `?` to list the keys, and `q` to quit.

## Enter your own study
Name a file that doesn't exist yet, as in `tmp/main study.json`. Add forms with `f` and speakers with `n`. Then type a count such as `3/10`, for 3 uses in 10 chances, and press Enter. You can try an order of your own with `<` and `>`. `u` undoes up to 1,000 changes, and `U` brings them back one by one, until you make a new change.

The study is saved as JSON. If it can't be saved, as when someone else has changed the file, a warning says so. The program then keeps the study up to date in a new file such as unsaved-1.json, in the folder that you ran it from, and removes that copy if saving works again. If saving still fails when the program ends, the copy stays, and the study is printed too.

## Read the results

### The table
                        glottal                   th-     was   man as  this is
    Speaker  Step Exc.   stop   be like  innit  fronti… levell… pronoun   me
    S9         4    1      ●       ●       ·       ◐   ┃   ○       ○      [◐]
    S6         3           ●       ●       ◐   ┃   ○       ○       ○       ○
    S8         2~          ●       ◐   ┃   ?       ○       ○       ○       ○

Each count becomes a mark, by cutoffs that you can set with `t`. A row should read used `●`, then variable `◐`, then absent `○`, and a cell that doesn't is an exception, in brackets. A cell is unknown if it had too few chances `?`, or wasn't asked `·`. The step is how many forms the speaker has taken up, and `~` means that another step fits as well. The fit is the share of known cells that aren't exceptions.

### The shuffles
The known marks are dealt out again 999 times, while the unknown cells stay where they are, and each such table gets its own search for an order. Then p says how often a shuffled table fits as well as the order on show. There are two kinds of shuffle, and **a fixed order needs a small p from both.**

- **Shuffling by form** deals each form's marks among the speakers, so each form stays as common as it was. A small p says that some speakers are further along than others. It can be small just because some use everything and others nothing, even if those in between agree on no order. The program starts with this kind.
- **Shuffling by speaker** deals each speaker's marks among the forms, so each speaker stays as advanced as they were. A small p says that speakers agree on which forms come first. It can be small just because one form is commoner than another, even if all speakers are alike.

Up to p = 0.030, the verdict is that chance would seldom do as well, and from 0.070 that it could well. In between, p is too close to 0.05 to call.

### The questions
The Questions page lists the unknown cells, with the best tests of your order first. A mark is possible for a cell if adding exactly the chances that it needs could give that mark. The cell tests the order if a possible mark would be an exception, but would fit a rival order in which that form is moved. The smaller your order's lead over that rival, the better the test. “The order predicts” lists every mark that would fit, or says “nothing” if no possible mark would be an exception.

Press Enter to answer a question. The uses and chances that you type are added to the cell's count. To correct a slip, press `u`, or type the whole count on the Table page, where it replaces the old one.

## Use spreadsheets
On the Table page, `i` reads counts from a .csv file in the folder that you ran the program from. Save it as UTF-8, with commas or semicolons. It may have one row for each chance to use a form:

    speaker,form,used,note
    S1,innit,1,
    S1,innit,no,"said ""isn't it"", twice"
    S2,be like,yes,
    S2,innit,NA,unclear

Under “used”, 1 or yes is a use and a chance, and 0 or no is just a chance. A row with NA or a blank there is uncoded, and is skipped. Or the file may have tallies:

    speaker,form,uses,chances
    S1,innit,3,10
    S2,be like,0,4

The headings may be in any order and case, and other columns are ignored. Rows for the same speaker and form are summed. One bad row refuses the whole file, and you're told its line.

Before anything changes, you're shown the file's totals and every new speaker and form, so look for misspellings. The arrows, `j` and `k` scroll. Press `a` to add the counts to the study's, as for a follow-up, or `r` to replace the counts of the cells that the file gives, as for a recoding. Esc changes nothing, and one `u` takes the whole file back.

`e` writes the table, as it's arranged, to the first free one of table-1.csv, table-2.csv and so on, in the same folder. An exception is in brackets, and a cell that wasn't asked is empty. A name such as -ing gets a `'`, so that a spreadsheet won't run it as a formula.

    Speaker,Step,Exceptions,innit,be like,'-ing
    S1,2,0,used,variable,absent
    S2,3,1,[absent],used,used
    S3,1~,0,used,unknown,

## Limits

### What the results can tell you
- A small p from both kinds doesn't prove a fixed order, or that yours is the only good one. One form that nobody uses can be enough. Say that nine speakers use all of four forms, nine use none, and six each use a different pair. By speaker, p is 1.000. Add a fifth form that nobody uses and press `r`, and p is 0.001 by form and 0.004 by speaker.
- Unequal chances can make both kinds of p small. A cell with few chances is likelier to read absent or used, and one with many to read variable, and the shuffles take no account of that. So if some speakers talk more, or some forms come up more, the marks can form a ladder though everyone uses every form at the same rate. In made-up studies of 100 speakers and 10 forms, all at 15% with 5 to 125 chances a cell, both kinds said “would seldom” in 8 of 20. Even 10 to 19 chances misled the shuffles by speaker in 9 of 20.
- That verdict therefore comes with a caution whenever the known cells don't all have the same number of chances. The caution gives their fewest and most, but doesn't say how far p is off. To rule this out, count the same number of chances in every cell.
- The 999 shuffles only estimate p. Near 0.05, it's within about 0.014 of the exact value 19 times in 20, and it's never below 0.001. Renaming a form may deal other shuffles, which can move p and so the verdict.
- The search finds an order with no exceptions whenever there is one. Otherwise it isn't sure to find the best of all orders.
- On the Questions page, “that's an exception” means that the row gains one, perhaps in another cell.

### Names and files
- Names that look alike, such as “é” as one character or two, are kept apart. A speaker written NA is a speaker.
- A study whose file is read-only may be replaced all the same, and a second hard link keeps the old contents.
- The program checks for someone else's changes just before it saves, so it can miss a write in the instant after that check. On a disk that has no hard links, such as some shared folders, `e` may likewise miss a file that's created in the same instant.

### Large studies
- A spreadsheet is refused if its new speakers would take the study past 10,000 speakers, or its new forms would take it past 1,000 forms. A name that's only in uncoded rows isn't counted. Nothing else is limited.
- At 200 speakers by 1,000 forms, `r` takes tens of seconds, and removing 50 forms takes about 0.9 GB. Only `r` holds keys up for the whole of its search.
- At the limits, a spreadsheet is read or written within seconds, but searching and shuffling take far longer. The list of questions takes up to a few minutes, and as long again after each answer. Its page shows how far it has got, and you can leave it or quit.

## What's proved
These hold for every study. Each proof starts at the action that a key calls, and stops before the screen. None says that the program never crashes, or how long it takes.

- **Marks follow the cutoffs.** A cell is unknown exactly when it has too few chances, and is then never an exception. Any other is absent, variable or used just as the cutoffs say, with no rounding.
- **Each speaker is on the best step.** No step has fewer exceptions, for the displayed order. A tie goes to the lowest step, and then to the reading that expects the fewest used forms.
- **The table's text is right.** For the screen and for `e`, a cell has its own mark or count, in brackets exactly when it breaks the speaker's step, and a cell that wasn't asked has neither. Step is the speaker's step, with `~` exactly when another ties. On the screen, Exc. counts the row's cells in brackets, including those that have scrolled off, and the bar comes after as many forms as the step has taken up. A speaker with no known cell has `?` and no bar.
- **Rearranging loses nothing.** `r`, `s`, `<` and `>` change no count or cutoff, and drop or repeat no speaker or form.
- **`r` never leaves more exceptions,** and only moves forms if that leaves fewer. That's checked on every call, by counting the exceptions in the order that the search found.
- **An edit changes only what it's about.** Setting or clearing a count changes that cell alone. An answer adds exactly its uses and chances to its question's cell, and to no other. Adding, renaming or removing a speaker or a form, or setting the cutoffs, leaves every other count as it was. Counts follow a new name, and never come back with an old one. An entry that's refused leaves the study as it was.
- **Undo is exact.** Every change keeps the study that it replaces, up to 1,000 of them, and `u` brings back the latest. `u` in turn keeps the study that it replaces, and `U` brings back the latest of those, as a change that can be undone again. A new change drops those, and nothing else does.
- **A spreadsheet's row goes to its own cell.** Counting a coded row adds exactly its uses and chances there, and changes no other cell. An uncoded row changes no cell, and is counted as skipped.
- **You get the counts that were read for the preview.** `a` adds exactly those, unless a sum is too large to keep, and then it changes nothing. `r` gives their cells exactly those counts. Every other cell and the cutoffs stay. The new names on show are just those that the study lacks, and they go last, with nothing else moved.
- **A spreadsheet keeps to the limits.** A file that has been read is shown exactly when its new names keep to them, and otherwise nothing changes. `a` and `r` never take a study past a limit, or further past one.
- **The questions are up to date.** Once there's a list, it's the one for the present study and order, whether it came at once or in steps. It has each unknown cell once and no other, with the chances that it still needs. The answer that a question's rival rests on is one that those chances could give.
- **The shuffles are up to date and repeatable.** They're never left over from other counts or cutoffs. Rearranging the table or renaming a speaker leaves the shuffled tables as they were, though moving a form can change p. A shuffled table counts against the ladder if it fits as well as the displayed order, or as the order that the search finds in your table. A deal by speaker leaves each speaker just the marks that they had, with their unknown cells in place.
- **The two kinds are never mixed.** Each kind's results are the same whenever and however often you've switched. `o` leaves nothing to save or undo, and no other action changes the kind.
- **The caution's numbers are right.** They're the fewest and the most chances among the known cells, and there are none exactly when all of those have the same.
- **A save isn't skipped, or wrongly called done.** A change that's handed over for saving stays due until a save begins, which takes the latest study. A save only clears the warning if that study was written, and one that fails always goes on to try the copy.
- **Files are checked before they're replaced.** The study's file is only written after a check that it still holds what this program last read or tried to write. The copy is only removed after a save has succeeded, and after a check that it still holds what this run wrote. `e` only writes by the library's call that refuses a name that's taken.

## What's only tested
Everything else is only tested. These are the main parts.

- **Keys and drawing.** Tests check which action each key calls and on which cell, how what's typed is read, and that valid entries are accepted. After random keys at random sizes, the table is read back from the screen and compared with a slow model, including its symbols, colors and totals. Examples cover the other pages, messages, long and non-ASCII names, and the prompts and warnings down to a screen of 40 by 10.
- **The search.** It's tried on perfect ladders with unknown cells, against every order on small tables, and on a planted ladder of 1,000 speakers and 60 forms. The order of the speakers is tested too.
- **The shuffles' fairness.** Tests check that each kind gathers the right marks, deals them evenly in its own way, and gives each table the real one's search. They check p and its verdict, that noise seldom passes for a ladder, and that speakers with orders of their own seldom pass for agreeing. Two studies pin the results by form. The caution is checked to come with just its verdict, for the present study, and to stay in view from 80 by 12 up.
- **The questions' ranking.** Each prediction and lead is compared with trying every possible answer and every move, so that no rival is missed. Tests also check the ranking, and that the list gets finished.
- **Reading and writing spreadsheets.** Random files of both kinds, with random quoting, spaces, separators and line endings, are compared with the rows that they were made from, so that each row counts once. Examples cover which files are refused and why, the preview's totals and the order of its new names. The written file is compared with the same slow model as the screen, and random names check that none runs as a formula.
- **Loading and saving.** Tests check that each kind of change is handed over and is saved or warned of, that the file reads back the same, and what the copy holds. They include a long calculation just after a change, a failing or full disk, a kill, a frozen terminal, Ctrl-Z, an edit by hand, and two runs on one file.
- **Speed.** In the built program, a file of 200,000 rows has two seconds each to be read, brought in and written out. While shuffles or questions are being worked out, a key has five seconds. Both are tried up to 10,000 speakers by 1,000 forms.

## Work on the program
Run `stet prove --thorough` for the proofs, and `stet test --thorough --scripts` for the tests. NOTES.md has the rules that must always hold, and the smaller ones that this page leaves out.

Start reading at src/study.stet, which holds what was entered, and src/ladder.stet, which places the speakers. src/app.stet holds the state of the interface, and src/view.stet draws it and reads the keys. A page's tests are beside its view, as in src/shuffles_view.tests. The tests' helpers are in src/helpers/, and the scripts in test/ run the built program.
