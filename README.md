# Who Says It Which Way
A full-screen terminal table of speakers against speech forms. You enter how often each speaker used each form, and how many chances they had. It marks each cell as used, variable, absent or unknown, looks for a ladder in which using one form implies using the ones before it, and marks the exceptions. It also compares the fit with shuffled data, and lists the questions that would best test the order.

    stet build
    cp examples/city.json /tmp/city.json    # made-up data
    tmp/main /tmp/city.json

Press `r` to find the staircase, and Tab for the shuffles and the questions. On the Shuffles page, `o` switches between two kinds of shuffle. `?` lists the keys, and `q` quits.

To start your own study, name a file that doesn't exist yet. Add forms with `f` and speakers with `n`, and type counts such as `3/10` and Enter. Changes are saved as you go, in JSON. Try an order of your own with `<` and `>`. `u` undoes a change, and `U` brings undone changes back one by one, until you make a new one.

If your changes can't be saved, as when someone else has changed the file, a warning says so. The program then keeps the study up to date in a new file such as unsaved-1.json, in the folder that you ran it from, and removes that copy if saving works again. If it still doesn't when the program ends, the copy stays, and the study is printed too.

## Spreadsheets
On the Table page, `i` reads counts from a .csv file in the folder that you ran the program from. Save it as UTF-8, with commas or semicolons. It may have one row for each chance to use a form:

    speaker,form,used,note
    S1,innit,1,
    S1,innit,no,"said ""isn't it"", twice"
    S2,be like,yes,
    S2,innit,NA,unclear

1 or yes is a use and a chance, and 0 or no is just a chance. A row with NA or a blank is uncoded, and is skipped. Or the file may have tallies:

    speaker,form,uses,chances
    S1,innit,3,10
    S2,be like,0,4

The headings may be in any order and case, and other columns are ignored. Rows for the same speaker and form are summed. One bad row refuses the whole file, and you're told its line.

A file is also refused if its new speakers would take the study past 10,000 speakers, or its new forms would take it past 1,000 forms. A name that's only in uncoded rows isn't counted. Nothing else is limited.

Before anything changes, you're shown the file's totals and every new speaker and form, so look for misspellings. The arrows, `j` and `k` scroll. Then `a` adds the counts to the study's, for a follow-up, `r` replaces the counts of the cells that the file gives, for a recoding, and Esc changes nothing. One `u` takes it back.

`e` writes the table, as it's arranged, to the first free one of table-1.csv, table-2.csv and so on, in the same folder. An exception is in brackets, and a cell that wasn't asked is empty. A name such as -ing gets a `'`, so that a spreadsheet won't run it as a formula.

    Speaker,Step,Exceptions,innit,be like,'-ing
    S1,2,0,used,variable,absent
    S2,3,1,[absent],used,used
    S3,1~,0,used,unknown,

## Reading it
                        glottal                   th-     was   man as  this is
    Speaker  Step Exc.   stop   be like  innit  fronti… levell… pronoun   me
    S9         4    1      ●       ●       ·       ◐   ┃   ○       ○      [◐]
    S6         3           ●       ●       ◐   ┃   ○       ○       ○       ○
    S8         2~          ●       ◐   ┃   ?       ○       ○       ○       ○

- **Table.** A row should read used `●`, then variable `◐`, then absent `○`. The step is how many forms the speaker has taken up, and `~` means that another step fits as well. Brackets mark an exception. `?` had too few chances, and `·` wasn't asked. `t` sets the cutoffs. The fit is the share of known cells that aren't exceptions.
- **Shuffles.** The known marks are dealt out again 999 times, and each such table gets its own search. Unknown cells stay where they are. There are two kinds, each with its own p, and **a fixed order needs a small p from both.** Neither says that your order is the only good one. The program starts by form, and `o` switches.
  - **By form** deals each form's marks among the speakers, so each form stays as common as it was. A small p says that the forms hang together: some speakers are further along than others. It can be small just because some use everything and others nothing, even if those in between agree on no order.
  - **By speaker** deals each speaker's marks among the forms, so each speaker stays as advanced as they were. A small p says that speakers agree on which forms come first. It can be small just because one form is commoner than another, even if all speakers are alike.
- **The verdict.** Up to p = 0.030, chance would seldom make such a ladder, or such agreement on an order, and from 0.070 it could well. In between, it's too close to 0.05 to call. That's because 999 shuffles only estimate p: near 0.05, it's within about 0.014 of the exact value 19 times in 20, and it's never below 0.001. Speakers' codes and the table's arrangement have no effect on the shuffles. Renaming a form may deal other shuffles, which can move p and so the verdict.
- **Unequal chances.** The shuffles deal marks, and take no account of how many chances each one rests on. But a cell with few chances is likelier to read absent or used, and one with many to read variable. So if some speakers talk more, or some forms come up more, the marks can form a ladder though everyone uses every form at the same rate. That can make **both** kinds of p small: in made-up studies of 100 speakers and 10 forms, all at 15% with 5 to 125 chances a cell, both said “would seldom” in 8 of 20. Even 10 to 19 chances misled the shuffles by speaker in 9 of 20. So that verdict comes with a caution whenever the known cells don't all have the same number of chances, which gives their fewest and most. It doesn't say how far p is off. To rule this out, count the same number of chances in every cell.
- **Questions.** A mark is possible for an unknown cell if adding exactly the chances that it needs could give that mark. The cell tests the order if a possible mark would be an exception, but would fit a rival order in which that form is moved. The cells where the order's lead over such a rival is least come first. “The order predicts” lists every mark that would fit, or says “nothing” if no possible mark would be an exception. Enter takes the new uses and chances, and adds them to the cell's count. To correct a slip, press `u`, or type the whole count on the Table page, where it replaces the old one. In a very large study the list takes a while, up to a few minutes at the limits, and again after each answer. The page then shows how far it has got, and you can leave it or quit.

## What's proved
These hold for every study. They don't say that the program never crashes, or how long it takes. Each proof starts at the action that a key calls, and stops before the screen. So which key calls which action, on which cell, and how the result is drawn, are only tested.

- **Marks.** A cell is unknown exactly when it has too few chances, and an unknown cell is never an exception. Any other is absent, variable or used just as the cutoffs say, with no rounding.
- **Steps.** No step has fewer exceptions than the one that a speaker is placed on, for the displayed order. A tie goes to the lowest step, and then to the reading that expects the fewest used forms.
- **The table's text.** A cell has its own mark or count, in brackets exactly when it breaks the speaker's step. Step is that step, with `~` exactly when another ties. Exc. is the number of the row's cells in brackets, counting those that have scrolled off. The bar comes after as many forms as the step has taken up. A speaker with no known cell has `?` and no bar. Which symbol stands for which mark is only tested.
- **Rearranging.** `r`, `s`, `<` and `>` change no count or cutoff, and drop or repeat no speaker or form.
- **A better order.** `r` never leaves more exceptions, and only moves forms if that leaves fewer. That's checked on every call, by counting the exceptions in the order that the search found. How good an order it finds is only tested.
- **Edits.** Setting or clearing a count changes that cell and no other. A question's answer goes to that question's cell, which then has exactly the uses and chances that it had plus the new ones, and no other cell changes. Adding, renaming or removing a speaker or a form, or setting the cutoffs, leaves every other count as it was. Counts follow a new name, and never come back with an old one. An answer that's refused leaves the study as it was. Reading what's typed, and accepting every valid answer, are only tested.
- **A spreadsheet's rows.** Counting a coded row adds exactly its uses and chances to its own cell, and changes no other. An uncoded row changes no cell, and is counted as skipped. Splitting the file into rows, counting each of them once, what their values mean, and which files are refused, are only tested.
- **Bringing it in.** `a` adds exactly the counts that were read for the preview to their cells, unless a sum is too large to keep, and then it changes nothing. `r` gives those cells exactly those counts. Every other cell and the cutoffs stay. The new names on show are just those that the study lacks, and they go last, with nothing else moved. Their order among themselves, and the totals on show, are only tested.
- **A spreadsheet's limits.** A file that has been read is shown exactly when its new names keep to the limits, and otherwise nothing changes. `a` and `r` never take a study past a limit, or further past one. The reason's wording is only tested.
- **The written table.** A cell's text is its own mark, in brackets exactly when it breaks the speaker's step, or is empty if it wasn't asked. Where that text lands in the file, the other columns, and that no name runs as a formula, are only tested. The table is only written by the library's call that refuses a name that's taken. On a disk that has no hard links, such as some shared folders, that call may miss a file that's created in the same instant.
- **Undo.** Every change keeps the study that it replaces, up to 1,000 of them, and `u` brings back the latest one exactly. `u` in turn keeps the study that it replaces, and `U` brings back the latest of those exactly, as a change that can be undone again. A new change drops them, and nothing else does.
- **Questions.** Once their page shows a list, it's the one for the present study and order, whatever has just changed, and whether it came at once or in steps. It has each unknown cell once and no other, with the chances that it still needs. The answer that a question's rival rests on is one that those chances could give. What the order predicts, its lead, the ranking, that no rival is missed, and that the work gets done, are only tested.
- **Shuffles.** They're never left over from other counts or cutoffs. Rearranging the table or renaming a speaker leaves the shuffled tables as they were. But p is for the displayed order, so moving a form can change it. A shuffled table counts against the ladder if it fits as well as the displayed order, or as well as the order that the search finds in your table. A deal by speaker leaves each speaker just the marks that they had, with their unknown cells in place. That the right marks are gathered, the deal by form, and that every deal is equally likely, are only tested.
- **The caution.** Its two numbers are the fewest and the most chances among the known cells, and there are none exactly when all of those have the same. That it's shown with just that verdict, for the present study, and stays in view, are only tested.
- **Switching.** Results from the two kinds are never mixed, and each kind's are the same whenever and however often you've switched. `o` changes nothing else, so there's nothing to save or undo, and no other action changes the kind. That each kind uses its own deal, and not the other's, is only tested.
- **Saving.** A change that's handed over for saving stays due until a save begins, which takes the latest study. A save only counts as done, and clears the warning, if that study was written. The file is only written after a check that it still holds what this program last read or tried to write. Another program's write in the instant after that check can be missed. A save that fails always goes on to try the copy. The copy is only removed after a save has succeeded, and after a check that it still holds what this run wrote. That each change is handed over, that it does get saved or warned of, what the copy holds, and that the file reads back the same, are only tested.

## What's only tested
- The drawn table. After random keys, at random sizes, it's read back from the screen and compared with a slow model: the headings, cells, colors, bars, Step and Exc. columns and totals. The other pages, and names that are long or not ASCII, are tested by examples. So are the prompts and the warning about saving, down to a screen of 40 by 10.
- Spreadsheets. Random files of both kinds, with random quoting, spaces, separators and line endings, are compared with the rows that they were made from. The written table is compared with the same slow model as the drawn one. Files of 200,000 rows go through the built program, with two seconds each to read them, bring them in and write the table, up to 10,000 speakers by 1,000 forms. Searching, shuffling and listing questions take far longer at that size.
- That keys work while shuffles or questions are being worked out. In the built program each has five seconds, up to 10,000 speakers by 1,000 forms. Only `r` holds keys up for the whole of its search.
- The search. It finds an order with no exceptions whenever there is one, but otherwise isn't sure to find the best of all orders. It's tested on perfect ladders with unknown cells, against trying every order on small tables, and on a planted ladder of 1,000 speakers and 60 forms.
- The order that the speakers are sorted into.
- For both kinds of shuffle, that the dealing is fair, that each gets the real table's search, and the p-value and its verdict. That includes that noise seldom passes for a ladder, nor speakers with orders of their own for agreeing on one. That the results by form are still what they were is tested on two studies.
- The caution and the verdict, after random edits, on screens from 80 by 12 up.
- Each question's prediction and lead, against trying every possible answer and every move, and their ranking.
- Loading and saving, including each kind of change, a long calculation just after one, a failing or full disk, a kill, a frozen terminal, Ctrl-Z, an edit by hand, two copies of the program on one file, and the copy that's kept when saving fails.
