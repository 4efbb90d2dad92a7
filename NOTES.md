# Notes

## Open questions about the spec
None.

## Rules that must always hold
1. A form with too few chances to occur stays unknown. It never counts as absent, or as an exception.
2. Each speaker is placed at the step with the fewest exceptions for the displayed order, and the cells that are marked are those exceptions.
3. Rearranging the table never changes anyone's counts, and never drops or repeats a speaker or a form. Asking for a better order never gives me one with more exceptions.
4. The shuffled tables get as good a search as mine, so noise doesn't pass for a ladder. Where unequal chances could make it pass, I'm cautioned.
5. The shuffles on show are of one kind alone. Renaming speakers, rearranging the table or switching the kind never changes either kind's shuffles, and switching never changes the study.
6. I'm only told to ask about what's still unknown, and about all of it. A question is only ranked or explained by an answer that the chances it asks for could give.
7. I'm never shown a caution or a list of questions that's left over from an earlier state of the study.
8. An edit changes only the counts that it's about. Answering a question adds exactly what I typed to that one cell, and loses nothing that it had.
9. Undo brings back the study just as it was, and `u` and then `U` leave it exactly as it was.
10. What I entered is saved, or else I'm told that it isn't and it's kept in a copy, even if the terminal closes or freezes, or a signal comes while the program is busy. A run leaves one copy at most.
11. A study's file that can't be read, or that someone else has changed, is never overwritten. Nor is another run's copy overwritten or removed, and neither `i` nor `e` ever changes an existing spreadsheet.
12. A spreadsheet goes in whole or not at all, and I get what I was shown, even if the file has changed meanwhile. Every coded row counts exactly once, in its own cell, and an uncoded one never counts as a chance.
13. A spreadsheet never brings a study's 10,001st speaker or its 1,001st form, or any after those. Nothing else is limited.
14. The written table agrees with the screen, and no name in it runs as a formula.

## Other rules

### The table
- A step takes up the first few forms, and any number of the last of those may still be variable. So a variable form to the left of a used one is an exception.
- When one step can be read in two ways, the reading that expects the fewest forms to be used wins. So variable, used, variable is on step 3 with its second cell marked, and isn't shown as tied.
- A speaker with no known cell has no step, and is sorted last. The others are sorted by step, then by how many forms their step expects to be used, and then by fewest exceptions.
- Rows and columns only move when asked to, so the table holds still while counts are entered.
- A percentage is shown rounded down, but a mark goes by the exact count. So 21/209 shows as 10.0%, and is variable.
- A cell, a number or a name that the screen's edge cuts short in the table ends in `…`.

### Entries and undo
- Each study has its own cutoffs, which start as: known from 5 chances, absent up to 10%, and used from 90%.
- A count of 0/0 is allowed, and is unknown.
- A speaker who's given no code gets a free one, such as S7. Codes and names are compared exactly, apart from the spaces around what's typed.
- Undo only goes back through this run's changes. Each answer to a question is one of them, even 0/0. Any other entry that changes nothing isn't, and nor is a spreadsheet that changes nothing, which says so.
- `u` and `U` both say what they did, on every page, and put the cursor where the change was made.
- Keys that are typed while `r` is searching wait for it. If the program is stopped meanwhile, they haven't been entered, and the search is lost.

### Shuffles
- If the displayed order beats what the search finds, it's counted as the search's, since the shuffled tables had no help by hand.
- Only the kind on show is being shuffled. The other keeps what it has so far, until the study changes.
- No key waits for a shuffle. With 1,000 forms one can take many seconds, and it starts again if the page is left or the kind is switched meanwhile.

### Questions
- Among questions with the same lead, those that fewer answers would fit come first, and then those that need fewer chances. That counts every mark that would fit, possible or not, as “The order predicts” does. Questions with no lead come last, with those that need fewest chances first.
- The list comes at once if speakers × forms × (forms + 50) is at most 30 million, as at 10,000 by 30 or 200 by 300. Otherwise no question can be selected or answered until the list is whole, and leaving the page or changing the study starts it again.
- An answer has to be a valid count by itself, and is refused if the sum is too large to keep. Its prompt starts empty and shows the count so far, and the new count and its mark are shown afterwards.
- While a question is being answered, the selection stays on it.

### Saving
- A change is saved within about a quarter of a second, plus the time to write it, whatever is pressed next. The program waits for that before it ends or Ctrl-Z suspends it, but for no more than five seconds after a signal.
- A save that fails is tried again. If it still fails at the end, the exit code is 1, unless a signal ended the program.
- The copy is made as soon as a save fails, under the first free one of unsaved-1.json, unsaved-2.json and so on. If someone edits or removes it, it's no longer this run's, and another is made.
- A file with a field that the program doesn't know is refused, since saving would drop it.

### Spreadsheets
- A spreadsheet's name has to end in `.csv`, in lower case, and can't have a slash. It may be a link to another .csv file in the working folder, but not to anything else.
- A spreadsheet has the headings of both kinds only if it has all of `used`, `uses` and `chances`. Beside `used`, one of the other two is just another column.
- A row is blank if all of its cells are, however many it has, and blank rows may come before the headings. A row of tokens with just a note is uncoded. Tallies have no uncoded rows, so a blank or NA there is refused.
- A bad row's line is the line of the file on which that row starts, counting blank lines and line breaks inside quotes.
- A line break at either end of a name isn't a space, so it's refused too. A quote in a cell that isn't quoted is broken quoting, even in a column that's ignored.
- A study that's already past a limit still takes a spreadsheet that brings no new name of that sort. A file that breaks both limits is refused for its speakers.
- A tally of 0/0 is a row that counts, and a cell with 0/0 already has a count. Only each cell's sum has to be small enough to keep, and not the file's total.
- While a file is on show, only `a`, `r`, Esc and the keys that scroll do anything, apart from Ctrl-C and Ctrl-Z. When `a` is refused, the file stays on show, so that `r` or Esc can follow.
- The written table has commas and CR LF. A name that starts with `=`, `+`, `-` or `@` gets a `'` before that sign. So does such a sign after a semicolon, a tab or a line break, where a spreadsheet may start a new cell.

### The screen
- On a small screen the page gives up its room first, so the prompt and the warning about saving stay in view. At 80 columns, the table and the list of questions need 12 rows. From 80 by 12 up, with no warning about saving, the Shuffles page keeps its kind, p, verdict and caution in view.
- The help scrolls by the arrows, `j`, `k`, Page Up and Page Down.
