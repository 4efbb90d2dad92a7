# Who Says It Which Way
A full-screen terminal table of speakers against speech forms. You enter how often each speaker used each form, and how many chances they had. It marks each cell as used, variable, absent or unknown, looks for a ladder in which using one form implies using the ones before it, and marks the exceptions. It also compares the fit with shuffled data, and lists the questions that would best test the order.

    stet build
    cp examples/city.json /tmp/city.json    # made-up data
    tmp/main /tmp/city.json

Press `r` to find the staircase, and Tab for the shuffles and the questions. `?` lists the keys, and `q` quits.

To start your own study, name a file that doesn't exist yet. Add forms with `f` and speakers with `n`, and type counts such as `3/10` and Enter. Changes are saved as you go, in JSON. Try an order of your own with `<` and `>`.

## Reading it
                        glottal                   th-     was   man as  this is
    Speaker  Step Exc.   stop   be like  innit  fronti… levell… pronoun   me
    S9         4    1      ●       ●       ·       ◐   ┃   ○       ○      [◐]
    S6         3           ●       ●       ◐   ┃   ○       ○       ○       ○
    S8         2~          ●       ◐   ┃   ?       ○       ○       ○       ○

- **Table.** A row should read used `●`, then variable `◐`, then absent `○`. The step is how many forms the speaker has taken up, and `~` means that another step fits as well. Brackets mark an exception. `?` had too few chances, and `·` wasn't asked. `t` sets the cutoffs. The fit is the share of known cells that aren't exceptions.
- **Shuffles.** Each form's known marks are dealt out again among the same speakers, 999 times, and each such table gets its own search. A small p says that the forms hang together more than chance would have them. It doesn't say that your order is the only good one.
- **Questions.** An unknown cell tests the order if some answer would be an exception, but would fit a rival order in which that form is moved. The cells where the order's lead over such a rival is least come first. Enter takes the answer.

## What's proved
- A cell is unknown exactly when it has too few chances, and an unknown cell is never an exception. Any other is absent, variable or used just as the cutoffs say, with no rounding.
- No step has fewer exceptions than the one that a speaker is placed on, for the displayed order, and their count is the number of their cells that are exceptions.
- Rearranging, sorting the speakers and moving a form change no count or cutoff, and drop or repeat no speaker or form. Setting a count changes that cell and no other.
- Each question is about an unknown cell.

An order that `r` proposes is checked on every call: its exceptions are counted afresh, and it's only taken if there are fewer.

## What's only tested
- The search, which isn't sure to find the best of all orders. It's tested against trying every order on small tables, and on a planted ladder of 1,000 speakers and 60 forms.
- How ties between steps are broken and listed, and the order of the speakers.
- The shuffles and the p-value, including that noise seldom passes for a ladder.
- That every unknown cell has a question, and their ranking, against trying every answer and move.
- Renaming, removing, undo, the keys and everything that's drawn.
- Loading and saving, including a failing disk, a kill, and two copies on one file.
