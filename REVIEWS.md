# Reviews

## 2027-01-09, at 717b9a9
Two bugs, both only in very large studies that the limits allow. I found none at ordinary sizes.

### Bug 1. A change is lost without warning if the terminal closes during a long calculation
**Input.** Make a spreadsheet of 200 speakers and 1,000 forms:

    python3 -c "
    import random
    r = random.Random(1)
    print('speaker,form,uses,chances')
    for s in range(200):
        for f in range(1000): print(f'S{s},form{f},{r.choice([0, 5, 10])},10')" > t.csv

Start a new study, bring the file in with `i` and `a`, and wait for the save. Type `3/7` and Enter,
and a tenth of a second later press Tab. A second after that, close the terminal.

**The right answer.** The study's file has 3/7 in the first cell, or else there's an
unsaved-1.json that has. NOTES.md's rule 7 says that what I entered is saved or I'm told that it
isn't. It also says that a change is saved within about a quarter of a second, and when the program
ends. It warns that a key waits for a shuffle, but not that a save does.

**What it did.** It ended 5 s later. The file still had 0/10, and there was no warning and no copy.
On a ladder with 2% noise and its forms out of order, I saw the same:
- with SIGTERM or SIGHUP, which print only the runtime's “the grace period after a signal ran out”
- with `r` in place of Tab
- at 1,000 speakers by 300 forms, but not at 200 by 25 or 10,000 by 100
- with no quick keys at all. At 200 by 1,000, press `r` on the Shuffles page. “Exceptions went from
  54241 to 3959” appears, but the file is only written 15 s later. Closing the terminal a second
  after that notice lost the new order.

### Bug 2. At the limits, the Questions page freezes for two minutes, and again after each answer
**Input.** A spreadsheet of 10,000 speakers and 1,000 forms, with 20 counts for each speaker:

    python3 -c "
    print('speaker,form,uses,chances')
    for n in range(200000): print(f'S{n // 20},form{n % 1000},{10 * (n % 3 > 0)},10')" > t.csv

Bring it into a new study, and press Tab twice. Then press Enter, and answer `5/5`.

**The right answer.** The first questions, or some sign of progress, within seconds, and a program
that can be stopped meanwhile. The owner chose these limits, and a table of this size is brought in
within a second. No page warns that the questions are slow.

**What it did.** The list came after 125 s, and took 1.8 GB. The one answer took another 127 s, and
a Ctrl-C had to wait for it. Tab can't reach the Help page without passing this one. At 1,000 by
1,000 the list takes 12 s, and at 2,000 by 200 about 1 s.

### For the owner to decide
- **One form can make both p small, though speakers agree on no order of the rest.** Take the study
  of four forms in which nine speakers use all, nine use none, and six each use a different pair.
  By speaker, p = 1.000. Add a fifth form that's absent for everyone, and press `r`. Now p = 0.001
  by form and 0.004 by speaker, and both say “would seldom”. A form that everyone uses does the
  same. The shuffles are as the ticket asks, and README.md only says that a fixed order *needs* both.
  But a team could well take both as enough. Should such forms be left out, or be warned of?
- **The shuffles can't be used near the limits,** as NOTES.md hints. At 200 by 1,000, one of the 999
  takes about 15 s, and every key waits for it. `r` takes over half a minute there. Should the
  limits be lower, or should the page say how long it will take?
- **A read-only study is changed all the same,** without a word, and stays read-only. (I ran it as
  root.) A second hard link to the study keeps the old contents.
- **Names that look alike are kept apart,** as NOTES.md says: “é” as one character or as two, or
  `S1` with a zero-width space after it. The preview then lists what seems to be the same name.
  R's `NA` in the speaker's column of a coded row becomes a speaker called NA.

### What I tried
All of it was in the built program, on a real terminal.
- 25 random small studies against a separate model that tries every step and order. The order that
  `r` found, and every cell of the written table, were right. Both kinds' averages and p agreed to
  within chance.
- Typing ahead, pasting, Tab in a prompt, answering a question and undoing it, and screens from 1
  by 1 to 300 by 100.
- Study files that were empty, cut short, behind a link, deleted while open or in a missing folder,
  or that had repeated or unknown fields. Each was saved, refused or warned of as it should be.
- Spreadsheets with a byte order mark, semicolons, UTF-16, old Mac line ends, notes over several
  lines, a quote cut short, the same content twice, the largest counts, control characters, wide and
  very long names, and names like formulas. I also tried a pipe in a spreadsheet's place.
- Opening, editing and saving up to a million counts, which took a few seconds at most.
