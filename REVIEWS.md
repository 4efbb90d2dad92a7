# Reviews

## 2027-01-09, at 717b9a9
Two bugs, both only in very large studies that the limits allow. I found none at ordinary sizes.

### Bug 1. A change is lost without warning if the terminal closes during a long calculation
**Input.** Make a spreadsheet of 200 speakers and 1,000 forms:

    python3 -c "
    import random
    r = random.Random(1)
    print('speaker,form,uses,chances')
    for s in range(200):
        for f in range(1000): print(f'S{s},form{f},{r.choice([0, 5, 10])},10')" > t.csv

Start a new study, bring the file in with `i` and `a`, and wait for the save. Type `3/7` and Enter,
and a tenth of a second later press Tab. A second after that, close the terminal.

**The right answer.** The study's file has 3/7 in the first cell, or else there's an
unsaved-1.json that has. NOTES.md's rule 7 says that what I entered is saved or I'm told that it
isn't. It also says that a change is saved within about a quarter of a second, and when the program
ends. It warns that a key waits for a shuffle, but not that a save does.

**What it did.** It ended 5 s later. The file still had 0/10, and there was no warning and no copy.
On a ladder with 2% noise and its forms out of order, I saw the same:
- with SIGTERM or SIGHUP, which print only the runtime's “the grace period after a signal ran out”
- with `r` in place of Tab
- at 1,000 speakers by 300 forms, but not at 200 by 25 or 10,000 by 100
- with no quick keys at all. At 200 by 1,000, press `r` on the Shuffles page. “Exceptions went from
  54241 to 3959” appears, but the file is only written 15 s later. Closing the terminal a second
  after that notice lost the new order.

### Bug 2. At the limits, the Questions page freezes for two minutes, and again after each answer
**Input.** A spreadsheet of 10,000 speakers and 1,000 forms, with 20 counts for each speaker:

    python3 -c "
    print('speaker,form,uses,chances')
    for n in range(200000): print(f'S{n // 20},form{n % 1000},{10 * (n % 3 > 0)},10')" > t.csv

Bring it into a new study, and press Tab twice. Then press Enter, and answer `5/5`.

**The right answer.** The first questions, or some sign of progress, within seconds, and a program
that can be stopped meanwhile. The owner chose these limits, and a table of this size is brought in
within a second. No page warns that the questions are slow.

**What it did.** The list came after 125 s, and took 1.8 GB. The one answer took another 127 s, and
a Ctrl-C had to wait for it. Tab can't reach the Help page without passing this one. At 1,000 by
1,000 the list takes 12 s, and at 2,000 by 200 about 1 s.

### For the owner to decide
- **One form can make both p small, though speakers agree on no order of the rest.** Take the study
  of four forms in which nine speakers use all, nine use none, and six each use a different pair.
  By speaker, p = 1.000. Add a fifth form that's absent for everyone, and press `r`. Now p = 0.001
  by form and 0.004 by speaker, and both say “would seldom”. A form that everyone uses does the
  same. The shuffles are as the ticket asks, and README.md only says that a fixed order *needs* both.
  But a team could well take both as enough. Should such forms be left out, or be warned of?
- **The shuffles can't be used near the limits,** as NOTES.md hints. At 200 by 1,000, one of the 999
  takes about 15 s, and every key waits for it. `r` takes over half a minute there. Should the
  limits be lower, or should the page say how long it will take?
- **A read-only study is changed all the same,** without a word, and stays read-only. (I ran it as
  root.) A second hard link to the study keeps the old contents.
- **Names that look alike are kept apart,** as NOTES.md says: “é” as one character or as two, or
  `S1` with a zero-width space after it. The preview then lists what seems to be the same name.
  R's `NA` in the speaker's column of a coded row becomes a speaker called NA.

### What I tried
All of it was in the built program, on a real terminal.
- 25 random small studies against a separate model that tries every step and order. The order that
  `r` found, and every cell of the written table, were right. Both kinds' averages and p agreed to
  within chance.
- Typing ahead, pasting, Tab in a prompt, answering a question and undoing it, and screens from 1
  by 1 to 300 by 100.
- Study files that were empty, cut short, behind a link, deleted while open or in a missing folder,
  or that had repeated or unknown fields. Each was saved, refused or warned of as it should be.
- Spreadsheets with a byte order mark, semicolons, UTF-16, old Mac line ends, notes over several
  lines, a quote cut short, the same content twice, the largest counts, control characters, wide and
  very long names, and names like formulas. I also tried a pipe in a spreadsheet's place.
- Opening, editing and saving up to a million counts, which took a few seconds at most.

## 2027-01-09, a second review, at 948f00e
This one looked where the first didn't. I found one bug, which is rare. The first point for the owner
probably matters more. The code hasn't changed, so the two bugs above are still open.

### Bug 3. Unsaved work gets no copy if a signal comes while the terminal is frozen
**Input.** Someone else changes the study's file, so that “Not saved” appears at my next count. The
terminal then stops taking output, as over a hung connection, and the program gets SIGTERM, as at a
shutdown. Run this from the project's top, after `stet build`:

    import fcntl, os, pty, shutil, struct, termios, time
    shutil.copy('examples/city.json', 's.json')
    pid, keys = pty.fork()
    if pid == 0: os.execv('tmp/main', ['main', 's.json'])
    fcntl.ioctl(keys, termios.TIOCSWINSZ, struct.pack('4H', 24, 80, 0, 0))
    time.sleep(1); print(file=open('s.json', 'a'), flush=True)  # someone else's edit
    os.write(keys, b'3/7\r'); time.sleep(1)
    for _ in range(100): os.write(keys, b'v'); time.sleep(0.05)  # output that's never read
    os.kill(pid, 15); os.waitpid(pid, 0)

**The right answer.** An unsaved-1.json with 3/7 in the first cell. NOTES.md and README.md promise
that copy when the program ends, and the disk has room. Without the line that presses `v`, it's there.

**What it did.** It ended 12 s after the signal, with no copy, so all that was entered since the
other edit was lost. SIGHUP does the same. Closing the frozen terminal does leave the copy.

### For the owner to decide
- **Unequal chances can make pure noise pass both kinds of shuffle.** Here every speaker uses every
  form at the same rate, 15%. Only the chances differ, from 5 to 125, as when some people talk more
  and some forms come up more:

      python3 -c "
      import random
      r = random.Random(2)
      print('speaker,form,used')
      for s in range(100):
          for f in range(10):
              for _ in range(5 * (1 + s % 5) * (1 + f // 2)): print(f'S{s},f{f},{int(r.random() < 0.15)}')" > t.csv

  Bring it in and press `r`. Both kinds give p = 0.001 and “would seldom”. With seeds 1 to 40, by
  speaker said so 37 times, by form 15 times, and both 14 times. With 45 chances in every cell, it
  was 0, 2 and 0 times. A cell with few chances often reads absent at that rate, and one with many
  reads variable. The shuffles deal marks, as the ticket asks, so I don't call it a bug. But NOTES.md's
  rule 5 aims that “noise doesn't pass for a ladder”, and nothing warns of this. Should the page or
  README.md warn of it, or should the shuffles allow for the chances?
- **A stray `u` drops an entry for good, without a word.** There's no redo and no notice, and it's
  saved at once. Type `3/7` and Enter, then `?` and `u`. The help doesn't change, but the count is
  gone from the file. Should `u` say what it took back, or be reversible?
- **While “Not saved” is up, the work is only in memory.** After someone else's edit, the copy waits
  for the program's end, so a kill or a power cut loses all of it. Should it be kept as I go?
- **Removing or renaming forms in a large study takes gigabytes.** With bug 1's file, removing 200
  forms by `D` took the program from 0.1 GB to 3.1 GB, and renaming 100 by `F` took it to 1.7 GB.
- **The Questions page can be misread.** At 80 columns, Hackney_F01 and Hackney_F02 are both listed
  as `Hackney_…`, and only the selected one is spelled out. And “that's an exception” only means
  that the row gains one: answer the first question of examples/city.json with 3/5, and the new
  brackets go on the next form.
- **At 80 by 12, the Shuffles page can lose its verdict,** as with examples/city.json before `r`. The
  p stays in view, with a `…`.

### What I tried
All of it was in the built program, on a pseudo-terminal. Apart from the above, it was all right.
- 60 random sessions of 250 steps, typed ahead at four heights of screen, against a separate model of
  the saved file. They mixed edits, renaming, removal, cutoffs, sorting, spreadsheets, undo, and
  answers to questions that the model ranked for itself.
- Ctrl-Z and then `fg`, `bg`, `kill`, `exit` or a closed terminal, and four signals, each with and
  without someone else's edit. Two copies saving at once, 30 times. A kill around a save, 40 times.
  The working folder renamed or deleted, odd file names, a dangling link, and the file's mode and owner.
- 174 names with IPA, other scripts, joiners, and odd spaces and controls. 30 odd spreadsheets, such
  as R's and pandas', two joined end to end, and bad rows after blank lines. One of 2 million rows.
- `r` on 48 planted ladders with up to 85% of the cells unknown. It never did worse than the planted
  order. Shuffling takes about 5 s at 200 speakers by 25 forms, and 15 to 20 s at 200 by 60.
