# Reviews

## 2027-01-06, at a9103ae: no bug found

What I tried, on the built program:
- About 8,000 random runs that mix `--have`, `--offer` and `--width`, against a separate model in
  Python that lists every stamp. They had every separator and spelling, byte-order marks, numbers up
  to the largest, and stray characters. Every list, exit code, position and needed width agreed.
- Odd text by hand: headings, bullets, `12a,b`, `1990-95`, UTF-16, and doubled byte-order marks.
- Odd arguments: bad, missing and repeated widths, and names that are empty, look like options or
  aren't UTF-8.
- Links, folders, pipes, a file replaced during a run, a character split between two reads, closed
  input and output, a full disk, and the command piped into itself.
- A million entries, alone, wrapped and against another million, each in under 2 s. Entries of ten
  million characters, and 20,000 `--have` options, took under a second.

### For the owner to decide

README.md or NOTES.md allows each of these, so none counts as a bug. But each one loses or adds
stamps with exit code 0 and no warning. The worst is first.

1. **Saving over the list destroys it.** After `wantlist wants.txt > wants.txt`, the file is one
   empty line. The shell empties it before the command starts, and README.md warns of that. Do you
   want an option that saves in place safely?
2. **A prefix doesn't carry on to the next entry.** `C1, 2, 5-7` gives `2,5-7,C1`. A collector or a
   dealer who writes lists that way means C1, C2 and C5-7.
3. **A comma inside a number splits it.** `1-1,200` gives `1,200`, which looks like one number but is
   stamps 1 and 200. The other 1,198 are lost. A list that the command prints can look just the
   same, so rejecting these would need a change of notation.
4. **A last line with no line break is taken as complete.** `cat` of a file that holds `1-3`, with no
   line break, and one that holds `7` gives `1-37`. A file cut short from `1-250` to `1-25` is
   accepted too.
5. **`/dev/stdin` gets past the rule that only one list comes from standard input.** With `1-10` in
   wants.txt, `echo 5 | wantlist --have /dev/stdin --offer - wants.txt` reads the pipe twice, and
   takes the offer as empty. `cat wants.txt | wantlist --offer /dev/stdin` prints an empty line in
   the same way. With `-` in place of `/dev/stdin`, both are refused.

A small thing: `--help` says of `--have` and `--offer` that `-` is "for standard input or output".
It's only ever input.

## 2027-01-06, at 750355d: no bug found

A second review of the same code, which looked where the first didn't. What I tried:
- The release that README.md says to build, in 2,000 random runs against a new model in Python. They
  had lists of up to 1,500 entries, prefixes of up to 24 letters, numbers around 2^31, 2^32, 2^53
  and 2^63, and widths from 62 to 1000. Every list and exit code agreed.
- A real terminal: typing, pasting, Ctrl-D in the middle of a line, and hanging up.
- Streams that don't block, are partly read, are reset, or stall for two minutes, named pipes, a
  limit on the output's size, and signals while it reads or prints. A failed read or write never
  gave exit code 0.
- `--have=FILE`, `--`, wildcards, files named `-`, `help` or `a,b`, and odd file names in messages.
- Text from spreadsheets and price lists, with quantities, face values and empty cells.
- Speed on awkward input: orders that upset a sort, a million prefixes, nested ranges, and millions
  of blanks, dashes, marks or bad bytes, each in under 2 s. Ten million entries took 6 s and 1 GB.
  A mistake at the end of a 4.4 GB line had the right column.

### For the owner to decide

The first review's five questions are still open. Each of these also loses or adds stamps with exit
code 0. I don't count them as bugs, since the answer is right for the text and the arguments that
reach the command. The worst is first.

6. **A long line that's pasted at the terminal is cut short.** Run `wantlist` with no FILE, paste
   the line that `seq -s, 10000 2 11998` prints, and press Enter and Ctrl-D. Of its 1,000 stamps, 318
   are lost, and stamp 113 is added, which is the start of 11364. The whole line shows on the screen,
   but a Linux terminal passes on only its first 4,095 bytes, as it does to `cat`. The command's own
   output is one line, so a list of about 700 entries can be hit when it's pasted back. A file, a pipe
   or the same list at `--width 80` is safe. Nothing in README.md or NOTES.md mentions this. Should
   the command refuse such a line from a terminal, or README.md warn of it?
7. **In a pipe, a rejection turns into an empty list.** With `9-8` in bought.txt, this prints the
   rejection, but goes on to replace wants.txt with an empty line:

       wantlist --have bought.txt wants.txt | wantlist --width 40 > wants.new && mv wants.new wants.txt

   The second run takes no input at all as an empty list. README.md's own way to save, which has no
   pipe, is safe. Should input with no bytes be refused? The command never prints that as a list.
8. **A second file after one option becomes the want list.** With `2,3` in b1.txt and `4,99` in
   b2.txt, `echo 1-10 | wantlist --have b1.txt b2.txt` prints `4,99`, where `1,5-10` was meant. The
   piped list is never read. `--have b*.txt` does the same if it matches two files. With the want
   list named as FILE, it's refused.
9. **Other columns of a pasted table are read as stamps.** A row of `12`, `-` and `30` with tabs
   between them, where the dash is an empty cell, gives `12-30`. Quantities, as in `12 x2, 15 x3`,
   give `12,15,X2-3`, and face values, as in `12 5c, 13 10c`, give `5c,10c,12-13`. Should a tab beside
   a dash be rejected? The other two can't be told from real stamps.
