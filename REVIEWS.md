# Reviews

## 2027-01-06, at a9103ae: no bug found

What I tried, on the built program:
- About 8,000 random runs that mix `--have`, `--offer` and `--width`, against a separate model in
  Python that lists every stamp. They had every separator and spelling, byte-order marks, numbers up
  to the largest, and stray characters. Every list, exit code, position and needed width agreed.
- Odd text by hand: headings, bullets, `12a,b`, `1990-95`, UTF-16, and doubled byte-order marks.
- Odd arguments: bad, missing and repeated widths, and names that are empty, look like options or
  aren't UTF-8.
- Links, folders, pipes, a file replaced during a run, a character split between two reads, closed
  input and output, a full disk, and the command piped into itself.
- A million entries, alone, wrapped and against another million, each in under 2 s. Entries of ten
  million characters, and 20,000 `--have` options, took under a second.

### For the owner to decide

README.md or NOTES.md allows each of these, so none counts as a bug. But each one loses or adds
stamps with exit code 0 and no warning. The worst is first.

1. **Saving over the list destroys it.** After `wantlist wants.txt > wants.txt`, the file is one
   empty line. The shell empties it before the command starts, and README.md warns of that. Do you
   want an option that saves in place safely?
2. **A prefix doesn't carry on to the next entry.** `C1, 2, 5-7` gives `2,5-7,C1`. A collector or a
   dealer who writes lists that way means C1, C2 and C5-7.
3. **A comma inside a number splits it.** `1-1,200` gives `1,200`, which looks like one number but is
   stamps 1 and 200. The other 1,198 are lost. A list that the command prints can look just the
   same, so rejecting these would need a change of notation.
4. **A last line with no line break is taken as complete.** `cat` of a file that holds `1-3`, with no
   line break, and one that holds `7` gives `1-37`. A file cut short from `1-250` to `1-25` is
   accepted too.
5. **`/dev/stdin` gets past the rule that only one list comes from standard input.** With `1-10` in
   wants.txt, `echo 5 | wantlist --have /dev/stdin --offer - wants.txt` reads the pipe twice, and
   takes the offer as empty. `cat wants.txt | wantlist --offer /dev/stdin` prints an empty line in
   the same way. With `-` in place of `/dev/stdin`, both are refused.

A small thing: `--help` says of `--have` and `--offer` that `-` is "for standard input or output".
It's only ever input.
