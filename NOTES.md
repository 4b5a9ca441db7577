# Notes

## Open questions about the spec
- Is it enough that rule 15 holds only for a line that's left as the terminal cut it? If I paste a
  long line and press Backspace before Enter, 4,094 bytes arrive, just as if I had typed only those,
  and I get a list. To catch that, the command would have to refuse shorter lines too, or take over
  line editing from the terminal. For now README.md warns of it.

## Rules that must always hold
1. A stamp is in the result exactly when my want list names it, no `--have` list names it, and, if
   there are `--offer` lists, one of them names it. No other stamp is added or lost.
2. A range of plain numbers never takes in a variety, and a variety never brings in its plain stamp
   or another variety.
3. Two lists that name the same stamps come out identical, at the same width.
4. Running the command on its own output, at the same width, changes nothing.
5. The output is sorted by prefix, number and suffix, and no way to write the list is shorter.
6. A backward or ambiguous range is never guessed at. I'm told where it is, and get no list.
7. A list with no-break spaces gets the same answer as that list with plain spaces, a rejection's
   position included.
8. If I join accepted lists that each end with a line break, the result is accepted, and names
   exactly the stamps that they name between them.
9. The entry that a rejection quotes is shown in printable ASCII alone.
10. Whatever the other list is, the results of `--have` and of `--offer` with it share no stamp, and
    between them name exactly my want list's stamps.
11. If any list is rejected or can't be read, I get no list.
12. No line of the list is longer than the width that I gave.
13. `--width` only puts line breaks in place of commas, and without it the list is one line.
14. If a run fails and prints nothing, a run that reads from it through standard input fails too.
15. A line that the terminal cut short never gives me a list.

## Other rules that a user would notice
- Input is UTF-8. An entry that holds other bytes is rejected like any other bad entry, and
  they show as `<U+FFFD>`.
- A line break is LF, CR LF or a CR alone, both between entries and in a position. Columns count
  characters from 1, and a tab is one column. CR, a byte-order mark and LF are two line breaks.
- An entry with several problems is told of one. Its dashes are checked first, then each end from
  left to right, and then whether the ends clash. A range that's ambiguous is never called backward.
- A message quotes up to 60 bytes of the bad entry. They're counted once en dashes are hyphens and
  no-break spaces are spaces, and before code points and control characters are written out.
- A file's name in a message keeps its characters outside ASCII.
- Catalog numbers have no thousands separator, so a comma inside a number isn't caught.
- 12A is not 12a, and is never read as 12a. It's rejected.
- There is no option to rewrite a file in place, and README.md has to warn against `> FILE`.
- A range of one stamp, such as `5-5`, is accepted as that stamp.
- A list can't have comments or headings, since the output would lose them.
- A rejected list's name is quoted just as a missing file's is, so a quote, a backslash or a control
  character in it is shown by its code.
- A list that can't be read or is refused as incomplete is called by the name that I gave, or
  `"standard input"` for `-` or no FILE.
- For the limit of 4,095 bytes, only LF ends a line. A terminal normally turns CR into LF. One that's
  set not to counts a CR as part of the line that it cuts, so the command does too (rule 15).
- `/dev/stdin` and `/dev/fd/0` are opened by name. So unlike `-`, they read a redirected file from its
  start, and wait for another writer if a named pipe's has already gone.
- If several entries are equally long and too long for the width, the message quotes the first.
- A width may have a plus sign or leading zeros, so `+12` and `012` are 12.
- A range costs the same however wide it is, and a million entries against a million take seconds.
- If the text of `--help` can't be written, the exit code is 101. Code 3 is only for a list.
