# Notes

## Rules that must always hold
1. A stamp is in the result exactly when my want list names it, no `--have` list names it, and, if
   there are `--offer` lists, one of them names it. So `--have` and `--offer` with the same list
   split my want list in two.
2. A range of plain numbers never takes in a variety, and a variety never brings in its plain stamp
   or another variety.
3. At the same width, two lists that name the same stamps come out identical, and running the
   command on its own output changes nothing.
4. The output is sorted by prefix, number and suffix, and no way to write the list is shorter.
5. If any list is rejected or can't be read, I get no list. A backward or ambiguous range is always
   rejected, and I'm told where it is.
6. A list with no-break spaces gets the same answer as that list with plain spaces, a rejection's
   position included.
7. If I join accepted lists that each end with a line break, the result is accepted, and names
   exactly the stamps that they name between them.
8. The entry that a rejection quotes is shown in printable ASCII alone.
9. The list is one line unless I give a width. That only puts line breaks in place of commas, and
   no line is longer than it.
10. If a run fails and prints nothing, a run that reads from it through standard input fails too.
11. A line that's left as the terminal cut it never gives me a list.

## Other rules that a user would notice
- Input is UTF-8. An entry that holds other bytes is rejected like any other bad entry, and
  they show as `<U+FFFD>`.
- A line break is LF, CR LF or a CR alone, both between entries and in a position. Columns count
  characters from 1, and a tab is one column. CR, a byte-order mark and LF are two line breaks.
- A range of one stamp, such as `5-5`, is accepted as that stamp.
- A range costs the same however wide it is.
- An entry with several problems is told of one. Its dashes are checked first, then each end from
  left to right, and then whether the ends clash.
- A message quotes up to 60 bytes of the bad entry. They're counted once en dashes are hyphens and
  no-break spaces are spaces, and before code points and control characters are written out.
- A list that can't be read or is refused as incomplete is called by the name that I gave, or
  `"standard input"` for `-` or no FILE.
- Every message quotes a list's name in the same way. Its characters outside ASCII are kept, and a
  quote, a backslash or a control character is shown by its code.
- For the limit of 4,095 bytes, only LF ends a line. A terminal normally turns CR into LF. One that's
  set not to counts a CR as part of the line that it cuts, so the command does too (rule 11).
- `/dev/stdin` and `/dev/fd/0` are opened by name. So unlike `-`, they read a redirected file from its
  start, and wait for another writer if a named pipe's has already gone.
- A width may have a plus sign or leading zeros, so `+12` and `012` are 12.
- If several entries are equally long and too long for the width, the message quotes the first.
- If the text of `--help` can't be written, the exit code is 101. Code 3 is only for a list.
