# Notes

## Open questions about the spec
- **Should a comma inside a number be caught?** A collector who writes `1-1,200` for 1 to 1200 gets
  just 1 and 200, with no warning. It can't be rejected while the standard form itself has lists
  such as `1-5,200`. With a space or a semicolon as the standard separator it could be, and the
  output would be no longer.
- **Is 12A the same stamp as 12a?** Some catalogs use a capital for a different stamp, so changing
  the case could swap one stamp for another. For now a suffix is one letter from a to z, and 12A
  and 12ab are rejected.
- **May a range pass over a wanted variety?** Wanting 12, 13, 13a and 14 can be written `12-14,13a`
  or `12-13,13a,14`. The first is shorter, so it wins, and entries are sorted by their first stamp.
- **Does a prefix carry on to the next entry?** Some collectors write `C1, 2` for C1 and C2. Here
  each entry stands alone, so that is C1 and plain 2.
- **Should there be an option to rewrite the file in place?** Without one it's tempting to run
  `wantlist wants.txt > wants.txt`. The shell empties the file first, so the list is lost, and the
  command sees an empty list and exits with 0. For now README.md warns of it.
- **Should invisible characters be accepted?** A no-break space from a web page is rejected, and so
  is the byte-order mark in the middle of two joined files. The position is right, but the entry
  that's quoted looks fine. They could count as blanks, or the message could name them.

## Rules that must always hold
1. The list that I get back names exactly the stamps that I wrote: none is added and none is lost.
2. A range of plain numbers never takes in a variety, and a variety never brings in its plain stamp
   or another variety.
3. Two lists that name the same stamps come out identical.
4. Running the command on its own output changes nothing.
5. The output is sorted by prefix, number and suffix, and no way to write the list is shorter.
6. A backward or ambiguous range is never guessed at. I'm told where it is, and get no list.

## Other rules that a user would notice
- Input is UTF-8, and a byte-order mark at its start is ignored. An entry that holds other bytes is
  rejected like any other bad entry.
- A line break is LF, CR LF or a CR alone, both between entries and in a position. Columns count
  characters from 1, and a tab is one column.
- An entry with several problems is told of one. Its dashes are checked first, then each end from
  left to right, and then whether the ends clash. A range that's ambiguous is never called backward.
- A message quotes up to 60 bytes of the bad entry, with any en dash shown as a hyphen.
- A range of one stamp, such as `5-5`, is accepted as that stamp.
- A list can't have comments or headings, since the output would lose them.
- `-` as the file means standard input.
- If the text of `--help` can't be written, the exit code is 101. Code 3 is only for a list.
