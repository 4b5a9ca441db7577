# wantlist

Rewrites a stamp collector's want list in its shortest standard form, without adding or losing a
stamp or a variety. It can also strike off the stamps that you have, match the list with a
dealer's, and fit it to a width.

    wantlist [--width N] [--have FILE]... [--offer FILE]... [FILE]

Build it with `stet release -o out/wantlist`. It reads the file that you name, or else standard
input, and prints one line unless you give a width. It never changes a file. To save the result, use
another name: after `wantlist wants.txt > wants.txt`, the shell has emptied your list before it can
be read.

    $ echo 'C3, c1; C2  14 12 - 13, 13a, 12b, 12a, 12c, 7, 7' | out/wantlist
    7,12-14,12a-c,13a,C1-3
    $ echo '11, 12a, 13' | out/wantlist
    11,12a,13
    $ echo '7, 15-12' | out/wantlist
    wantlist: line 1, column 4: "15-12": backward range: it ends before it starts

It exits with 0 if it printed the list, 1 if a list is rejected, 2 for a wrong argument, a width
that's too narrow or a list that can't be read or didn't arrive whole, and 3 if the list couldn't be
written. A closed pipe, as with `| head`, ends it quietly with 141.

## Striking off stamps, and matching an offer

`--have FILE` strikes off every stamp that FILE names. `--offer FILE` keeps only the wanted stamps
that FILE names. Together they give what you should buy.

    $ echo '1-10, 12a-e, C1-6' > wants.txt
    $ echo '5, 12c, C1-3, 99' > bought.txt
    $ echo '4-6, 12, 12e, C3-9' > dealer.txt
    $ out/wantlist --have bought.txt wants.txt
    1-4,6-10,12a-b,12d-e,C4-6
    $ out/wantlist --offer dealer.txt wants.txt
    4-6,12e,C3-6
    $ out/wantlist --have bought.txt --offer dealer.txt wants.txt
    4,6,12e,C4-6

To save the new want list after a purchase, write it to a new file, and replace the old one only if
that worked. Never send the output straight to a list that's being read.

    out/wantlist --have bought.txt wants.txt > wants.new && mv wants.new wants.txt

- Either option may be repeated, and then a stamp in any of its lists counts. The options may come
  in any order, before or after the want list.
- Each takes one file each time. In `--have b1.txt b2.txt`, or with a wildcard that matches those two,
  b2.txt is the want list, and a piped list isn't read.
- Only the very same stamp counts: `12` or `1-100` says nothing about `12a`, nor `12a` about `12`.
- An empty `--have` list strikes off nothing, and an empty `--offer` list offers nothing. If nothing
  is left, the result is an empty line.
- The other lists have the same notation as a want list. Each is read alone, and a file may be named
  more than once.
- `-`, `/dev/stdin` and `/dev/fd/0` mean standard input, for one list at most. A want list with no FILE
  counts as that one. Asking for it twice is a wrong argument. No other name for standard input is
  recognized, so `/proc/self/fd/0` or `/dev/tty` counts as a file, here and in the refusals below.
- Every list is checked: the want list, then the `--have` lists, and then the `--offer` lists, each
  in the order given. The first that can't be read or is rejected is reported, and you get no list.
- A rejection in one of the other lists begins with its name, or with `"-"` for standard input:

      wantlist: "bought.txt": line 2, column 4: "15-12": backward range: it ends before it starts

## Fitting the list to a width

`--width N` prints the list in lines of at most N characters, for an order form or a narrow card.

    $ echo '7,12-14,12a-c,13a,C1-3' | out/wantlist --width 12
    7,12-14
    12a-c,13a
    C1-3

- Each line ends at the last comma that lets it fit. The line break takes that comma's place, and
  isn't counted. The lines are still a want list, and without `--width` they become one line again.
- N is a whole number from 1 to 1000. Any other value, or a second `--width`, is a wrong argument.
- It may come anywhere among the arguments, and fits the list that `--have` and `--offer` leave.
- Messages are never wrapped.
- An entry is never broken, since its halves would name other stamps. If one is longer than N, you
  get no list, and the exit code is 2. The message has the longest entry, and the width that it needs:

      $ echo '7, 12-14, C100-200' | out/wantlist --width 4
      wantlist: --width is too narrow: "C100-200" needs a width of 8

## Input that didn't arrive whole

Such input counts as a list that can't be read. You get exit code 2, no list, and a message that says
which list it was. That comes at the list's turn in the usual order, ahead of any bad entry in it.

**No input.** A want list that has no bytes at all is refused, wherever it comes from. So is a `--have`
or `--offer` list from standard input. So if one run in a pipe fails and prints nothing, the next
fails too, and this leaves wants.txt alone:

    out/wantlist --have bought.txt wants.txt | out/wantlist --width 40 > wants.new && mv wants.new wants.txt

One line break is an empty list, as is any other accepted text that names no stamp. So is a `--have`
or `--offer` file with no bytes.

**A long line at the terminal.** A terminal passes on only the first 4,095 bytes of a line that you
type or paste. So when standard input is a terminal, a list from it is refused if it has a line of
4,095 bytes or more, not counting the line break. Use a file, or shorter lines, such as `--width`
prints. Files and pipes take lines of any length. Don't erase from the end of such a line before you
press Enter: it has been cut already, and would then pass for a shorter one.

## What you can write

A **stamp** is an optional prefix, a number and an optional suffix, with no spaces: `12`, `C12a`.
- A prefix is any number of letters from A to Z, in either case, so `c12` is `C12`.
- A number is from 0 to 9223372036854775807, with no leading zero.
- A suffix is one lower-case letter. `12`, `12a` and `12b` are three different stamps.

A **range** includes both of its ends, and is of one of two kinds:

| Range | Also written | Names |
|-|-|-|
| `C12-14` | `C12-C14` | C12, C13 and C14, and none of their varieties |
| `C12a-c` | `C12a-12c`, `C12a-C12c` | C12a, C12b and C12c, and not C12 |

The dash is a hyphen or an en dash. It may have spaces or tabs beside it, but not a line break.

A **list** is stamps and ranges, in any order and with any repeats, separated by commas, semicolons,
spaces, tabs or line breaks. Each entry stands alone, so `C1, 2` is C1 and plain 2. A comma always
separates, so `1,234` is two stamps, and `1-1,200` is just 1 and 200.

A no-break space (U+00A0) counts as a space everywhere. No other kind of space or dash is accepted.

One byte-order mark (U+FEFF) at the start of any line is ignored and takes no column, so you can
join files that each end with a line break. A mark anywhere else is rejected.

A last line needs no line break, so a file without one runs on into a file that's joined after it:
`1-3` and `7` become `1-37`.

A pasted table must hold catalog numbers alone. Quantities and face values, such as `x2` and `5c`, can
pass for stamps, and a dash between tabs still makes a range.

Anything else is **rejected**. You get the line and column where the first bad entry starts, and no
list. These are the ranges that are rejected:

| Range | Why |
|-|-|
| `15-12`, `12c-a`, `101-3` | It's backward. A number is never shortened, so write `101-103`. |
| `12a-13`, `12-14a`, `12-12c` | It's ambiguous: one end is a variety, and the other isn't. |
| `12a-14a` | It's ambiguous: its ends are varieties of different numbers. |
| `C1-E5`, `1-C5` | It's ambiguous: its ends have different prefixes. |
| `12-`, `-12`, `1-3-5` | It's ambiguous: it doesn't have exactly two ends. |

The message quotes the bad entry in printable ASCII, so that you can see what's wrong with it. An en
dash is shown as a hyphen, and a no-break space as a space. Any other character outside ASCII is
shown by its code point, so C12 with a Cyrillic C is `"<U+0421>12"`. A control character is shown by
its code, such as `\x09` for a tab.

## The standard form

"Shortest" means the fewest characters in the notation above.
1. Each run of consecutive plain numbers, or of one number's consecutive suffixes, is one entry. A
   run of one is a stamp, and a longer run is a range.
2. Prefixes are in capitals. A range gives only its last number or suffix after the hyphen.
3. Entries are sorted by their first stamp: by prefix (none, then alphabetically), then by number,
   then by suffix (none, then a to z). A variety doesn't split a range, so it's `12-14,13a`.
4. Entries are separated by a comma alone. An empty list is an empty line. With `--width`, a line
   break takes the place of some commas.

These rules also choose between forms that are equally short. A range wins over two stamps, so it's
`1-2` and not `1,2`. A comma wins over the other separators, and a capital over a small letter.

## What's proved and what's tested

The proofs check the code against formal versions of this page's rules: what you can write
(src/notation.stet), the standard spelling (src/spelling.stet), what an entry means (src/stamps.stet)
and what a rejection has to say (src/mistakes.stet). That those match this page isn't proved.

Proved, for every text:
- It's accepted exactly when it's a list in the notation above, however it's spaced or spelled.
- Otherwise the rejection has the first bad entry, its line and column, and a reason that's true of
  it. The position is counted after byte-order marks are dropped, no-break spaces become spaces and
  en dashes become hyphens.
- With no-break spaces, it gets the same list or the same rejection as with plain spaces.
- A range with ambiguous ends is never called backward.
- Normalizing it always ends, and never crashes, given enough memory.

Proved, for every list that's accepted, with no options:
- The output is a list too, and names exactly the stamps that the input does.
- A range names the plain numbers between its ends, or the varieties between them, and never both.
- The output is in the standard spelling. Its entries are sorted, and no two of them overlap or
  could be joined.
- Two lists that name the same stamps come out identical, and a second run changes nothing.
- No list of the same stamps is shorter, apart from the final line break.
- If the list ends with a line break, you can add another accepted list after it. The whole is
  accepted, and names exactly the stamps of the two.

Proved of `--have` and `--offer`, for any lists that are accepted:
- A stamp is in the result exactly when the want list names it, no `--have` list names it, and, if
  there are `--offer` lists, one of them names it.
- `--have FILE` and `--offer FILE` split the want list in two: each wanted stamp is in just one of
  their results, and no other stamp is in either.
- The result is in the standard form. Working it out from the lists' entries always ends, and never
  crashes, given enough memory.

Proved of `--width`, for any result and any width:
- No line is longer than the width, and no line could have taken another entry.
- Nothing changes but that some commas become line breaks, and a result that fits is left as it is.
- The lines are a list too, and name exactly the stamps that the result does. With no other option, a
  second run at the same width changes nothing.
- The width is refused exactly when an entry is longer than it.
- Wrapping always ends, and never crashes, given enough memory.

Proved of the command, once its arguments are accepted, unless a closed pipe, a crash or the like
ends it early:
- It reads the want list, the `--have` lists and the `--offer` lists, in that order, each whole and
  alone, and stops only at one that can't be read or is rejected. It reads nothing else, and changes
  no file.
- If a list can't be read, it prints no list and exits with 2.
- It does the same, before it looks for a bad entry, if the want list or a list from standard input
  has no bytes, or if a list from standard input at a terminal has 4,095 bytes in a row with no LF.
  Nothing else is refused as not whole. Which names mean standard input is only tested.
- If a list is rejected, it prints no list, reports that rejection and exits with 1.
- A rejection's message is all printable ASCII, apart from the list's name, whichever list it's in.
- If the width is too narrow, it prints no list, reports that and exits with 2.
- Otherwise it prints exactly the result, wrapped only if you gave a width, and exits with 0. If the
  printing fails, it exits with 3.

Only tested:
- Which of the true reasons is given for an entry that has several problems.
- That a position is the same in the text as it was typed.
- That a byte-order mark is rejected unless it starts a line. The formal rules drop marks by the same
  steps as the code, so they could share a mistake.
- That the command doesn't crash while it reads its arguments and files, makes a message or prints.
- What a rejection's message says, including how the list's name and each character are shown and
  where a long entry is cut, and its reaching standard error.
- That a line which a real terminal cut short is long enough to be refused, as it is on Linux.
- What the help says, and the messages for input that didn't arrive whole.
- That the message for a narrow width has the longest entry and its length.
- Which arguments are accepted and how they're sorted into lists, including that standard input is
  used just once, and exit codes 101 and 141.
- That long lists and wide ranges take only seconds.

The tests compare whole lists with a model that lists every stamp. They compare the entries that are
read, or the whole rejection, with a second, plain reader: on every short text from three small
alphabets, on 19,600 pairs of range ends, and with each ASCII character put anywhere in a sample
list. They compare wrapped lines with a model that adds one entry at a time. Scripts run the built
command on a list of two million entries, on a million entries against another million, on a million
entries at three widths, in pipes, and with output that can't be written. One script, which needs
Python 3, pastes lists at a real terminal.
