# wantlist

A stamp collector's want list names the catalog numbers that they're still looking for. This command
rewrites such a list in its shortest standard form, without adding or losing a stamp or a variety.
It can also strike off the stamps that you have, match the list with a dealer's, and fit it to a
width.

    wantlist [--width N] [--have FILE]... [--offer FILE]... [FILE]

## Getting started

With the Stet toolchain installed, build the command from this folder:

    stet release -o out/wantlist

It reads the file that you name, or else standard input, and prints the tidy list on one line.

    $ echo 'C3, c1; C2  14 12 - 13, 13a, 12b, 12a, 12c, 7, 7' > wants.txt
    $ out/wantlist wants.txt
    7,12-14,12a-c,13a,C1-3
    $ echo '11, 12a, 13' | out/wantlist
    11,12a,13

It never changes a file. To save the result, write it to a new file, and replace the old one only if
that worked:

    $ out/wantlist wants.txt > wants.new && mv wants.new wants.txt

**Never send the output straight to a list that's being read.** With `wantlist wants.txt > wants.txt`,
the shell empties your list before the command can read it.

## What you can write

A **stamp** is an optional prefix, a number and an optional suffix, with no spaces: `12`, `C12a`.
- A prefix is any number of letters from A to Z, in either case, so `c12` is `C12`.
- A number is from 0 to 9223372036854775807, with no leading zero.
- A suffix marks a variety, so `12`, `12a` and `12b` are three different stamps. It's one lower-case
  letter, so `12A` is rejected.

A **range** includes both of its ends, and is of one of two kinds:

| Range | Also written | Names |
|-|-|-|
| `C12-14` | `C12-C14` | C12, C13 and C14, and none of their varieties |
| `C12a-c` | `C12a-12c`, `C12a-C12c` | C12a, C12b and C12c, and not C12 |

The dash is a hyphen or an en dash. It may have spaces or tabs beside it, but not a line break.

A **list** is stamps and ranges, in any order and with any repeats, separated by commas, semicolons,
spaces, tabs or line breaks. It has no headings or comments, and anything else in it is rejected.

Some things are accepted, but may not mean what you intended:
- Each entry stands alone, so `C1, 2` is C1 and plain 2.
- A comma always separates, so `1,234` is two stamps, and `1-1,200` is just 1 and 200.
- A pasted table must hold catalog numbers alone. Quantities and face values, such as `x2` and `5c`,
  can pass for stamps, and a dash between tabs still makes a range.

## The standard form

"Shortest" means the fewest characters in the notation above.
1. Each run of consecutive plain numbers, or of one number's consecutive suffixes, is one entry. A
   run of one is a stamp, and a longer run is a range.
2. Prefixes are in capitals. A range gives only its last number or suffix after the hyphen.
3. Entries are sorted by their first stamp: by prefix (none, then alphabetically), then by number,
   then by suffix (none, then a to z). A variety doesn't split a range, so it's `12-14,13a`.
4. Entries are separated by a comma alone. An empty list is an empty line.

These rules also choose between forms that are equally short. A range wins over two stamps, so it's
`1-2` and not `1,2`. A comma wins over the other separators, and a capital over a small letter.

## Striking off stamps, and matching an offer

`--have FILE` strikes off every stamp that FILE names. `--offer FILE` keeps only the wanted stamps
that FILE names. Together they give what you should buy. Their lists are written like a want list.

    $ echo '1-10, 12a-e, C1-6' > wants.txt
    $ echo '5, 12c, C1-3, 99' > bought.txt
    $ echo '4-6, 12, 12e, C3-9' > dealer.txt
    $ out/wantlist --have bought.txt wants.txt
    1-4,6-10,12a-b,12d-e,C4-6
    $ out/wantlist --offer dealer.txt wants.txt
    4-6,12e,C3-6
    $ out/wantlist --have bought.txt --offer dealer.txt wants.txt
    4,6,12e,C4-6

- Only the very same stamp counts: `12` or `1-100` says nothing about `12a`, nor `12a` about `12`.
- Options may come in any order, before or after the want list.
- Either option may be repeated, and then a stamp in any of its lists counts. Each list is read
  alone, and a file may be named more than once.
- Each option takes one file each time. In `--have b1.txt b2.txt`, or with a wildcard that matches
  those two, b2.txt is the want list, and a piped list isn't read.
- An empty `--have` list strikes off nothing, and an empty `--offer` list offers nothing.
- `-` means standard input, for one list at most. A want list with no FILE counts as that one, and
  asking for it twice is a wrong argument.

## Fitting the list to a width

`--width N` prints the result in lines of at most N characters, for an order form or a narrow card.
N is a whole number from 1 to 1000. Any other value, or a second `--width`, is a wrong argument.

    $ echo '7,12-14,12a-c,13a,C1-3' | out/wantlist --width 12
    7,12-14
    12a-c,13a
    C1-3

Each line ends at the last comma that lets it fit. The line break takes that comma's place, and isn't
counted. The lines are still a want list, and without `--width` they become one line again. The width
applies to the list that `--have` and `--offer` leave, and never to a message.

An entry is never broken, since its halves would name other stamps. If one is longer than N, you get
no list, and the message has the longest entry and the width that it needs:

    $ echo '7, 12-14, C100-200' | out/wantlist --width 4
    wantlist: --width is too narrow: "C100-200" needs a width of 8

## When something is wrong

If a list is rejected, you get the line and column where its first bad entry starts, and no list.

    $ echo '7, 15-12' | out/wantlist
    wantlist: line 1, column 4: "15-12": backward range: it ends before it starts

These are the ranges that are rejected:

| Range | Why |
|-|-|
| `15-12`, `12c-a`, `101-3` | It's backward. A number is never shortened, so write `101-103`. |
| `12a-13`, `12-14a`, `12-12c` | It's ambiguous: one end is a variety, and the other isn't. |
| `12a-14a` | It's ambiguous: its ends are varieties of different numbers. |
| `C1-E5`, `1-C5` | It's ambiguous: its ends have different prefixes. |
| `12-`, `-12`, `1-3-5` | It's ambiguous: it doesn't have exactly two ends. |

The message quotes the bad entry in printable ASCII, so that you can see what's wrong with it. An en
dash is shown as a hyphen, and a no-break space as a space. Any other character outside ASCII is
shown by its code point, so C12 with a Cyrillic C is `"<U+0421>12"`. A control character is shown by
its code, such as `\x09` for a tab.

Every list is checked: the want list, then the `--have` lists, and then the `--offer` lists, each in
the order given. The first that can't be read or is rejected ends the run. A rejection in a `--have`
or `--offer` list begins with that list's name, such as `"bought.txt"`, or `"-"` for standard input.

| Exit code | Meaning |
|-|-|
| 0 | The list was printed. |
| 1 | A list was rejected. |
| 2 | An argument is wrong, the width is too narrow, or a list can't be read or didn't arrive whole. |
| 3 | The list couldn't be written. |
| 141 | A closed pipe, as when `head` has read enough, ended the run quietly. |

## Rare limits

**Pasted spaces and dashes.** A no-break space (U+00A0) counts as a space everywhere. No other unusual
space is accepted, and no dash but the hyphen and the en dash.

**Joined files.** You can join files that each end with a line break. A last line doesn't need one,
but a file without one runs on into the next: `1-3` and `7` become `1-37`. One byte-order mark
(U+FEFF) at the start of any line is ignored and takes no column. A mark anywhere else is rejected.

**Other names for standard input.** `/dev/stdin` and `/dev/fd/0` count as standard input, like `-`. No
other name does, so `/proc/self/fd/0` or `/dev/tty` counts as a file. Such a name gets past the limit
of one list from standard input, and past the checks on standard input below.

**Input that didn't arrive whole.** Two kinds of input are refused as lists that can't be read, ahead
of any bad entry in them. The message says which list it was.

- A want list that has no bytes at all is refused, wherever it comes from, and so is any such list
  from standard input. So if one run in a pipe fails and prints nothing, the next fails too, and this
  leaves wants.txt alone:

      $ out/wantlist --have bought.txt wants.txt | out/wantlist --width 40 > wants.new && mv wants.new wants.txt

  One line break is an empty list, as is any other accepted text that names no stamp. So is a `--have`
  or `--offer` file with no bytes.
- A terminal passes on only the first 4,095 bytes of a line that you type or paste. So when standard
  input is a terminal, a list from it is refused if it has a line of 4,095 bytes or more, not counting
  the line break. Use shorter lines, such as `--width` prints, or a file or a pipe, which take lines of
  any length. Don't erase from the end of such a line before you press Enter: it has been cut already,
  and would then pass for a shorter one.

## What's proved

`stet prove --thorough` checks the code, for every input, against formal versions of this page's
rules: what you can write (src/notation.stet), the standard spelling (src/spelling.stet), what an entry
means (src/stamps.stet) and what a rejection has to say (src/mistakes.stet). That those match this
page isn't proved.

**Reading.** A text is accepted exactly when it's a list in the notation above. A range names the
plain numbers between its ends, or the varieties between them, and never both. A rejection has the
first bad entry, its line and column, and a reason that's true of it, and it never calls a range with
ambiguous ends backward. The position is counted after byte-order marks are dropped, no-break spaces
become spaces and en dashes become hyphens. With no-break spaces, a text gets the same list or the same
rejection as with plain spaces.

**The result.** A stamp is in the result exactly when the want list names it, no `--have` list names
it, and, if there are `--offer` lists, one of them names it. So `--have FILE` and `--offer FILE` split
the want list in two. The result is itself a list, in the standard spelling. Its entries are sorted,
and no two of them overlap or could be joined.

**A run with no options.** Two lists that name the same stamps come out identical, and a second run
changes nothing. No list of the same stamps is shorter, apart from the final line break. If an accepted
list ends with a line break and you add another after it, the whole is accepted, and names exactly the
stamps of the two.

**The width.** No line is longer than the width, and no line could have taken another entry. Nothing
changes but that some commas become line breaks, so the lines are a list of the same stamps. A result
that fits is left as it is, and the width is refused exactly when an entry is longer than it. With no
other option, a second run at the same width changes nothing.

**Crashes.** Reading a text's entries, working out the result and wrapping it always end, and never
crash, given enough memory.

**The command.** Once its arguments are accepted, it does the following, unless a closed pipe, a crash
or the like ends it early.
- It reads the lists in the order above, each whole and alone, and stops only at one that can't be
  read or is rejected. It reads nothing else, and changes no file.
- It refuses just the two kinds of input above as not whole, before it looks for a bad entry. A long
  line here is 4,095 bytes in a row with no LF.
- If a list can't be read or isn't whole, it prints no list and exits with 2.
- If a list is rejected, it prints no list, reports that rejection and exits with 1. The message is
  all printable ASCII, apart from the list's name.
- If the width is too narrow, it prints no list, reports that and exits with 2.
- Otherwise it prints exactly the result, wrapped only if you gave a width, and exits with 0. If the
  printing fails, it exits with 3.

## What's only tested

`stet test --thorough --scripts` runs the tests. No proof covers the following, so the tests check:
- which arguments are accepted and how they're sorted into lists, which names mean standard input, and
  that it's used just once;
- what the help and the messages say, and that a message reaches standard error. That includes how a
  list's name and each character are shown, where a long entry is cut, and that the message for a
  narrow width has the longest entry and its length;
- which of the true reasons is given for an entry that has several problems;
- that a position is the same in the text as it was typed;
- that a byte-order mark is rejected unless it starts a line. The formal rules drop marks by the same
  steps as the code, so they could share a mistake;
- that a line which a real terminal cut short is long enough to be refused, as it is on Linux;
- that the command doesn't crash while it reads its arguments and files, makes a message or prints;
- the exit codes for a closed pipe and for help that can't be written;
- that long lists and wide ranges take only seconds.

The tests also compare the program with three slow models: one that lists every stamp, a second, plain
reader, and one that wraps an entry at a time. The two readers are compared on every short text from
three small alphabets, on 19,600 pairs of range ends, and with each ASCII character put anywhere in a
sample list. Scripts run the built command on a list of two million entries, on a million entries
against another million, on a million entries at three widths, in pipes, and with output that can't be
written. One script, which needs Python 3, pastes lists at a real terminal.
