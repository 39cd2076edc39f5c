# Notes

## Open questions about the spec
There are none.

## Rules that must always hold
1. A record that has ever been in training never enters a test set.
2. No active test record is linked, directly or through others, to a training record.
3. Any earlier version's lists can be reproduced exactly.
4. A test record is withdrawn only if it's linked to a training record, and the user is told of it.
5. Two releases are never compared on a record that's known to be linked to what either was trained on.
6. A label in a new group is always trained on, and it's tested too if one of its new groups can be
   spared without leaving some label untrained. `--trained` places no groups, so it tests nothing.
   `--test` refuses a file that would leave such a label untrained.
7. A crash, a bad file or a second run at the same time never leaves half a version, and `add` never
   replaces a version that it finds when it comes to save.
8. No version is made, and no releases are compared, from a ledger that has been damaged since it was
   sealed, or that disagrees with the newest lists beside it.
9. Every record and link in an accepted file is in the ledger. Such a file never adds a second spelling
   of an id or a link value to its column.
10. No column starts to link records until every known record has been described with it.
11. `screen` either keeps each record or holds it back, with all its rows. With the same split and
    options, `add` accepts the kept rows, and withdraws only the test records that the known records'
    rows alone would. Adding any one held-back record to them would withdraw another.
12. `--test` is for one file, and has no say in where a known record goes. Its dry run gives the counts
    that the real run would.

## Other rules

### Placing records
- The test share is aimed at for each label over the whole dataset, not counting withdrawn records, so
  new groups make up for withdrawals. It can't be changed after `init`.
- Rare labels outrank the share, with no cap, and training comes first: a new group that has all of
  some label is trained on. So the test set can be well over or under its share. A visit of 1,001
  pictures is tested for the sake of its one orchid, even if that leaves three to train on.
- Links outrank both: a new label that arrives linked only to test records is tested, and isn't trained
  on until another group brings it.
- A record or a link is never taken back, even if it's wrong, or a later file leaves it out.
- A list is in order of arrival, and by id within a version. The order of a file's rows never matters.
- `--test` goes by the links and labels as they'd be after its file, so with any that the file corrects
  or gives to known records. A link to a withdrawn record is a link to training.

### Reading a file
- Ids and labels are trimmed, and otherwise compared exactly. Column names and link values also ignore
  case, and how an accent was typed.
- Two columns with the same name refuse the file, even ignored ones, or `X` and `x`. Columns whose
  names are empty don't count.
- An empty line is skipped, and so is a row below the header that has a blank cell for each column.
  Above the header, such a row refuses the whole file, as any other bad row does.
- A row is refused as a second header if it has `id`, `label` and a link column's name in any cells.
- A label is for the whole record, so two rows of a file that disagree are refused, even with `--relabel`.
- Odd but valid CSV is accepted. A file that's cut short in its last cell gives a wrong link, and two
  cells that hold just a `"` make one cell of the rows between them.
- `screen` drops the byte-order mark that begins a file. One in a cell is part of that cell's text.
- `Err:` with no digit after it is a name. So is a placeholder that also has an invisible character,
  unless the whole cell still fits README.md's rule for `#`.

### Spellings
- `.0` is a spelling of 0. `12.` isn't a whole number, as it has no zero after its point.
- A space between a name and an invisible character at its end only changes the spelling. An id may be
  just invisible characters, and any other such id is then another spelling of it.
- Ids differ only in how an accent was typed if Unicode's NFC makes them the same. That also covers a
  few characters without accents, such as a Korean syllable that's typed whole or in parts.
- In a link value, an i may have other accents and still be respelled: `í` and `İ` with an acute are
  spellings of one letter. In an id, i, I, ı and İ are four letters.

### Refusals and reports
- Of several respelled values, the first in the file is named, with the column's earliest spelling.
- A refused `--link` counts the missing records, and names the one that arrived first, whichever list
  it's on.
- `--test` makes its own refusals last: links, and then labels. Each counts what's in the way, and names
  a record. If several would do, it's the first by id.
- `screen` refuses a bad row even if it would be held back. Like a dry run, it waits for a running `add`.
- A chain shows its first eight links, and then how many more there are. `screen` prints one for every
  held-back record, in order of that record's id, and the link from the test record is one of the eight.
- `status` names today's link columns, even for a version from before one of them was added.
- `compare` prints the latest labels, or those of `--as-of`. It keeps a record whose label only one
  release was trained on, and says how many there are.

### Missing files and damage
- If one of the latest version's files is missing, `add` writes them again and reports that version's
  leaks at once, even if it brings new records, or then fails or refuses. If that report can't go to
  standard output, it goes to standard error. An earlier version's files stay missing.
- If `add` fails as it writes a version's files, it prints any leaks of that version above its error.
  With any file that has nothing new, it tells of the latest version's leaks again.
- `add` also looks for a change to the split before it writes missing files. A run that writes nothing
  doesn't look. A ledger that has been replaced by the same bytes hasn't changed, and a deleted one has.
- Lists are checked only in folders that are named as `add` names them, so not in v0, v01 or v1.old.
  If several differ, the first of train.csv, test.csv and withdrawn.csv is named. A list that's there
  but can't be read stops the command.
- If a list disagrees with a ledger that has changed since it was read, any command says that the split
  changed, and doesn't advise deleting the list.
- `list` still prints from a damaged ledger, if that version's lists match their checksum.
- A ledger from before there were seals is taken as it is, and is sealed when a version is next made.
  Damage to its links before then can't be seen, but adding the old files again restores lost ones.
  A release from before there were seals can't read a sealed ledger.
