# unseen

`unseen` divides a growing dataset into training and test sets, and keeps the test set unseen as new
records arrive. It's for a lab that adds labeled photographs every month, and releases models that are
trained on them.

Related records, such as pictures of one plant or from one visit, stay on one side, and no record ever
changes sides. If a new arrival links a test record to training material, that's a *leak*: `unseen`
withdraws the test record and tells you why. Each file that you add makes a numbered version, whose
lists can always be printed again.

## Getting started
Build it with `stet release -o out/unseen`, and put out/ on your PATH. Then run this in an empty folder:

```sh
cat > january.csv <<END
id,label,plant,visit
a1,oak,p1,v1
a2,oak,p1,v1
a3,oak,p2,v1
b1,oak,p3,v2
c1,orchid,p4,v3
c2,orchid,p4,v3
d1,orchid,p5,v4
END
cat > february.csv <<END
id,label,plant,visit
e1,oak,p2,v2
f1,oak,p6,v5
END

unseen init --link plant --link visit --test-percent 20
unseen add january.csv             # writes split/v1/, and tests b1 and d1
unseen add february.csv --dry-run  # a version can't be undone, so look first
unseen add february.csv            # writes split/v2/
```

February's e1 shows a training plant on a test visit, so the last command prints:

    Version 2: 6 train, 2 test (25.0%), 1 withdrawn
    New records: 1 to train, 1 to test
    Labels: 2, with 0 missing from test and 0 from train
    New leaks: 1 test record withdrawn
      b1 -[visit=v2]- e1 -[plant=p2]- a3

The last line is the *chain* of links from the withdrawn record to a training record. Train your next
model on split/v2/train.csv, and test it on split/v2/test.csv. These commands look back:

```sh
unseen status                  # counts each label's records
unseen list 1 test             # prints version 1's test.csv again, byte for byte
unseen compare 1 2 > fair.csv  # lists the test records that are fair to both releases
```

`compare` lists the records that are on both test lists, except those since found to be linked to
what either release was trained on. Its answer can shrink as links are found, and `--as-of VERSION`
repeats an earlier one.

The exit code is 1 if a command is refused or fails, and 2 for a wrong command line.

## How records are placed
Two records are *linked* if they have the same value in one of the link columns that you named, or if
other records link them. Linked records form a *group*, and a *new group* has no known record in it.

- A new record that's linked to training goes to training.
- One that's linked only to test records goes to test.
- New groups are placed so that each label is on both sides, and then to approach the test share.
  Labels choose in the order that `status` lists them after the file: fewest training and test records
  first, and then by name.
- A test record that turns out to be linked to training is withdrawn. From then on it's neither tested
  nor trained on.

These options of `add` change what a file does:

| Option | Use it to |
|-|-|
| `--relabel` | Correct the labels of known records, from this version on. |
| `--trained` | Put in training what your earlier models were trained on, before there are test records. |
| `--test` | Put this file's new records on the test list. It can't go with `--trained`. |
| `--link COLUMN` | Link by another column from now on. The file needs a row for every known record, even a withdrawn one, though its cell may be empty. |

### Screening a month's file
Screen each file before you add it, to leave out the few pictures that would cost test records. This
carries on from the example above:

```sh
cat > march.csv <<END
id,label,plant,visit
g1,oak,p7,v6
h1,orchid,p5,v3
END

unseen screen march.csv > kept.csv         # read the report that it prints
unseen screen march.csv --held > held.csv  # set these pictures aside
unseen add kept.csv
```

The report goes to standard error:

    Test records spared: 1
    New leaks that remain: 0
    Records kept: 1
    Records held back: 1
      d1 -[plant=p5]- h1 -[visit=v3]- c1

- **Neither train nor test on a held-back picture.** It's linked to both sides, and is on no list.
- **A file that has those pictures again must be screened again,** since `add` takes in all that
  it's given.
- **Read the chains.** The second record in each is the one that's held back. It may reveal that known
  records really are related, as a duplicate can. Then the leak is real, and leaving the record out
  only hides it, so add that record anyway.

Known records are always kept, and the leaks that remain are those that their new links show. A new
record is *doubtful* if it shares a link value with a test record that's still active after that. It's
held back if it's also linked to a training record, directly or through records that aren't doubtful.

`screen` changes and remembers nothing, and refuses what a dry run would. It takes `--relabel` and
`--link`, which `add` then needs too. The rows that it prints keep their order, their columns and each
cell's text.

### Pictures taken for testing
With `--test`, `add` puts the file's new records on the test list, even well over the test share. The
option isn't remembered, and has no say in where a known record goes. From then on they're test records
like any others: they count toward the share, and a later link can withdraw them.

It never sends a picture to training. It refuses the whole file, and saves nothing, in two cases:

- **A new record is linked to training.** One picture of a training plant does that to its whole visit.
  The message shows the shortest chain. Correct a mistyped link, or leave out the chain's first record,
  and neither train nor test on it. If the chain shows that the rest really are related to training,
  they can't be tested.
- **A new group has a label that nothing is trained on.** Leave that label's records out, or first add
  some from another visit without `--test`.

`screen` doesn't take `--test`, and doesn't look for either case. Use `add --test --dry-run`.

## The input file
The input is a UTF-8 CSV file with the columns `id`, `label` and every link column. Other columns are
ignored, but no two columns may have the same name. A file has one header, so two files that were
joined with `cat` are refused.

A file may have just the new records, or all of them. A known record that's described again gains any
new links. If a file has nothing new, no version is made.

A link value has to be unique across the whole dataset, so number visits once, and not afresh each
month. A cell is one value, and `p1;p9` isn't linked to `p1`. To give a record several values, as for a
picture of two plants, repeat its row.

### Unknown values
Leave a link cell empty if it's unknown. A placeholder would link unrelated records for good, so these
are refused, in any case and with any spaces around them, even if the split already has that value:

- `NA`, `n/a`, `<NA>`, `NaN`, `null`, `\N`, `none`, `undefined`, `unknown`, `-` and `?`.
- A value that begins with `#` and has no digit from 0 to 9, such as `#N/A` or `#NV`, or that begins
  with `#` and ends with `!` or `?`, such as `#DIV/0!`. So `#12` is a name.
- `Err:` and then just digits, such as `Err:502`.
- Invisible characters, with nothing else but spaces.

**No other placeholder is noticed.** `NaT`, `.`, `0`, and `NA` with an invisible character all link the
records that have them. Only link columns are checked, so rows whose id is `#N/A` become one record.

### Spellings
Write each value the same way every time, apart from a link value's case. A file is refused if it gives
`id` or a link column a new spelling of a value that the column has, in the split or in the file. A
spelling that the split already has in that column is accepted. If it has two, they stay different
values, and aren't linked. These differences make another spelling, alone or together:

- A whole number has extra zeros, as in `012` or `12.0` for `12`. A whole number is any number of the
  digits 0 to 9, perhaps followed by a point and one or more zeros.
- A value has invisible characters, which are Unicode's default ignorable ones, such as a zero-width
  space or a byte-order mark. The message shows each by its code, as in `p1<U+200B>`.
- A link value has another of i, I, ı and İ, as in `AYDIN-1` for `Aydın-1`. But i and I differ only in
  case, so those two are linked.
- An id has an accent that was typed in another way.

**No other respelling is noticed.** `1.1` and `1.10` are different values, and so are `p1` and `p01`,
`12` and `1.2e1`, a Latin `a` and a Cyrillic `а`, or a space and a no-break space inside a name.

## The split's folder
Everything is in ./split, or the folder that `--dir` names. **Back up ledger.json.** That file, the
*ledger*, is the split's only memory. Each version's folder has train.csv, test.csv, withdrawn.csv and
leaks.csv. `status VERSION` prints a checksum, which is `cat train.csv test.csv withdrawn.csv | sha256sum`.

If you lose a report of `add`, run it again with the same file, and it tells of that version's leaks
again. If the next file that you add has something new, those leaks are only in leaks.csv.

### Restoring a ledger
`add`, `screen`, `status` and `compare` check that the ledger belongs with the versions beside it. They
refuse to run if a version's folder is newer than the ledger. They also take the newest train.csv,
test.csv and withdrawn.csv, each from the highest-numbered folder that has it, and refuse to run unless
it's the ledger's list, byte for byte. Restore the right ledger or, if the list was edited or damaged,
delete it. A missing list is no reason to refuse, and `list` still prints the versions that the ledger
has. This check can't notice:

- a wrong ledger that gives the same lists, but has other links, settings or later versions;
- an old or wrong ledger, once the lists that would show it have been deleted or replaced too;
- a change to an older copy of a list, or to any leaks.csv.

Just before it saves, `add` looks at the split again. If the ledger has changed since it was read, or a
later version's folder has appeared, as after a restore or a sync, it stops and leaves that copy alone.
Run it again. **A copy that comes after that look can't be noticed,** and it may replace the new version
or be replaced by it, so don't sync the split while `add` runs.

## Time and memory
With a million records in a few short columns, a command takes a few seconds and about 1.5 GB. Memory
grows with the file's width: `screen` took 5.2 GB and 14 seconds for a million rows of 50 columns.

## What is proved, and what is only tested
Stet's compiler proves the statements below for every input. The proofs are about one ledger and
commands that finish, and they rely on the claims of Stet's own libraries. Two records count as linked
only if the ledger links them. It knows nothing of a picture that was held back or left out, or of one
picture that has two ids.

### Proved
**The test set stays unseen.**
- An id that's on one version's training list is on no version's test list.
- No record on a test list is linked to one on that version's training list, by a chain of any length.
  Two rows with the same link value are never one on each, whichever files they came in. A column links
  only the rows that were added since it was named.
- A test record is withdrawn exactly if it's linked to a training record, and a leak is found for each
  new withdrawal. That you're then told of it is only tested.
- `compare` picks exactly the records that are on both test lists and aren't linked to either training
  list, once each. With `--as-of`, links that were found after that version don't count.

**Nothing is lost.**
- `add` keeps every earlier version, and `list` prints the one that's asked for, byte for byte the same
  however many follow it. A saved ledger reads back unchanged, and its new version can be rebuilt.
- When `add` accepts a file, all its records and links are in the ledger, and none is made up.
  Correcting labels is only tested.
- `add` never gives a column a second spelling of an id or a link value. Which spellings count as the
  same value is only tested.
- `add` only starts to link by a column if its file has a row for every known record. If an earlier
  release of `unseen` started a column without those rows, it stays in use, so describe them again.

**Rare labels are represented.**
- When `add` chooses sides for new groups, each of their labels is trained on. It's tested too, unless
  moving any one of its new groups to test would leave some label with nothing to train on. Only that
  choice is proved. Forming the groups, counting the records that are already placed, and giving each
  record its group's side are only tested.

**`--test` and `screen` keep their promises.**
- After `add --test`, every new record is on the test list, and each label in a new group is trained
  on. The check behind its two refusals stops only a file for which that would be false.
- If a file is accepted both with and without `--test`, each known record is on the same list either way.
- `screen` holds back exactly the records that "Screening a month's file" describes, and never a known
  one. The kept records link no test record to training, beyond those that the known records' links
  do. Keeping any one held-back record would link another. That `add` accepts the kept rows, and then
  withdraws just those test records, is only tested.
- `screen` prints all of a record's rows either with `--held` or without it, and never both ways.
  They're in the file's order, cell for cell. It writes no file, though it takes the folder's lock. The
  quoting and line ends, and that blank rows are dropped, are only tested.

**The split's folder is checked before it's used.**
- `add`, `screen`, `status` and `compare` refuse a ledger that has a later version's folder beside it,
  or that differs by a byte from the newest copy of a list. Finding those folders and files by their
  names is only tested.
- Once it has planned a version, `add` saves neither the ledger nor any version's files until it has
  read the ledger again, found the same hash, and seen no later version's folder. It does so just
  before it saves the ledger, even if it has written missing files. The hash finds accidents, and won't
  stop a forger.
- `add` makes no version until it has found or written the files of the one before. If it wrote them,
  it has tried to print their leaks before it saves or ends, even if it fails. That those are all four
  files, and that the leaks are that version's, is only tested. A run that's killed as it writes the
  last file may tell nothing, and the leaks are then in leaks.csv.

### Checked on every run
- A version's lists are compared with their saved checksum whenever they're rebuilt, and a ledger that
  fails this is refused.
- `add`, `screen`, `status` and `compare` also check the ledger's *seal*, a checksum of all that it
  holds, so they refuse one with a damaged link or setting. The seal finds accidents, and won't stop a
  forger.

### Only tested
Besides the jobs that are named above, these have tests and no proof:

- The ledger is read from ledger.json and saved there, and each list's CSV has the right ids and labels
  and goes in the right file.
- The command line is read correctly, and the counts, chains and messages are right.
- A good file or ledger is accepted, including a ledger from before there were seals. Any refusal that
  isn't listed as proved is only tested too.
- New groups approach the test share, counting the records that `--test` added, and the rarest label
  chooses first.
- A dry run gives the same counts and refusals as a real one.
- The seal notices damage. A test flips each bit of a small ledger in turn.
- A kill, a power cut, a failing disk or a second run leaves a whole version or none in the ledger. The
  next `add` writes any of its files that are missing, and reports its leaks.

A slow model checks generated months, with every option of `add`, `screen` and `compare`. It also adds
the kept rows to a copy of the split, alone and with each held-back record.

NOTES.md has the rules that must always hold, and the smaller ones. AGENTS.md has a map of the code.
