# unseen

Assigns a growing dataset's records to training and test sets, permanently. Related records, such as
pictures of one plant or from one visit, stay on one side. When a new arrival links a test record to
training material, that record is withdrawn and the leak is reported.

Build it with `stet release -o out/unseen`, and put out/ on your PATH.

## Example

```sh
cat > january.csv <<END
id,label,plant,visit
a1,oak,p1,v1
a2,oak,p1,v1
a3,oak,p2,v1
b1,oak,p3,v2
c1,orchid,p4,v3
c2,orchid,p4,v3
d1,orchid,p5,v4
END
cat > february.csv <<END
id,label,plant,visit
e1,oak,p2,v2
f1,oak,p6,v5
END

unseen init --link plant --link visit --test-percent 20
unseen add january.csv             # writes split/v1/
unseen add february.csv --dry-run  # a version can't be undone, so look first
unseen add february.csv            # writes split/v2/
unseen status                      # counts each label's records
unseen list 1 test                 # prints version 1's test.csv again, byte for byte
unseen compare 1 2 > fair.csv      # the test records that are fair to both releases
```

February's e1 shows a training plant on a test visit, so `add` reports:

    New leaks: 1 test record withdrawn
      b1 -[visit=v2]- e1 -[plant=p2]- a3

## Each month
Screen the month's file first, to leave out the few pictures that would cost test records. In place
of February's two `add` lines above:

```sh
unseen screen february.csv > kept.csv         # read the report that it prints
unseen screen february.csv --held > held.csv  # set these pictures aside
unseen add kept.csv --dry-run
unseen add kept.csv
```

`screen` changes and remembers nothing. It takes `--relabel` and `--link`, which `add` then needs too,
and refuses what a dry run would. Its report goes to standard error:

    Test records spared: 1
    New leaks that remain: 0
    Records kept: 1
    Records held back: 1
      b1 -[visit=v2]- e1 -[plant=p2]- a3

- **Neither train nor test on a held-back picture.** It's linked to both sides, and is on no list.
- **A file that has those pictures again must be screened again,** since `add` takes in all that
  it's given.
- **Read the chains.** The second record in each is the one that's held back. It may reveal that known
  records really are related, as a duplicate can. Then the leak is real, and leaving the record out
  only hides it, so add that record anyway.

Known records are always kept, and the leaks that remain are those that their new links show. A new
record is *doubtful* if it shares a link value with a test record that's still active after that. It's
held back if it's also linked to a training record, directly or through records that aren't doubtful.
The rows that are printed keep their order, their columns and each cell's text.

## Pictures taken for testing
`unseen add checked.csv --test` puts the file's new records on the test list. It isn't remembered, and
has no say in where a known record goes. From then on they're test records like any others: they count
toward the share, and a later link can withdraw them.

It never sends a picture to training. It refuses the whole file, and saves nothing, if:

- **a new record is linked to training,** directly or through others. One picture of a training plant
  does that to its whole visit. The message shows the shortest chain. Correct a mistyped link, or leave
  out the chain's first record, and neither train nor test on it. If the chain shows that the rest
  really are related to training, they can't be tested.
- **a new group has a label that nothing is trained on.** Leave that label's records out, or first add
  some from another visit without `--test`. A new group is one with no link to a known record.

`screen` doesn't take `--test`, and doesn't look for either of these. Use `add --test --dry-run`.

## Input
A UTF-8 CSV file with the columns `id`, `label` and every link column. Other columns are ignored.
Records are linked if they have the same value in the same link column, so a value has to be unique
across the whole dataset: number visits once, and not afresh each month. Write it the same way each
time, apart from case.

- A file is refused if it gives `id` or a link column a new spelling of a value that the column has, in
  the ledger or in the file. A spelling that the ledger has in that column is accepted, and links as it
  did before. These make another spelling, alone or together:
  - a whole number's extra zeros, as in `012` or `12.0` for `12`. A whole number is any number of the
    digits 0 to 9, perhaps followed by a point and one or more zeros;
  - invisible characters, which are Unicode's default ignorable ones, such as a zero-width space or a
    byte-order mark. The message shows each by its code, as in `p1<U+200B>`;
  - in a link value, the choice of i, I, ı or İ, as in `AYDIN-1` for `Aydın-1`. But i and I differ only
    in case, so those two are linked;
  - in an id, how an accent was typed.
- **No other respelling is noticed:** `1.1` and `1.10` are different values, and so are `p1` and `p01`,
  `12` and `1.2e1`, a Latin `a` and a Cyrillic `а`, or a space and a no-break space inside a name.
- Leave a link cell empty if it's unknown. These would link unrelated records for good, so they're
  refused, in any case and with any spaces around them, even if the ledger has that value:
  - `NA`, `n/a`, `<NA>`, `NaN`, `null`, `\N`, `none`, `undefined`, `unknown`, `-` and `?`;
  - a value that begins with `#` and has no digit from 0 to 9, such as `#N/A` or `#NV`, or that begins
    with `#` and ends with `!` or `?`, such as `#DIV/0!`. So `#12` is a name;
  - `Err:` and then just digits, such as `Err:502`;
  - invisible characters with nothing else but spaces.
- To give a record several values, as for a picture of two plants, repeat its row.
- A file may have just the new records, or all of them. A known record that's described again gains
  any new links. If a file has nothing new, no version is made.
- A file has one header. Two files that were joined with `cat` are refused.

| Option of `add` | Use it to |
|-|-|
| `--relabel` | correct the labels of known records, from this version on |
| `--trained` | take in what your earlier models were trained on, before there are test records |
| `--test` | put this file's new records on the test list, even well over the test share. It can't go with `--trained` |
| `--link COLUMN` | link by another column from now on. The file needs a row for every known record, even a withdrawn one, though its cell may be empty |

## Output
Everything is in ./split, or the folder that `--dir` names. **Back up ledger.json,** which is the
split's only memory. Each version's folder has train.csv, test.csv, withdrawn.csv and leaks.csv.
`status VERSION` prints a checksum, which is `cat train.csv test.csv withdrawn.csv | sha256sum`.

`add`, `screen`, `status` and `compare` take the newest train.csv, test.csv and withdrawn.csv, each from the
highest-numbered folder that has it, and refuse to run unless it's the ledger's list, byte for byte.
Restore the right ledger or, if the list was edited or damaged, delete it. A missing list is no reason
to refuse, and `list` still prints. This check can't notice:

- a wrong ledger that gives the same lists, but has other links, settings or later versions;
- an old or wrong ledger, once the lists that would show it have been deleted or replaced too;
- a change to an older copy of a list, or to any leaks.csv.

Just before it saves, `add` looks at the split again. If the ledger has changed since it was read, or a
later version's folder has appeared, as after a restore or a sync, it stops and leaves that copy alone.
Run it again. **A copy that comes after that look can't be noticed,** and it may replace the new version
or be replaced by it, so don't sync the split while `add` runs.

Without `--test` or `--trained`, an arrival that's linked to training joins it, and one that's linked
only to test records joins them. The other groups are placed so that labels are on both sides, and
then to approach the test share. Labels choose in the order that `status` lists them after the file:
fewest training and test records first, and then by name. A withdrawn record is neither tested nor
trained on.

`compare` lists the records that are on both test lists, except those since found to be linked to
what either release was trained on. Its answer can shrink as links are found, and `--as-of VERSION`
repeats an earlier one.

The exit code is 1 if a command is refused or fails, and 2 for a wrong command line. With a million
records, a command takes a few seconds and about 1.5 GB, or 2 GB if a file has them all.

## What's proved, and what's tested
The proofs are about one ledger and commands that finish, and rely on the claims of Stet's own
libraries. These limits apply to all of them:

- **Two records count as linked only if the ledger links them.** It knows nothing of a picture that
  was held back or left out, or of one picture that has two ids. Which spellings count as the same
  id or link value is only tested.
- **The files and reports are only tested:** that the ledger is read from ledger.json and saved there,
  that a list's CSV has the right ids and labels and goes in the right file, and the counts, chains and
  messages that are printed. So is reading the command line.
- **That a good file or ledger is accepted is only tested.** So is any refusal that isn't listed here.

| Proved | Where the proof stops |
|-|-|
| An id that's on one version's training list is on no version's test list. | |
| No record on a test list is linked to one on that version's training list, by a chain of any length. Two rows with the same link value are never one on each, whichever files they came in. | A column links only the rows that were added since it was named. |
| A test record is withdrawn exactly if it's linked to a training record, and a leak is found for each new withdrawal. | That you're then told of those leaks is only tested. |
| `add` keeps every earlier version, and `list` prints the one that's asked for, byte for byte the same however many follow it. A saved ledger reads back unchanged, and its new version can be rebuilt. | Reading a ledger from before there were seals is only tested. |
| When `add` accepts a file, all its records and links are in the ledger. None is made up. | Correcting labels is only tested. |
| `add` never gives a column a second spelling of an id or a link value. | |
| `add` only starts to link by a column if its file has a row for every known record. | An earlier release may have started a column without those rows: describe them again. |
| `add` makes no version until it has found or written the files of the one before. If it wrote them, it has tried to print their leaks before it saves or ends, even if it fails. | That those are all four files, and that the leaks are that version's, is only tested. A run that's killed as it writes the last file may tell nothing, and the leaks are then in leaks.csv. |
| When `add` chooses sides for new groups, each of their labels is trained on. It's tested too, unless moving any one of its new groups to test would leave some label with nothing to train on. | Only the choice is proved. Forming the groups, counting the records that are already placed, and giving each record its group's side are only tested. |
| After `add --test`, every new record is on the test list, and each label in a new group is trained on. The check behind its two refusals stops only a file for which that would be false. | That a dry run gives the same counts and refusals is only tested. So is counting those records toward the share of later files. |
| If a file is accepted both with and without `--test`, each known record is on the same list either way. | |
| `screen` holds back exactly the records that "Each month" describes, and never a known one. The kept records link no test record to training, beyond those that the known records' links do. Keeping any one held-back record would link another. | That `add` accepts the kept rows, and then withdraws just those test records, is only tested. |
| `screen` prints all of a record's rows either with `--held` or without it, and never both ways. They're in the file's order, cell for cell. It writes no file, though it takes the folder's lock. | The quoting and line ends, and that blank rows are dropped, are only tested. |
| `compare` picks exactly the records that are on both test lists and aren't linked to either training list, once each. | With `--as-of`, links that were found after that version don't count. |
| `add`, `screen`, `status` and `compare` refuse a ledger that has a later version's folder beside it, or that differs by a byte from the newest copy of a list. | Finding those folders and files by their names is only tested. "Output" says what this check can't notice. |
| Once it has planned a version, `add` saves neither the ledger nor any version's files until it has read the ledger again, found the same hash, and seen no later version's folder. It does so just before it saves the ledger, even if it has written missing files. | The hash finds accidents, and won't stop a forger. A copy that comes after the look isn't covered. |

Checked at run time:
- A version's lists are compared with their saved checksum whenever they're rebuilt, and a ledger
  that fails this is refused.
- `add`, `screen`, `status` and `compare` also check the ledger's seal, a checksum of all that it holds, so they
  refuse one with a damaged link or setting. The seal finds accidents, and won't stop a forger.

Only tested, besides the above:
- The test share, and that the rarest label chooses first.
- That the seal notices damage. A test flips each bit of a small ledger in turn.
- That a kill, a power cut, a failing disk or a second run leaves a whole version or none in the
  ledger. The next `add` writes any of its files that are missing, and reports its leaks.

A slow model checks generated months, with every option of `add`, `screen` and `compare`. It also
adds the kept rows to a copy of the split, alone and with each held-back record.

NOTES.md has the open questions and the smaller rules.
