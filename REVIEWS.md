# Reviews
Bugs 1 to 5 and 8 have since been fixed. Bugs 6 and 7 are open.

## 2027-01-09, of 82c5c9f
Four bugs, none of them in `--test` or `screen`. Below, "January" is the split after README.md's `init`
and `add january.csv`, and a file's header is `id,label,plant,visit` unless it's shown.

### Bugs, worst first
**1. A visit whose name has a Turkish ı or İ is on both sides if its case changes, with no warning.**
- Input: after README.md's `init`, add `a,oak,p1,Aydın-1`. Then add `x,oak,p2,AYDIN-1`.
- Right: x joins a in training. README.md says to write a value the same way "apart from case", and
  NOTES.md that link values ignore case. Neither gives an exception, and AYDIN is Aydın in capitals.
- Seen: a is trained on, x is tested, and the report says "No new leaks". `İzmir` and `izmir` do the
  same. `Straße` and `STRASSE` are linked, and so are `ΟΔΟΣ` and `οδος`.

**2. Some spreadsheet errors are taken for a visit, and withdraw test records for good.**
- Input: after January, add `x1,oak,p1,#NV` and `x2,oak,p3,#NV`. `#NV` is German Excel's `#N/A`.
- Right: the file is refused, as README.md says of "a spreadsheet's errors". `#WERT!` is refused.
- Seen: exit 0, and the only oak test record is withdrawn by
  `b1 -[plant=p3]- x2 -[visit=#nv]- x1 -[plant=p1]- a1`. The same happens with `#N/D` (Spanish), `#N/B`
  (Dutch) and LibreOffice's `Err:502`.

**3. A label of 100 records chooses before a label of 2, which is left untested.**
- Input: a first file with no plants, and four visits. v1 has 50 ash and a pine, v2 has 50 ash and a
  yew, v3 has an orchid and a pine, and v4 has an orchid and a holly.
- Right: v3 is tested, for the orchid and the pine. README.md says that labels are placed "rarest
  first", and `status`, which also says "rarest first", puts orchid before ash.
- Seen: v1 is tested, so the orchid has no test record, and the share is 48.1%. With ash renamed to
  willow and nothing else changed, v3 is tested.

**4. An `add` that writes a version's missing files and then fails never tells of that version's leaks.**
- Input: add January and February, and delete split/v2, as if that run had been killed just after it
  saved the ledger. Put `g1,oak,p7,v7` in march.csv. Add it with room for the lists but not the ledger,
  as in bash's `(trap '' XFSZ; ulimit -f 1; unseen add march.csv)`. Then add it with no limit.
- Right: one of the two runs says that b1 was withdrawn. That's rule 4 in NOTES.md, which also says
  that an `add` that writes the missing files "reports that version's leaks".
- Seen: the first writes v2's files, and prints only its error. The second says "No new leaks". Its
  totals count 1 withdrawn, but the leak is in v2/leaks.csv alone.

### For the owner to decide
Each of these was tried, and none breaks a stated rule. README.md or NOTES.md names most of them.

A training picture or plant can be tested, with no warning:
- After January, `add --test` accepts plant `p01`, or `p1` with a zero-width space after it, or
  `p1;p9`. It also takes `A1`, or `a1` after a byte-order mark, for a new picture if it has no links.
- A file that's cut short in its last cell is accepted. With `id,label,visit,plant`, the row
  `x,oak,v9,p` that should have ended in `p1` is tested.
- Two notes cells that hold just a `"` swallow the rows between them. That hid a picture of training
  plant p1, and `--test` accepted its visit.
- With February's ledger rolled back and split/v2 deleted, `--test` accepts e1 with empty link cells,
  though version 2 had trained on it.
- With another split's ledger put in place, `list 2 test` prints a record that v2/train.csv has.
  `status` refuses that ledger. An edit to v1/test.csv isn't noticed once there's a v2, even by `status 1`.
- In a ledger from before seals, changing a3's plant hides February's leak. One that began a column
  without its old records tests a copy of a1, until a1 is described again.
- `screen` holds back `e1,oak,p2,v2` but keeps `z,oak,p9,v2`. Then b1 and z are tested, though their
  visit is now known to have had a training plant.

Test records or reports can be lost:
- **An id isn't checked for placeholders.** After January, `#N/A,oak,p1,v8` and `#N/A,oak,p3,v9` become
  one record, which withdraws b1 for good. An id that's reused for another oak does so too.
- pandas' `NaT` and the `.` of SAS or Stata are taken for a visit, with the result of bug 2.
- If `add`'s report is lost, as to a full disk, and the next file has something new, the lost
  report's leaks aren't told again. They're in that version's leaks.csv.

The split can be lopsided:
- One orchid sent a visit of 1,001 pictures to test, and left three to train on.
- One picture of a test plant lets `--test` accept a visit whose labels nothing is trained on.

Smaller things:
- `screen` took 4.8 GB and 12 s for a million rows of 50 columns (465 MB), where `add` took 1.5 GB and
  6 s. README.md says 2 GB.
- A ledger.json or a newest version's folder that's a symbolic link out of the split is refused, with
  advice about package.stet that a user can't follow. The split's own folder may be a link.

### Tried, with nothing found
- 1,000 random histories of seven files, against a model written for this review. They used `--test`,
  `--relabel`, `--dry-run`, `screen`, `list` and `compare --as-of`, with quotes and line breaks in ids.
- 30 `add`s at once, half with `--test`, beside `status`, `screen` and `compare`. 150 runs of `add`
  with a kill after 2 to 300 ms, each followed by another `add`.
- Bare CRs, repeated columns, joined files, empty files, a cut or missing ledger, one split inside
  another, input through links and pipes, a full or closed output, and wrong command lines.
- A million rows as one chain, as one id, with 500,000 labels, and with numbers or Cyrillic for names:
  each command took under 8 s. Four million took up to 20 s and 5.9 GB.

## 2027-01-09, a second review, of 793067a
The code is the same as above, so those four bugs stand. This review looked elsewhere, and found four
more. Only the first loses data, and the other three are small. They're numbered on from the first review's.

### Bugs, worst first
**5. A version that's copied in while `add` runs is overwritten, with its leaks, and with no warning.**
- Input: after January, `cp -r split other`, and add February with `--dir other`. That trains on e1 and
  withdraws b1. Put a million unrelated oaks in big.csv, as `r0,oak,q0,w0` and so on. Then run
  `unseen add big.csv & sleep 1; cp -r other/. split/; wait`. The copy stands for a restore, a pull or a
  sync. It has to come during the few seconds that `add` takes.
- Right: `add` refuses, or makes version 3. Version 2 is in the folder by then, and `list 2 withdrawn`
  prints b1. Rule 3 says that its lists can be reproduced, and rule 9 that no version is made from a
  ledger that disagrees with the newest lists beside it.
- Seen: exit 0, "Version 2" and "No new leaks". The ledger and v2's files are replaced, so e1 is on no
  list, and b1 is tested again. `status` notices nothing. `add --test` then accepts `e1,oak,,`, against
  rule 1. Swapping the whole folder with `mv` loses its version 2 as well.

**6. A good file is refused for the names of columns that are meant to be ignored.**
- Input: after January, add `g1,oak,p7,v7,1,2` under the header `id,label,plant,visit,X,x`. R calls a
  column of row names `X`, and `x` is a coordinate. Two columns called `notes` do the same, as a
  database join can give, and so do two that are headed by just a space.
- Right: g1 is added. README.md says "Other columns are ignored", and NOTES.md that odd but valid CSV is
  accepted. No column that's read is in doubt, and two extra columns with empty names are accepted.
- Seen: `add` and `screen` exit with 1 and "line 1: two columns have the same name". It doesn't say which.

**7. A row of blank cells above the header refuses the file, for a reason that isn't true.**
- Input: the lines `,,,` and `id,label,plant,visit` and `x,oak,p9,v9`, as from a sheet whose first row
  is empty.
- Right: x is added. NOTES.md says that an empty line is skipped, "and so is a row that has a blank cell
  for each column". An empty line above the header is skipped.
- Seen: exit 1, and "there's no column called 'id'".

**8. A trained id is tested under a spelling that NFC makes the same, if the id is plain ASCII.**
- Input: after January, add `K1,oak,p1,v1`. Then add `K1,oak,,` with `--test`, but with the Kelvin sign
  (U+212A) for its K. Few users will meet this, as NFC turns just three characters into ASCII.
- Right: the file is refused. NOTES.md says that the rule on accents covers whatever NFC makes the same,
  even "characters without accents". The same two spellings of `Ké1` are refused.
- Seen: exit 0, and one K1 is on each side, with "No new leaks".

### For the owner to decide
Each of these was tried, and isn't in the first review's list. None breaks a stated rule.

The share can be far off for years. The first two are 24 generated months, with species as unevenly
common as in the field (the nth is 1/n as common as the first), and no plant seen twice:
- **With 2,000 species and 10 visits a month, 2.4% was tested, where 20% was asked for.** The first
  month tested nothing. A visit that has all of some species is trained on, and nearly every visit does.
- With 200 species and 20 visits a month, 25.5% was tested, where 5% was asked for.
- One label's visits of 5, 15, 29 and 51 pictures can give exactly 20%. In 38 of 100 ways of naming
  the ids, they gave 34%.

Related pictures can be on both sides, with no warning:
- `North meadow` isn't linked to the same words with a no-break space or two spaces between them.
- `-12.0` isn't noticed as a spelling of `-12`. A hash that's kept as a signed number can be negative.
- With `--link duplicate_of`, b's cell `a` doesn't link it to the record a, unless a's cell says `a` too.

Test records can be lost:
- A visit of `0`, which a spreadsheet's lookup gives for an empty cell, links unrelated records. So does
  `2.02701E+11`, which it writes for long numbers that differ. In a dry run, each withdrew January's b1.

A score can mislead:
- After oak is relabeled quercus in version 3, `compare 1 2` prints quercus, which neither release was
  trained on. It warns only of a label that just one of them was.
- After February, `compare 1 1 --as-of 1` calls b1 fair, and doesn't say that a leak has since been found.
- A label isn't checked for placeholders. `#N/A` became a species, and was given a test record.

Smaller things:
- A million records with file paths, UUIDs and a SHA-256 link column took 3 GB and 9 s in `add`, 2.6 GB
  in `compare`, and 18 s in `screen`. README.md says a few seconds, and 1.5 or 2 GB.
- If standard error is on a full disk, `screen` and `compare` lose their reports and exit with 0.
- `init` accepts a folder that already has a v1, as of pictures, and every `add` then says to restore
  the ledger. If ledger.json is lost, `status` advises `init`, and not the backup.

### Tried, with nothing found
- 1,000 random histories of eight files, with up to four link columns, `--link`, `--trained`,
  `--relabel` and deleted lists. This time the model checked the reports: the counts of `add`, `screen`,
  `status` and `compare`, the checksum, and that each of 24,000 chains is real, and a leak's is shortest.
- Every character of Unicode 14 that has a case or an accent, as a link value, in each case and in NFC
  and NFD. None was wrongly merged. Only 70 of 212,052 pairs lost their link. Those that were looked at
  had bug 1's ı, or a Greek iota subscript with further accents after it.
- SIGINT, SIGTERM and SIGHUP during `add`, output to a non-blocking pipe, and `screen` piped into itself
  and then into `add`.
- `--dir` with `..`, links, line breaks and bytes that aren't UTF-8. Options that are repeated, shortened
  or left without a value. A ledger that's reindented with sorted keys, or that has lost its `stet_version`.
- Line numbers after cells of several lines, an id of 20,000 characters, 150,000 columns, and 1,200 versions.
