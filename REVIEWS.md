# Reviews

## 2027-01-09, of 82c5c9f
Four bugs, none of them in `--test` or `screen`. Below, "January" is the split after README.md's `init`
and `add january.csv`, and a file's header is `id,label,plant,visit` unless it's shown.

### Bugs, worst first
**1. A visit whose name has a Turkish ı or İ is on both sides if its case changes, with no warning.**
- Input: after README.md's `init`, add `a,oak,p1,Aydın-1`. Then add `x,oak,p2,AYDIN-1`.
- Right: x joins a in training. README.md says to write a value the same way "apart from case", and
  NOTES.md that link values ignore case. Neither gives an exception, and AYDIN is Aydın in capitals.
- Seen: a is trained on, x is tested, and the report says "No new leaks". `İzmir` and `izmir` do the
  same. `Straße` and `STRASSE` are linked, and so are `ΟΔΟΣ` and `οδος`.

**2. Some spreadsheet errors are taken for a visit, and withdraw test records for good.**
- Input: after January, add `x1,oak,p1,#NV` and `x2,oak,p3,#NV`. `#NV` is German Excel's `#N/A`.
- Right: the file is refused, as README.md says of "a spreadsheet's errors". `#WERT!` is refused.
- Seen: exit 0, and the only oak test record is withdrawn by
  `b1 -[plant=p3]- x2 -[visit=#nv]- x1 -[plant=p1]- a1`. The same happens with `#N/D` (Spanish), `#N/B`
  (Dutch) and LibreOffice's `Err:502`.

**3. A label of 100 records chooses before a label of 2, which is left untested.**
- Input: a first file with no plants, and four visits. v1 has 50 ash and a pine, v2 has 50 ash and a
  yew, v3 has an orchid and a pine, and v4 has an orchid and a holly.
- Right: v3 is tested, for the orchid and the pine. README.md says that labels are placed "rarest
  first", and `status`, which also says "rarest first", puts orchid before ash.
- Seen: v1 is tested, so the orchid has no test record, and the share is 48.1%. With ash renamed to
  willow and nothing else changed, v3 is tested.

**4. An `add` that writes a version's missing files and then fails never tells of that version's leaks.**
- Input: add January and February, and delete split/v2, as if that run had been killed just after it
  saved the ledger. Put `g1,oak,p7,v7` in march.csv. Add it with room for the lists but not the ledger,
  as in bash's `(trap '' XFSZ; ulimit -f 1; unseen add march.csv)`. Then add it with no limit.
- Right: one of the two runs says that b1 was withdrawn. That's rule 4 in NOTES.md, which also says
  that an `add` that writes the missing files "reports that version's leaks".
- Seen: the first writes v2's files, and prints only its error. The second says "No new leaks". Its
  totals count 1 withdrawn, but the leak is in v2/leaks.csv alone.

### For the owner to decide
Each of these was tried, and none breaks a stated rule. README.md or NOTES.md names most of them.

A training picture or plant can be tested, with no warning:
- After January, `add --test` accepts plant `p01`, or `p1` with a zero-width space after it, or
  `p1;p9`. It also takes `A1`, or `a1` after a byte-order mark, for a new picture if it has no links.
- A file that's cut short in its last cell is accepted. With `id,label,visit,plant`, the row
  `x,oak,v9,p` that should have ended in `p1` is tested.
- Two notes cells that hold just a `"` swallow the rows between them. That hid a picture of training
  plant p1, and `--test` accepted its visit.
- With February's ledger rolled back and split/v2 deleted, `--test` accepts e1 with empty link cells,
  though version 2 had trained on it.
- With another split's ledger put in place, `list 2 test` prints a record that v2/train.csv has.
  `status` refuses that ledger. An edit to v1/test.csv isn't noticed once there's a v2, even by `status 1`.
- In a ledger from before seals, changing a3's plant hides February's leak. One that began a column
  without its old records tests a copy of a1, until a1 is described again.
- `screen` holds back `e1,oak,p2,v2` but keeps `z,oak,p9,v2`. Then b1 and z are tested, though their
  visit is now known to have had a training plant.

Test records or reports can be lost:
- **An id isn't checked for placeholders.** After January, `#N/A,oak,p1,v8` and `#N/A,oak,p3,v9` become
  one record, which withdraws b1 for good. An id that's reused for another oak does so too.
- pandas' `NaT` and the `.` of SAS or Stata are taken for a visit, with the result of bug 2.
- If `add`'s report is lost, as to a full disk, and the next file has something new, the lost
  report's leaks aren't told again. They're in that version's leaks.csv.

The split can be lopsided:
- One orchid sent a visit of 1,001 pictures to test, and left three to train on.
- One picture of a test plant lets `--test` accept a visit whose labels nothing is trained on.

Smaller things:
- `screen` took 4.8 GB and 12 s for a million rows of 50 columns (465 MB), where `add` took 1.5 GB and
  6 s. README.md says 2 GB.
- A ledger.json or a newest version's folder that's a symbolic link out of the split is refused, with
  advice about package.stet that a user can't follow. The split's own folder may be a link.

### Tried, with nothing found
- 1,000 random histories of seven files, against a model written for this review. They used `--test`,
  `--relabel`, `--dry-run`, `screen`, `list` and `compare --as-of`, with quotes and line breaks in ids.
- 30 `add`s at once, half with `--test`, beside `status`, `screen` and `compare`. 150 runs of `add`
  with a kill after 2 to 300 ms, each followed by another `add`.
- Bare CRs, repeated columns, joined files, empty files, a cut or missing ledger, one split inside
  another, input through links and pipes, a full or closed output, and wrong command lines.
- A million rows as one chain, as one id, with 500,000 labels, and with numbers or Cyrillic for names:
  each command took under 8 s. Four million took up to 20 s and 5.9 GB.
