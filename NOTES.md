# Notes

## Open questions about the spec
- **May a withdrawn record be trained on?** The spec calls assignments permanent, so it may not. It
  stays on a list of its own.
- **What is a fair comparison?** Here it uses the records that are on both releases' test lists and
  aren't linked to anything that either was trained on. Links found after both releases count too.
- **Which wins, rare labels or the size of the test set?** Rare labels do, and training comes first:
  a label with a single group is trained on and not tested.
- **Can a wrong link be taken back?** No. The spec has no way to, and doing so could put a record
  that's related to training material back on the test list.

## Rules that must always hold
1. A record that has ever been in training never enters a test set.
2. No active test record is linked, directly or through others, to a training record.
3. Any earlier version's lists can be reproduced exactly.
4. A test record is withdrawn only if it's linked to a training record, and I'm told when that happens.
5. Two releases are never compared on a record that's known to be linked to what either was trained on.
6. A rare label is both trained on and tested, as far as its new groups allow.
7. A crash, a bad file or a second run at the same time never leaves half a version.
