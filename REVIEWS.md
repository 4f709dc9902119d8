# Reviews

## 2027-01-09, at 41201d2
**No bug found.**

### What was tried, on the built server
- **Amounts and flags.** About 11,000 random reports on 1 to 4 months, and 420,000 expansions, matched a separate model in exact fractions. They had changing trees, currencies with 0 to 4 places, extreme amounts and rates, gaps at the tolerance's edge, names like `..`, and references with `:`, `%`, NUL or emoji. A sample of the replies was the same after later loads and a restart.
- **Input.** Odd numbers, repeated and unknown fields, nulls, deep nesting, the first and last months, huge offsets, an unfinished line, a line over 4 MiB, and the places of 50 or so currencies.
- **Callers.** A stranger, repeats, 12 callers racing to replace a tolerance, a half-closed connection, and a waiting report that became ready in the middle of an upload.
- **Data.** Eight kills while busy, a failed write with a report waiting, a restore, a second server on the folder (also through a link), a damaged or shortened file, and a folder swapped while in use.
- **Size.** 20 million trade lines on 50 levels took 15 s, and four such reports at once all came within a minute. 6,960 waiting reports, on up to 24 months of 2,000 companies, were all answered within 10 s of the last of 48,000 loads.

### For the owner to decide
Each was seen, and could hurt a user. The first six are as README.md or NOTES.md describes. The tree is `hq` with 80% of `us`, and USD is 0.8.

1. **Any token can hide flags, or replace anyone's figures.** `hq` books 1000 EUR and `us` books -1125 USD, a `mismatch` of 100.00. A second token, named `us`, loaded a tolerance of 10, and the flag went. It then emptied `hq`'s figures. No reply says who loaded what. Should subsidiaries hold tokens with these rights?
2. **An old handle keeps a tolerance that was withdrawn.** After that 10 was set back to 0, a new report had the flag, but the earlier report's handle still listed none. Its page does show `"tolerance":"10.0000"`. This is NOTES.md's open question.
3. **A gap within the tolerance is removed with no flag or count, however large.** At 1%, 1,000,000 EUR against -1,237,500 USD gives 0.00 and no flag, though 10,000 EUR is unmatched. It shows only on opening the total by company. The ticket asks for this, but a cap or a total of accepted gaps may be wanted.
4. **Errors under one reference can cancel.** `hq` books a sale of 1000 and a purchase of -1000 with `us` under one reference, and `us` books neither. There's no flag.
5. **A correction can be undone with no `conflict`.** Without `replaces`, figures of 1, then 2, then a resent 1 end as 1. After a restore, a sender's lost revision 2 was given to someone else's load, and `replaces: 2` overwrote that.
6. **A waiting report is refused if the figures come before the rates.** It gets `missing_rate` and has to be asked for again, though the rates may be seconds behind.
7. **A data file that's cut short after a crash loses confirmed loads, with only a line in the log.** With the server killed and the file cut in half, it started and reported revision 9 of 20. The lost loads' handle was refused. After a clean stop, the same cut is refused at startup. The store can't tell this from a write that a crash tore, so take care when copying a crashed server's folder.
8. **Swapping the data folder under a running server loses the next load.** With the folder moved aside and a copy put in its place, a load sent at once was confirmed, and was gone after a restart. From a second later, loads got `not_saved`. Stop the server before a restore.

Other named gaps seemed harmless. A late invoice in two currencies stays flagged in both months, and a misspelled partner counts in the result but is flagged. A small report queued for 0.7 s at most behind large ones.
