# Reviews

## 2027-01-09, at 41201d2
**No bug found.**

### What was tried, on the built server
- **Amounts and flags.** About 11,000 random reports on 1 to 4 months, and 420,000 expansions, matched a separate model in exact fractions. They had changing trees, currencies with 0 to 4 places, extreme amounts and rates, gaps at the tolerance's edge, names like `..`, and references with `:`, `%`, NUL or emoji. A sample of the replies was the same after later loads and a restart.
- **Input.** Odd numbers, repeated and unknown fields, nulls, deep nesting, the first and last months, huge offsets, an unfinished line, a line over 4 MiB, and the places of 50 or so currencies.
- **Callers.** A stranger, repeats, 12 callers racing to replace a tolerance, a half-closed connection, and a waiting report that became ready in the middle of an upload.
- **Data.** Eight kills while busy, a failed write with a report waiting, a restore, a second server on the folder (also through a link), a damaged or shortened file, and a folder swapped while in use.
- **Size.** 20 million trade lines on 50 levels took 15 s, and four such reports at once all came within a minute. 6,960 waiting reports, on up to 24 months of 2,000 companies, were all answered within 10 s of the last of 48,000 loads.

### For the owner to decide
Each was seen, and could hurt a user. The first six are as README.md or NOTES.md describes. The tree is `hq` with 80% of `us`, and USD is 0.8.

1. **Any token can hide flags, or replace anyone's figures.** `hq` books 1000 EUR and `us` books -1125 USD, a `mismatch` of 100.00. A second token, named `us`, loaded a tolerance of 10, and the flag went. It then emptied `hq`'s figures. No reply says who loaded what. Should subsidiaries hold tokens with these rights?
2. **An old handle keeps a tolerance that was withdrawn.** After that 10 was set back to 0, a new report had the flag, but the earlier report's handle still listed none. Its page does show `"tolerance":"10.0000"`. This is NOTES.md's open question.
3. **A gap within the tolerance is removed with no flag or count, however large.** At 1%, 1,000,000 EUR against -1,237,500 USD gives 0.00 and no flag, though 10,000 EUR is unmatched. It shows only on opening the total by company. The ticket asks for this, but a cap or a total of accepted gaps may be wanted.
4. **Errors under one reference can cancel.** `hq` books a sale of 1000 and a purchase of -1000 with `us` under one reference, and `us` books neither. There's no flag.
5. **A correction can be undone with no `conflict`.** Without `replaces`, figures of 1, then 2, then a resent 1 end as 1. After a restore, a sender's lost revision 2 was given to someone else's load, and `replaces: 2` overwrote that.
6. **A waiting report is refused if the figures come before the rates.** It gets `missing_rate` and has to be asked for again, though the rates may be seconds behind.
7. **A data file that's cut short after a crash loses confirmed loads, with only a line in the log.** With the server killed and the file cut in half, it started and reported revision 9 of 20. The lost loads' handle was refused. After a clean stop, the same cut is refused at startup. The store can't tell this from a write that a crash tore, so take care when copying a crashed server's folder.
8. **Swapping the data folder under a running server loses the next load.** With the folder moved aside and a copy put in its place, a load sent at once was confirmed, and was gone after a restart. From a second later, loads got `not_saved`. Stop the server before a restore.

Other named gaps seemed harmless. A late invoice in two currencies stays flagged in both months, and a misspelled partner counts in the result but is flagged. A small report queued for 0.7 s at most behind large ones.

## 2027-01-09, a second review, at f4a3d40
**One bug found, about speed.** No amount, flag or handle was wrong, and nothing that was confirmed was lost.

### Bug: loads take minutes while many connections each have a report waiting
- **Input.** Each month of 2025 gets the same tree of 2,000 companies, `c0` to `c1999`, where `c`*i* is 80.5% owned by `c`⌊(*i* − 1) / 10⌋. Each company signs in on a connection of its own, and asks for its year: `{"id":"1","op":"report","month":"2025-01","through":"2025-12","company":"c7","currency":"EUR"}`. All are told to wait. One more connection then sends the 24,000 figures, month by month, with one line in EUR each. It doesn't wait for the replies, and reads them as they come.
- **The right answer.** Every load is confirmed and every report sent within about half a minute. The same loads and reports took 9 to 24 s with all 2,000 reports waiting on one connection, and 31 to 32 s when the 2,000 connections asked after the loads. Asking for many reports at once and waiting for them is what SPEC.md describes, and this is within README's limits.
- **What it did.** It took 286 s and 299 s in two runs, with a core busy throughout, to confirm the loads. Every report needs December's figures, so the reports were held up nearly as long.
- **Other sizes.** With 1,000 companies and connections it took 56 s, with 500 it took 14 s, and with 200 it took 2 s. When the 2,000 waited for December alone, it took 128 s, though eleven twelfths of the loads were for other months. One month's loads alone took 9 s, and the year from 32 senders at once took 33 s.

### What else was tried, on the built server
- **Upgrades.** One data folder went through four earlier builds and then this one, with corrections in each. About 44,000 expansions and pages of flags stayed the same. The build from before tolerances then refused the folder, and did it no harm.
- **Long lists.** A period's 17,340 flags and their `clears` matched a separate model, with a restart and a correction between each two pages.
- **Input.** The places of every three-letter code, numbers as spreadsheets write them, huge exponents, other forms of a month, Latin-1, a byte order mark, CRLF, and rates repeated in another order.
- **Memory.** It was filled with each of eight kinds of small load, and restarted twice. Sixteen callers asked for reports that didn't fit, while others went on loading and waiting.
- **Callers, by the real clock.** Reports that waited two minutes, slow senders and readers, 3,000 silent strangers, and 300 full-size uploads at once, with a stop or a kill among them.

### For the owner to decide
Each was seen, and could hurt a user. They're in addition to the eight above. Where a tree isn't given, it's `hq` with 80% of `us`.

9. **A correction under the wrong month vanishes.** `us` sent 500 for 2026-12, and then 450 for 2027-12, which has no tree. That was confirmed with no warning, and December's report stayed at 500.00 with nothing `unused`. That's as harmful as a misspelled name, but figures that come before their tree look just the same. Should `loaded` say that the month has no tree?
10. **Figures that are sent in two halves lose the first.** 12,000 lines of 1 were refused as too many. Sent as 10,000 and 2,000, both were confirmed, and the report was 2000.00. README says that each load replaces the whole, but the refusal doesn't, and a company with more lines has no way to send them.
11. **Opening one line is slow in a large group's period.** With 2,000 companies, the sources of one company's 10,000 January lines took 7 s through January's report, and 146 s through the year's. Each takes only 15 ms, so this matters only to a caller that exports them all.
12. **A full server takes no corrections, and nothing frees it.** With `STET_MEMORY=96M`, one token filled it in under a minute. A new tolerance then got `not_saved`, like other new loads. A report can fail much sooner: at 256M, 600,000 flagged lines took 93 MB and were all confirmed, but each report on them reset its connection with no reply. At 512M it came.
13. **An upload that takes over a minute is cut off with no reply.** That happened to 0.9 MB of figures sent steadily at 12 KB a second. README's limits don't mention it, nor that a reference has at most 64 bytes.
14. **A share that's written as a fraction is accepted.** With `"0.8"` for 80%, `us`'s 500 counted in full, and outside owners got 496.00 of it with no warning. NOTES.md has any share count in full. Should one of 50% or less get a warning?
