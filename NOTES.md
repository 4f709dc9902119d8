# Notes

## Open questions about the spec
None.

## Rules that must always hold
1. The parts behind a total add up to it exactly, with rounding shown separately, and rounding never hides a real amount.
2. A sale between two companies of a report never counts in its result. It's removed once, at their lowest shared parent, and still counts below that.
3. An internal trade whose two sides disagree is always flagged, and one whose sides agree never is. Sides in one currency agree only if they cancel exactly. On the same figures, a larger tolerance never flags a trade that a smaller one accepts, and no tolerance changes the amount of any total.
4. A handle, for a month or a period, keeps explaining the figures that it was made from, whatever is loaded later for any month, and after a restart.
5. The group's owners and the outside owners together get the whole result, and no more.
6. A report waits for every subsidiary that it needs, and for nothing else. However many connections are waiting, it comes once, as soon as those figures are in.
7. A load that was confirmed is never lost. A restore drops only the loads that came after its backup. All that was confirmed still fits in the same memory after a restart. This relies on nobody replacing the data folder while the server runs, or cutting its file short.
8. A company's latest figures for a month, if they have any lines, are either in the report on the top of that month's tree or counted as unused in it.
9. A load that names the revision it replaces never replaces any other, even when callers send at the same moment.
10. Before rounding, a period's result is exactly the sum of its months' results as they all stood at one moment, for each account and each kind of owner. However the tree changes, no line counts twice or goes missing, in the report or in opening it.
11. A warning never changes what's saved, or any revision, amount, flag or handle.

## Other rules
**Loads**
- Every token may load and read everything.
- Each month needs its own tree and rates. Nothing is carried forward.
- Figures are a month's results, with no balance sheet. So a month has one rate for each currency, and there's no goodwill or unrealized profit in stock.
- A currency has the places that ISO 4217 gives it, or two if it isn't listed. An amount with more is refused.
- Names and references are case-sensitive.
- A `percent` or a `replaces` is read like a load's other numbers, so `"1"` and `1.0` are 1. A null is `invalid`, and so is a number of 2⁶³ or more.
- A first tolerance of 0 is still revision 1.
- A warning is also given for a repeated load, and for figures with no lines. A refusal never has one.

**Reports**
- Every company in a report has to send figures, even a holding company with no lines.
- A report needs no rates if everything is in its own currency.
- A waiting report uses the newest tree, rates, figures and tolerance at the moment that it's answered, and is told only once that it's waiting.
- A subsidiary's figures count in full, however small its parent's share. A company has one parent.
- "Outside" means everyone but the owners of the company that the report is for. They share in their company's own result, including its internal trade.
- An expansion by company or account leaves out those that have no lines in the total.
- A small report may queue behind very large ones on other connections.

**Trades**
- A company's lines with the same partner and reference are one side of one trade, whatever their accounts or signs.
- A trade inside the report is removed in full, even if it's flagged or the partner has no lines for it. Any difference falls on the owners of the lowest shared parent.
- A trade with a company outside the report, or with one that isn't in the tree at all, counts as an ordinary line.
- Two currencies are different even if they have the same rate, so the tolerance applies between them.
- A handle's flags follow today's rules, so one from an earlier version doesn't list a reversed invoice that its report flagged. That flag's own handles still open.

**Periods**
- A null `through` is `invalid`, so that a caller's slip can't turn a year into one month.
- A waiting period is refused as soon as any of its months gets a tree that lacks the company.
- A month's part has its total's `kind`, even if that `group` had no subsidiaries in that month.
- A flag's two sides keep their month's order, and the companies under `eliminations` are all in byte order, with the parent among them.
- A subsidiary's `months` include those in which it had no lines. One company's eliminations keep their total's `months`, even those in which it wasn't in the group.
- For `clears`, a trade is the same two names and reference in any month. A month in which it agreed, or had an unknown partner, makes no difference.
