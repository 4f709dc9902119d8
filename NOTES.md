# Notes

## Open questions about the spec
Each has a decision that the program follows until the owner says otherwise.
- **What are "figures"?** A month's results: signed amounts by account, with income positive. There's no balance sheet, so a month has one rate for each currency, and there's no goodwill or unrealized profit in stock.
- **When do two sides in different currencies disagree?** When they don't cancel at the month's rates, by more than rounding explains. A group that books internal trade at each day's rate will see many flags, and would need a tolerance.
- **What happens to a trade that's flagged?** Both sides are still removed in full, and the report is still given. The difference falls on the owners of the lowest shared parent.
- **Do outside owners share in a company's internal trade?** Yes. They get their share of that company's own result, including what it sold to the rest of the group.
- **Who may do what?** Every caller with a token may load and read everything.

## Rules that must always hold
1. The parts behind a total add up to it exactly, with rounding shown separately, and rounding never hides a real amount.
2. A sale between two companies of a report never counts in its result. It's removed once, at their lowest shared parent, and still counts below that.
3. An internal trade whose two sides disagree is always flagged, and one whose sides agree never is.
4. A handle keeps explaining the figures that it was made from, whatever is loaded later, and after a restart.
5. The group's owners and the outside owners together get the whole result, and no more.
6. A report waits for every subsidiary that it needs, and for nothing else.
7. A load that was confirmed is never lost.
