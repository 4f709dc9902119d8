# Group results with drilldown
A reporting server that combines subsidiaries' monthly figures across currencies and ownership. It removes internal trade at the lowest shared parent, separates outside owners' shares, and flags trades whose two sides disagree. A report covers one month, or a period such as a quarter or a year. Every total comes with a handle that opens it up, down to the lines as they were loaded. A handle keeps working after corrections and restarts.

## Running it
    stet build
    TOKENS=finance:0123456789abcdef0123456789abcdef tmp/main --listen 127.0.0.1:9000 --data data

TOKENS is a list of `name:token` pairs, with commas between them. Make your own tokens from 16 random bytes. There's no TLS, so put a tunnel in front of it for callers on other machines.

Then, in bash:

```bash
exec 3<>/dev/tcp/127.0.0.1/9000
cat >&3 <<'END'
{"id":"1","op":"sign_in","token":"0123456789abcdef0123456789abcdef"}
{"id":"2","op":"ownership","month":"2026-12","companies":[{"company":"hq"},{"company":"us","parent":"hq","share":"80"}]}
{"id":"3","op":"rates","month":"2026-12","rates":{"EUR":"1","USD":"0.9"}}
{"id":"4","op":"figures","month":"2026-12","company":"hq","currency":"EUR","lines":[{"account":"sales","amount":"90","trade":{"partner":"us","reference":"hq-1001"}}]}
{"id":"5","op":"report","month":"2026-12","company":"hq","currency":"EUR"}
{"id":"6","op":"figures","month":"2026-12","company":"us","currency":"USD","lines":[{"account":"sales","amount":"500"},{"account":"costs","amount":"-100","trade":{"partner":"hq","reference":"hq-1001"}}]}
END
for _ in 1 2 3 4 5 6 7; do read -r reply <&3; echo "$reply"; done

handle=$(grep -o '"handle":"[^"]*"' <<<"$reply" | head -1)
echo "{\"id\":\"7\",\"op\":\"expand\",$handle}" >&3
read -r reply <&3; echo "$reply"
```

Request 5 is told that it's waiting for `us`, and gets its report after request 6. The result is 450.00 euros, of which outside owners have 72.00. Request 7 opens it into hq's 90.00, us's 360.00 and eliminations of 0.00.

## Backups
**Never replace, move or copy the data folder while the server runs.** The server doesn't check for that. If the folder is replaced, it can confirm a load that's gone after the next restart, and a copy may be incomplete.

So for either job, first stop the server with Ctrl-C or SIGTERM, and **wait until it has exited**. Waiting reports are canceled, so their callers have to ask again. Then run the commands in bash on Linux, in the folder that holds `data`, and start the server again as usual. They print `done` only if every step worked.

**To make a backup,** give it a new name in the first line. One that's already there is never overwritten.

```bash
backup=backups/first
mkdir -p backups && copy=$(mktemp -d backups/unfinished.XXXXXX) &&
  cp -a data/. "$copy" && sync &&
  mv -T "$copy" "$backup" && sync && echo done
```

Keep a copy of the backup's whole folder on another machine too.

**To restore one,** name it in the first line. The backup stays as it is, and the data that it replaces is kept in a folder that starts with `backups/replaced.`.

```bash
backup=backups/first
mkdir -p backups && copy=$(mktemp -d backups/unfinished.XXXXXX) &&
  cp -a "$backup/." "$copy" && sync &&
  { test ! -e data || mv -T data "$(mktemp -d backups/replaced.XXXXXX)"; } &&
  mv -T "$copy" data && sync && echo done
```

Don't start the server until a restore has printed `done`. It then has none of the loads that came after the backup, and handles that depend on those get `unknown_handle`. Tell senders, so that they send them again. A failed try may leave a folder that starts with `backups/unfinished.`, which you can delete.

## The protocol
Each request and each reply is one line of JSON over TCP. A request has an `op`, and an `id` of your choice (text of up to 64 bytes), which its replies repeat. You can send many without waiting, but keep reading: once unread replies fill the socket, the server takes only 8 MiB more of requests, and a minute later it resets the connection. Requests are answered in order, except for reports that have to wait.

| `op` | Other fields | The reply's `type` |
|-|-|-|
| `sign_in` | `token`. It has to come first, within 10 seconds. | `signed_in` |
| `ownership` | `month`, `companies`: a list of `company`, `parent` and `share` (a percentage). The one at the top has only `company`. | `loaded` |
| `rates` | `month`, `rates`: what one unit of each currency is worth in some common one | `loaded` |
| `figures` | `month`, `company`, `currency`, `lines`: a list of `account`, `amount` and optionally `trade` | `loaded` |
| `tolerance` | `percent`: from 0 to 10, with up to four places. It has no `month`. | `loaded` |
| `report` | `month`, `company`, `currency`, and optionally `through` | `report`, perhaps after `waiting` |
| `expand` | `handle`, and optionally `by` (`company`, `account`, `owner`, or for a period `month`) and `offset` | `parts` or `source` |
| `flags` | `handle` (any from the report), and optionally `offset` | `flags` |

**Loads** can come in any order, but a report is refused if a rate is missing when its figures are in, even if it was waiting. Each load replaces the whole of the month's tree, its rates, that company's figures or the tolerance, and `loaded` gives the `revision` once it's on disk. Income is positive and costs are negative. Send numbers as text or as JSON numbers. An internal line's `trade` has the other company as `partner`, and a `reference` that both sides use.

One reference between two companies is one trade, since the input can't tell a credit note from a sale the other way. If sales in both directions share a reference, errors in them can cancel with no flag. So start each reference with the seller's name, as in `hq-1001`.

Any load may have `replaces`: the revision that you mean to replace, or 0 for none. If that isn't the latest, the load is refused with `conflict`, the error has the latest `revision` (0 for none), and nothing changes. A good load that repeats the latest one is confirmed with that revision, whichever it names, so trying again is safe. A bad load is `invalid` whatever it replaces, and so is a `replaces` that isn't a whole number from 0 up. Without `replaces` the last to arrive wins, so an old load that's sent again can undo a correction.

**After a restore from a backup,** the revision numbers of the loads that were lost are given out again, and `replaces` names whichever revision has that number now. So a sender that remembers a lost revision 2 can replace someone else's revision 2 with no `conflict`. Tell senders of a restore, so that they check what's there before they replace it.

Figures are accepted for any name, since their tree may come later. But if the month has a tree that lacks the company, `loaded` has `"warning":"not_in_tree"`. Figures or rates for a month that has no tree are accepted too, with `"warning":"no_tree"`, in case the month is a slip. **A wrong month that has a tree gets no such warning,** and the load replaces that month's.

A `share` is a percentage, so `"0.8"` is less than 1%, and counts as that. If any company's own `share` is 50 or less, the tree's `loaded` has `"warning":"small_share"`, and `companies` with all of their names in byte order. The group's stake through several parents doesn't matter for this.

**A report** covers a company and all that's under it. If some of those have no figures, `waiting` lists them as `missing`, and the report follows under the same id when they've arrived. Closing the connection, or just its sending side, cancels that. A report has its `total`, the same split `by_account` and `by_owner`, and the first page of its flags as `flagged`.

Every report also has `unused`: the companies that aren't anywhere in the month's tree, and whose latest figures for the month have at least one line, as the report is answered. `companies` has the first 1,000 names in byte order, and `count` is for them all. To take a name off the list, send figures with no lines for it. `unused` changes no amount, flag or handle.

**A total** has an `amount`, as text in the report's currency, a `handle`, and a `kind`. It may be narrowed to one `account`, one `trade`, or the `group` or `outside` `owners`. Expanding by company, which is the default, goes like this:

| `kind` | What it adds up | Its parts |
|-|-|-|
| `group` | `company` and all that's under it | that company, its subsidiaries and its eliminations |
| `company` | `company`'s own figures | its lines |
| `eliminations` | what's removed `at` a parent, or just what came from one `company` | each company's, and then each `elimination` |
| `line`, `elimination` | `company`'s line number `line`, from 0, or its opposite | none: `source` has the line, its rates, the group's share and the revisions used |

`parts` and `rounding` always add up to the total. Lists of parts and flags come 1,000 at a time. If there's a `next`, send it as `offset`, which is quickest on the same connection within 10 seconds. The `rounding` is for all of the pages together.

**A flag** has the trade's `sides`, each with what was `booked` and a total to open, and their `difference`. Its `reason` is `mismatch`, `one_sided` if the partner has no such trade and the side doesn't come to exactly zero, or `unknown_partner`, whatever the amount, if the partner isn't in the month's tree.

**The tolerance** allows for invoices that are booked at the day's rate. Two sides in different currencies agree if their gap is only rounding, or is at most that percentage of the larger side, at the month's rates and before any rounding. Sides in one currency have to cancel exactly. It changes no amount, and no `one_sided` or `unknown_partner` flag.

There's one for the whole server, which is 0 until it's loaded. Once it's confirmed, every report uses it, on any month, even one that was already waiting. **A handle keeps its report's tolerance,** so that its pages of flags always fit together. To see the flags under a new one, ask for the report again. Each page of flags, including a report's `flagged`, has the `tolerance` that was applied, such as `"1.0000"`, unless that's 0. After a tolerance has been loaded, a build from before tolerances won't start on the data.

**A period** runs from a report's `month` through its `through`, and has 1 to 24 months. Anything else is `invalid`. Each month counts by its own tree, rates and figures, as they all stood at one moment. So a company that's bought, sold or moved counts only while it's in the group, at each month's share. Every total is rounded once from its exact value, so it may differ from the sum of the monthly reports. A period's replies differ from a month's in these ways:

- The report also has `by_month`, and every total has `months`, the list of those that it covers. Expanding by `month` gives a part for each of them, even an empty one.
- A part keeps its total's `months`, but a month's part, a line or an elimination has just its own. A subsidiary has those in which it was directly under that parent, so one that moved is under both. It's a `group` if it had subsidiaries in any of them, and otherwise a `company`.
- Companies come in byte order, except that a group's own company is first and its eliminations are last. Lines and eliminations come by month, and then by number.
- It's refused at once if any month has no tree, or a tree without the company. Otherwise it waits for every month's figures, as one waiting report, and only then can be refused for a missing rate. These errors have the earliest `month` at fault.
- Each entry of `missing` and of `unused.companies` is like `{"month":"2026-01","company":"us"}`, in order of month and then of name. `unused` lists the first 1,000 entries, and counts them all.
- Its flags are those of each month in turn, each with its `month` and `clears`. That's true if all of the trade's `mismatch` and `one_sided` sides in the period were booked in one currency, and together come to exactly zero, as when an invoice arrives a month late. **A trade booked in two currencies never clears,** and nor does an `unknown_partner`.

**An `error`** has a `message`, and one of the codes that src/refusal.stet explains. The connection is closed after `denied`, and after a line that's too long or has no id.

**Limits.** A tree has up to 2,000 companies on 50 levels, a company 10,000 lines a month, and a connection 5,000 waiting reports. A request takes up to 4 MiB. A name is up to 40 letters, digits, `.`, `-` or `_`. A line's amount is at most 10¹⁴ either way, a rate is at most 10⁶ with 12 places, and a share has 4 places.

**A load can't be sent in parts,** since each one replaces the last. Two halves would both be confirmed, and only the second would count. If figures are over 10,000 lines or 4 MiB, first add together the lines that have the same account and trade.

Every revision is kept for good, in memory as well as on disk, and loads get `not_saved` once either is nearly full. A request that doesn't fit in the memory that's left resets its connection. A report on a million lines took 0.4 s. On 20 million it took 6 s and the server used 3 GB, or 18 s and 9 GB with ten million different accounts. A connection's first report on a month after that month gets a tree or figures also looks at each name that has sent figures for it, which took 1.5 s for a million names.

A load doesn't slow down for connections that are waiting for something else. With 2,000 companies each waiting for its year on a connection of its own, the 24,000 loads and the reports took 13 s, against 15 s if they asked afterwards. Asking early can take about three times as long if one connection has a hundred or more reports waiting, since they're answered one by one between loads. For 2,000 reports on 20 connections, that was 1.0 s against 0.3 s.

A period takes about a quarter longer than its months' reports together, and needs the memory for all of them at once. On 24 months with 19 million lines in all it took 7 s and the server used 5 GB, while other callers waited 5 ms at most. If every line has an account of its own, it takes half as long again as the months do.

## What's proved
These gaps apply to all of the rules below:
- **Requests and replies are only tested.** That covers reading a request, handing it to the proved code, and putting the reply together, with its labels, its amounts as text, the order of its lists and a line's `source`.
- **The store's library and the big numbers are taken at their word.** Each load gets an id from the store, which promises that it sorts after all earlier ones. Every rule about the latest load, a handle or waiting depends on that. That loads use those ids is only tested, with the clock set back.
- **Restarts are only tested.** The proofs rely on saved trees having no repeated name, and saved figures having whole units and no trade with their own company. Every load is proved to keep that true, but it isn't checked when data is read back from disk.
- **A panic isn't ruled out.** It would close one connection.

**Parts add up,** in a month or a period (totals.stet, period_totals.stet, places.stet, named_places.stet, rounding.stet, reports.stet, period_reports.stet)
- A total is the sum of the lines and eliminations that it covers, each at its company's rate and its owners' stake, rounded once with ties going away from zero. So is each of its parts, and opening a part in any way gives the amount that was shown for it.
- Before rounding, the parts make up the whole total. After it, the parts and the rounding do, and the rounding is at most half a unit for the total and for each part.
- The pages of an expansion have every part once, each with its own amount and handle.
- That a total is split in the way that was asked for, and that a later page comes from the right list, are only tested.

**Internal trade** (totals.stet, places.stet, ownership.stet)
- A line adds nothing to the result of a group that holds both of its companies, and its whole worth to any other group that holds its own. Its elimination is in exactly the groups that hold both. This is about the whole result: an internal sale does move some of it between the group's owners and the outside owners.

**Owners** (ownership.stet, stakes.stet, totals.stet)
- A tree that's accepted has just the companies that were listed, each once, with their parents and shares. That a good tree is accepted is only tested.
- The group's stake in a company is its stake in the parent times the parent's share, and nobody's stake is negative. Before rounding, the group's owners and the outside owners together get the whole of any total.

**A month's flags** (trades.stet)
- A trade between two of the report's companies is flagged if its sides disagree, and never if they cancel exactly. If only one company has lines for it, it's flagged unless those come to zero.
- Sides in one currency agree only if they cancel exactly, whatever the tolerance.
- Sides in two currencies agree if their gap at the month's rates is within the tolerance, or is less than half of each currency's smallest unit, added together. Any other gap is flagged. That allows for rounding each side's total once, but lines that were rounded one by one can add up to a flag.
- A trade whose partner isn't in the tree is always flagged. One whose partner is in the tree but outside the report never is.
- A flagged side is in just one flag, with the right reason and the sum of its lines. A flag's `difference` and the pages of flags are only tested.

**The tolerance** (trades.stet, state.stet, books.stet, totals.stet, periods.stet)
- Loading one changes none of the figures, rates or trees that a report is made from, and no month's total depends on it, before rounding or after. That the amounts in a period's report stay the same is only tested.
- On the same figures, a larger tolerance never flags a trade that a smaller one accepts, in any month.
- It never excuses two sides with the same sign, or a side that's over a tenth short of the other.
- All of a period's months use the same one.

**Unused figures** (unused.stet)
- If a company's latest figures have any lines, the report on the top of the tree uses them, unless the tree lacks the company. A name is only found to be unused if the tree lacks it and its latest figures have lines.
- That every such name is found and counted once, and that the list is brought up to date after each load, are only tested.

**Warnings** (warnings.stet)
- Figures get `no_tree` just when their month has no tree, and `not_in_tree` just when its tree lacks the company. Rates get `no_tree` just when their month has no tree.
- The companies found for `small_share` are exactly those that were listed with a share of 50 or less.
- Their order, that `loaded` carries each warning, and that a load with one is saved like any other are only tested.

**Replacing a revision** (state.stet)
- A load whose `replaces` isn't the latest revision's number changes nothing. It's refused unless it repeats the latest, and no other good load is refused as a conflict.
- So two senders can't both replace the same revision, but that also needs two things that are only tested: each correction gets a new number, and callers who send at the same moment take turns.
- That a repeat keeps its number, and the `revision` in a `conflict`, are only tested too.

**Handles,** for a month or a period (state.stet, books.stet, handles.stet, periods.stet, period_handles.stet)
- No load changes or removes an earlier one. That's also checked at each save.
- A report is made from the latest tree, figures, rates and tolerance.
- Its handles lead back to just those, after any number of later loads. Writing a handle as text, reading it back, and accepting each one that was given out are only tested.

**Waiting** (ownership.stet, books.stet, waiting.stet)
- A report covers just its company and all that's under it, with their parents and shares. It waits for exactly those that have no figures. With none missing it's ready, unless the month lacks a rate that it needs.
- When a connection checks its waiting reports after a load, it loses none and takes none up twice. A report that it leaves waiting, for a month or a period, couldn't have been answered or refused.
- That the connection is woken by each load that it needs and isn't slowed by others, and that it makes that check and sends the answers, are only tested.

**Periods** (periods.stet, scales.stet, period_totals.stet)
- A period has each of its months once, as they all stood at one moment. Each has the tree, figures and rates that a report on it alone would have.
- Before rounding, its result is the sum of those months' results, for any account and any kind of owner, however the tree changes. One step in that, putting the months over a common divisor, is checked on every call.
- It's refused at once if any month lacks a tree or the company. Otherwise it waits for exactly the figures that haven't come. With none missing it's ready, unless a month lacks a rate that it needs.
- Each part's `kind` and `months`, the `month` in an error, a period's `unused`, and its list of flags with `clears` are only tested.

## What's only tested
- **Replies, from end to end.** Totals, flags and sources are compared with a plain model on random groups, whose trees, figures, rates and tolerances are loaded in any order and later replaced. That covers every total in reach for up to 5 companies, and one random way down for up to 40. Periods are compared in the same ways, with a new tree each month: every total in reach for up to 3 months, and one way down for 24.
- **Orders of requests.** Random runs of loads, corrections, reports, hang-ups and power failures are compared with a model of who should hear what, and when, including conflicts, warnings and unused figures, for months and for periods. Other tests have callers act at the same moment.
- **That a confirmed load is never lost,** and that handles survive crashes and power failures. These run on a simulated network and disk, as do signing in and the wire format.
- **Each currency's number of places,** which comes from the library.
- **Sizes, memory and time,** by the scripts in test/, which run the built server. They send the largest tree, figures and number of waiting reports, and restart it with its memory full. They also check that waiting reports don't hold up other callers, that a list's later pages are quick, and that reports still come when unused figures fill the memory. One runs 24 months of the largest tree, and checks that the period takes less than twice as long as its months and that others are answered meanwhile. Another times asking early against asking afterwards, on up to 2,000 connections, and slow/asking_early.sh runs it on the largest tree's year.
- **Backups,** by a script that runs the commands above as they're shown.

## The code
main.stet starts the server, and talk.stet runs each connection, with requests.stet, replies.stet, waiting.stet and bookmark.stet. loading.stet saves figures, rates, trees and tolerances in state.stet, with warnings from warnings.stet. books.stet gathers what a report needs, unused.stet finds the figures that it leaves out, totals.stet adds it up, trades.stet finds its flags, and reports.stet shows it, with handles from handles.stet. For a period, periods.stet gathers each month's books, period_totals.stet adds them up with scales.stet and named_places.stet, period_flags.stet finds what clears, and period_reports.stet shows it, with handles from period_handles.stet. src/proofs/ has the steps behind the proof of the sums, and proofs/found/ has the proofs that took a long search.
