# Group results with drilldown
This server combines subsidiaries' monthly figures into a group's result. A finance department loads an ownership tree, exchange rates and each company's figures, and then asks for a report on a month or a longer period. The server converts currencies, removes internal trade at the lowest shared parent, separates outside owners' shares, and flags trades whose two sides disagree.

Every total comes with a handle that opens it up, down to the lines as they were loaded. A handle keeps explaining the same figures after corrections and restarts.

## Running it
Build the server and start it:

```bash
stet build
TOKENS=finance:0123456789abcdef0123456789abcdef tmp/main --listen 127.0.0.1:9000 --data data
```

TOKENS is a list of `name:token` pairs, with commas between them. Make your own tokens from 16 random bytes. There's no TLS, so put a tunnel in front of the server for callers on other machines.

In a second terminal, this loads a month for two companies, asks for the group's report, and opens its total:

```bash
exec 3<>/dev/tcp/127.0.0.1/9000
cat >&3 <<'END'
{"id":"1","op":"sign_in","token":"0123456789abcdef0123456789abcdef"}
{"id":"2","op":"ownership","month":"2026-12","companies":[{"company":"hq"},{"company":"us","parent":"hq","share":"80"}]}
{"id":"3","op":"rates","month":"2026-12","rates":{"EUR":"1","USD":"0.9"}}
{"id":"4","op":"figures","month":"2026-12","company":"hq","currency":"EUR","lines":[{"account":"sales","amount":"90","trade":{"partner":"us","reference":"hq-1001"}}]}
{"id":"5","op":"report","month":"2026-12","company":"hq","currency":"EUR"}
{"id":"6","op":"figures","month":"2026-12","company":"us","currency":"USD","lines":[{"account":"sales","amount":"500"},{"account":"costs","amount":"-100","trade":{"partner":"hq","reference":"hq-1001"}}]}
END
for _ in 1 2 3 4 5 6 7; do read -r reply <&3; echo "$reply"; done

handle=$(grep -o '"handle":"[^"]*"' <<<"$reply" | head -1)
echo "{\"id\":\"7\",\"op\":\"expand\",$handle}" >&3
read -r reply <&3; echo "$reply"
```

Request 5 is told that it's waiting for `us`, and gets its report after request 6. The result is 450.00 euros, of which outside owners have 72.00. Request 7 opens it into hq's 90.00, us's 360.00 and eliminations of 0.00.

## What's proved
`stet prove` proves these rules for every input.

- **Parts add up.** A total or a part is the sum of its lines and eliminations, at their rates and their owners' stakes, rounded once. The parts and the rounding make the total, and the rounding is at most half a unit for the total and for each part. Opening a part gives the amount that was shown for it. The pages of a list of parts have each one once, with its own amount and handle.
- **Internal trade doesn't count.** A line adds nothing to the whole result of a group that holds both of its companies, and adds its full worth to any other group that holds its own.
- **Owners share the whole.** An accepted tree has just the companies, parents and shares that were listed. Stakes multiply down the tree, and none is negative. Before rounding, the group's owners and the outside owners together get the whole of any total.
- **A month's flags are right.** Each side that the rules under Flags call for is in just one flag, with the right reason and the sum of its lines, and no other side is in any. Between two of a report's companies, a trade that cancels exactly is never flagged, and any gap in one currency always is.
- **A tolerance hides little.** It changes no month's total, and on the same figures a larger one never adds a flag. It never excuses two sides with the same sign, or a side that's over a tenth short of the other.
- **Corrections are safe.** No load changes or removes an earlier one. A load whose `replaces` isn't the latest revision changes nothing, and no other load is refused as a conflict.
- **Handles last.** A report is made from the latest tree, figures, rates and tolerance, and the load that its handles name leads back to just those, after any later loads.
- **A report waits only for what it needs.** It waits for exactly those of its companies that have no figures, and is then ready unless a rate is missing. When a connection checks its waiting reports, it loses none, takes none twice, and leaves none that could be answered or refused.
- **A period is the sum of its months,** before rounding, for any account and kind of owner. It has each month once, as they all stood at one moment and with one tolerance. One step, which puts the months over a common divisor, is checked on every call.
- **Slips are noticed.** A company's latest lines are used by the report on the top of the tree, unless the tree lacks the company, and only such a company is called unused. Each warning is chosen just when it applies, and `small_share` has exactly the right companies.

The proofs take the store's library and the big numbers at their word, including that each load's id sorts after all earlier ones. They also rely on saved data reading back as it was written. They don't rule out a panic, which would close one connection.

## What's only tested
`stet test --scripts` checks the rest.

- **Requests and replies** are only tested. That covers reading a request, accepting a good tree, splitting a total in the way that was asked for, and writing a handle as text and opening it again. It also covers a reply's labels, order, warning and amounts as text, a line's `source`, a flag's `difference`, the pages of flags, that a later page comes from the right list, and each currency's places. Reports on random groups of up to 40 companies, and on up to 24 months, are compared with a plain model.
- **The rest of a period** is only tested: each part's `kind` and `months`, its flags and `clears`, its `unused`, the `month` in an error, and that a tolerance leaves its amounts alone.
- **The order of events** is only tested. Each correction gets a new number and a repeat doesn't, callers who send at the same moment take turns, a waiting connection is woken and answered, and every unused name is found. Random runs of requests are compared with a model of who should hear what.
- **Crashes and restarts** are tested on a simulated network, disk and clock. No confirmed load is lost, and handles still open, even if the clock is set back.
- **Sizes, memory and time** are tested by the scripts in test/, which run the built server. They also run the example above and the steps for a backup. slow/asking_early.sh runs the largest year, and has to be started by hand.

## Reference
### Requests
Each request and each reply is one line of JSON over TCP. A request has an `op`, and an `id` of your choice, which its replies repeat. You can send many without waiting, as long as you keep reading. They're answered in order, except for reports that have to wait.

| `op` | Other fields | The reply's `type` |
|-|-|-|
| `sign_in` | `token`. It has to come first, within 10 seconds. | `signed_in` |
| `ownership` | `month`, `companies`: a list of `company`, `parent` and `share` (a percentage). The one at the top has only `company`. | `loaded` |
| `rates` | `month`, `rates`: what one unit of each currency is worth in some common one | `loaded` |
| `figures` | `month`, `company`, `currency`, `lines`: a list of `account`, `amount` and optionally `trade` | `loaded` |
| `tolerance` | `percent`: from 0 to 10, with up to four places. It has no `month`. | `loaded` |
| `report` | `month`, `company`, `currency`, and optionally `through` | `report`, perhaps after `waiting` |
| `expand` | `handle`, and optionally `by` (`company`, `account`, `owner`, or for a period `month`) and `offset` | `parts` or `source` |
| `flags` | `handle` (any from the report), and optionally `offset` | `flags` |

### Loads
Loads can come in any order. Each one replaces the whole of the month's tree, its rates, that company's figures or the tolerance, and `loaded` gives the `revision` once it's on disk. A load that repeats the latest one keeps its revision, so trying again is safe.

Income is positive and costs are negative. Send numbers as text or as JSON numbers. An internal line's `trade` has the other company as `partner`, and a `reference` that both sides use. One reference between two companies is one trade, so errors in sales both ways could cancel with no flag. To avoid that, start each reference with the seller's name, as in `hq-1001`.

Without `replaces` the last load to arrive wins, so an old one that's sent again can undo a correction. To prevent that, set `replaces` to the revision that you mean to replace, or to 0 for none. If that isn't the latest, the load gets `conflict`, unless it's a repeat. A bad load is `invalid` whatever it replaces, and so is a `replaces` that isn't a whole number from 0 up.

**A load can't be sent in parts,** since each one replaces the last. Two halves would both be confirmed, and only the second would count. If figures are too large, first add together the lines that have the same account and trade.

### Warnings
A load that looks like a slip is still saved, and its `loaded` has a `warning`.

| `warning` | When it's given |
|-|-|
| `no_tree` | Figures or rates are for a month that has no tree. **A wrong month that has a tree gets no warning,** and the load replaces that month's. |
| `not_in_tree` | The month's tree lacks the company that sent figures. |
| `small_share` | A company's own `share` in the tree is 50 or less, as when `"0.8"` is meant as 80%. It counts as it was written. `companies` has all such names in byte order. |

### Reports
A report covers a company and all that's under it. If some of those have no figures, `waiting` lists them as `missing`, and the report follows under the same id when they've arrived. Closing the connection, or just its sending side, cancels that. A report never waits for a tree or a rate.

A report has its `total`, the same split `by_account` and `by_owner`, and the first page of its flags as `flagged`. Its `unused` names the companies that aren't anywhere in the month's tree, but whose latest figures for the month have lines. `companies` has the first 1,000 in byte order, and `count` is for them all. To take a name off that list, send figures with no lines for it. `unused` changes no amount, flag or handle.

### Totals
A total has an `amount`, as text in the report's currency, a `handle` and a `kind`. It may be narrowed to one `account`, one `trade`, or the `group` or `outside` `owners`. Expanding by company, which is the default, goes like this:

| `kind` | What it adds up | Its parts |
|-|-|-|
| `group` | `company` and all that's under it | that company, its subsidiaries and its eliminations |
| `company` | `company`'s own figures | its lines |
| `eliminations` | what's removed `at` a parent, or just what came from one `company` | each company's, and then each `elimination` |
| `line`, `elimination` | `company`'s line number `line`, from 0, or its opposite | none: `source` has the line, its rates, the group's share and the revisions used |

Each amount is rounded once from its exact value, with ties going away from zero, and `parts` and `rounding` always add up to the total. Parts and flags come 1,000 at a time, and the `rounding` is for all of the pages together. If there's a `next`, send it as `offset`, which is quickest on the same connection within 10 seconds.

### Flags
A flag has a `reason`, the trade's `sides`, each with what was `booked` and a total to open, and their `difference`. A trade with a company that's in the tree but outside the report isn't checked.

| `reason` | When it's given |
|-|-|
| `mismatch` | Both companies have lines for the trade, and the sides don't agree. |
| `one_sided` | The partner has no such trade, and the side doesn't come to exactly zero. |
| `unknown_partner` | The partner isn't in the month's tree, whatever the amount. |

Sides in one currency agree only if they cancel exactly. Sides in two are compared at the month's rates, before any rounding. They agree if their gap is less than half of each currency's smallest unit, added together, so lines that were rounded one by one can add up to a flag. They also agree if the gap is at most the **tolerance**, as a percentage of the larger side, which allows for invoices that are booked at the day's rate.

There's one tolerance for the whole server, which is 0 until it's loaded. Every later report uses it, on any month, even one that was already waiting. **A handle keeps its report's tolerance,** so to see the flags under a new one, ask for the report again. Each page of flags has the `tolerance` that was applied, such as `"1.0000"`, unless that's 0.

### Periods
A period runs from a report's `month` through its `through`. Each month counts by its own tree, rates and figures, so a company that's bought, sold or moved counts only while it's in the group, at each month's share. A total is rounded only once, so it may differ from the sum of the monthly reports. A period's replies differ from a month's in these ways:

- The report also has `by_month`, and every total has `months`, the list of those that it covers. Expanding by `month` gives a part for each of them, even an empty one.
- A part keeps its total's `months`, but a month's part, a line or an elimination has just its own. A subsidiary has those in which it was directly under that parent, so one that moved is under both. It's a `group` if it had subsidiaries in any of them, and otherwise a `company`.
- Companies come in byte order, except that a group's own company is first and its eliminations are last. Lines and eliminations come by month, and then by number.
- It's refused at once if any month has no tree, or a tree without the company. Otherwise it waits for every month's figures, as one waiting report, and only then can be refused for a missing rate. These errors have the earliest `month` at fault.
- Each entry of `missing` and of `unused.companies` is like `{"month":"2026-01","company":"us"}`, in order of month and then of name. `unused` lists the first 1,000 entries, and counts them all.
- Its flags are those of each month in turn, each with its `month` and `clears`. That's true if all of the trade's `mismatch` and `one_sided` sides in the period were booked in one currency, and together come to exactly zero, as when an invoice arrives a month late. **A trade booked in two currencies never clears,** and nor does an `unknown_partner`.

### Errors
An `error` reply has a `message`, and one of these codes as its `error`.

| `error` | What it means |
|-|-|
| `invalid` | The request is malformed or over a limit, or what it loads contradicts itself. If the line is too long or has no good `id`, the reply has no `id` and the connection is closed. |
| `denied` | The connection didn't begin with a valid token, or there have been too many tries. It's closed. |
| `conflict` | The load's `replaces` isn't the latest revision, and nothing changed. `revision` has the latest, or 0 for none. |
| `not_saved` | The server couldn't save the load, and nothing changed. |
| `maybe_saved` | Saving failed partway. It's safe to send the load again. |
| `no_ownership` | The month has no tree. |
| `unknown_company` | The month's tree doesn't have the company. |
| `missing_rate` | The figures are in, but the month lacks a rate that the report needs. A report that was waiting gets this too, and has to be asked for again. |
| `unknown_handle` | The handle didn't come from the data that this server has. |
| `too_many_waiting` | The connection has as many waiting reports as it may. |

### Limits
- A request takes up to 4 MiB, or 1 KiB for `sign_in`, and its `id` is 1 to 64 bytes of text.
- A request has a minute to arrive once it has begun, or the connection is closed with no reply.
- Once unread replies fill the socket, the server takes only 8 MiB more of requests, and a minute later it resets the connection.
- A tree has up to 2,000 companies on 50 levels, and a company has up to 10,000 lines a month.
- A period has 1 to 24 months, and a connection has up to 5,000 waiting reports.
- A name has 1 to 40 letters, digits, `.`, `-` or `_`. A reference has 1 to 64 bytes.
- A line's amount is at most 10¹⁴ either way, a rate is at most 10⁶ with 12 places, and a share has 4 places.
- Every revision is kept for good, in memory as well as on disk, and loads get `not_saved` once either is nearly full. A request that doesn't fit in the memory that's left resets its connection.
- If the data file is cut short after a crash, as by an incomplete copy, the server starts without the loads that were cut off, and only its log says so.
- After a tolerance has been loaded, a build from before tolerances won't start on the data.

### Speed
| The job | What it took |
|-|-|
| A report on a million lines | 0.4 s |
| A report on 20 million lines | 6 s and 3 GB, or 18 s and 9 GB with ten million different accounts |
| A period of 24 months with 19 million lines in all | 7 s and 5 GB, while other callers waited 5 ms at most |
| A connection's first report after a month gets a tree or figures, if a million names have sent figures for it | 1.5 s more |
| 24,000 loads, with 2,000 companies each waiting for its year on its own connection | 13 s, against 15 s if they ask afterwards |
| 2,000 reports that wait on just 20 connections | 1.0 s, against 0.3 s if they ask afterwards |

A period takes a quarter to a half longer than its months' reports together, and needs the memory for all of them at once. Asking early can take about three times as long if one connection has a hundred or more reports waiting.

### Backups
**Never replace, move or copy the data folder while the server runs.** The server doesn't check for that. If the folder is replaced, it can confirm a load that's gone after the next restart, and a copy may be incomplete.

So for either job, first stop the server with Ctrl-C or SIGTERM, and **wait until it has exited**. Waiting reports are canceled, so their callers have to ask again. Then run the commands in bash on Linux, in the folder that holds `data`, and start the server again as usual. They print `done` only if every step worked.

**To make a backup,** give it a new name in the first line. One that's already there is never overwritten.

```bash
backup=backups/first
mkdir -p backups && copy=$(mktemp -d backups/unfinished.XXXXXX) &&
  cp -a data/. "$copy" && sync &&
  mv -T "$copy" "$backup" && sync && echo done
```

Keep a copy of the backup's whole folder on another machine too.

**To restore one,** name it in the first line. The backup stays as it is, and the data that it replaces is kept in a folder that starts with `backups/replaced.`.

```bash
backup=backups/first
mkdir -p backups && copy=$(mktemp -d backups/unfinished.XXXXXX) &&
  cp -a "$backup/." "$copy" && sync &&
  { test ! -e data || mv -T data "$(mktemp -d backups/replaced.XXXXXX)"; } &&
  mv -T "$copy" data && sync && echo done
```

Don't start the server until a restore has printed `done`. It then has none of the loads that came after the backup, and handles that depend on those get `unknown_handle`. The lost revision numbers are given out again, so a sender that remembers a lost revision 2 can replace someone else's revision 2 with no `conflict`. Tell senders, so that they check what's there and send their loads again.

A failed try may leave a folder that starts with `backups/unfinished.`, which you can delete.

## The code
These files are in src/.

| The job | Where it's done |
|-|-|
| Starting, and running a connection | main.stet and talk.stet, with requests.stet, replies.stet and refusal.stet |
| Carrying out a request | session.stet, which does long work by threads.stet |
| Saving a load | loading.stet, warnings.stet and state.stet. What's loaded is in figures.stet, ownership.stet, rates.stet and tolerance.stet |
| Waiting for figures | waiting.stet has the reports, and alarm.stet says when to look at them |
| Gathering what a report needs | questions.stet, books.stet for a month, periods.stet for a period, and unused.stet for what's left out |
| Adding up a month | totals.stet, with places.stet, stakes.stet, explanations.stet and rounding.stet |
| Adding up a period | period_totals.stet, with named_places.stet and scales.stet |
| Finding flags | trades.stet, and period_flags.stet for what clears |
| Showing a report or a list | reports.stet, and scopes.stet for all that a month and a period show differently |
| Opening a handle | listings.stet, with handles.stet and period_handles.stet. bookmark.stet keeps a long list between pages |

src/proofs/ has the steps behind the proof of the sums, and proofs/found/ has the proofs that took a long search. src/scenes/ has the tests that run the whole server in a simulation.
