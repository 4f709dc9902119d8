# Group results with drilldown
A reporting server that combines subsidiaries' monthly figures across currencies and ownership. It removes internal trade at the lowest shared parent, separates outside owners' shares, and flags trades whose two sides disagree. Every total comes with a handle that opens it up, down to the lines as they were loaded. A handle keeps working after corrections and restarts.

## Running it
    stet build
    TOKENS=finance:0123456789abcdef0123456789abcdef tmp/main --listen 127.0.0.1:9000 --data data

TOKENS is a list of `name:token` pairs, with commas between them. Make your own tokens from 16 random bytes. There's no TLS, so put a tunnel in front of it for callers on other machines.

Then, in bash:

```bash
exec 3<>/dev/tcp/127.0.0.1/9000
cat >&3 <<'END'
{"id":"1","op":"sign_in","token":"0123456789abcdef0123456789abcdef"}
{"id":"2","op":"ownership","month":"2026-12","companies":[{"company":"hq"},{"company":"us","parent":"hq","share":"80"}]}
{"id":"3","op":"rates","month":"2026-12","rates":{"EUR":"1","USD":"0.9"}}
{"id":"4","op":"figures","month":"2026-12","company":"hq","currency":"EUR","lines":[{"account":"sales","amount":"90","trade":{"partner":"us","reference":"inv-1"}}]}
{"id":"5","op":"report","month":"2026-12","company":"hq","currency":"EUR"}
{"id":"6","op":"figures","month":"2026-12","company":"us","currency":"USD","lines":[{"account":"sales","amount":"500"},{"account":"costs","amount":"-100","trade":{"partner":"hq","reference":"inv-1"}}]}
END
for _ in 1 2 3 4 5 6 7; do read -r reply <&3; echo "$reply"; done

handle=$(grep -o '"handle":"[^"]*"' <<<"$reply" | head -1)
echo "{\"id\":\"7\",\"op\":\"expand\",$handle}" >&3
read -r reply <&3; echo "$reply"
```

Request 5 is told that it's waiting for `us`, and gets its report after request 6. The result is 450.00 euros, of which outside owners have 72.00. Request 7 opens it into hq's 90.00, us's 360.00 and eliminations of 0.00.

## The protocol
Each request and each reply is one line of JSON over TCP. A request has an `op`, and an `id` of your choice (text of up to 64 bytes), which its replies repeat. You can send many without waiting. They're answered in order, except for reports that have to wait.

| `op` | Other fields | The reply's `type` |
|-|-|-|
| `sign_in` | `token`. It has to come first, within 10 seconds. | `signed_in` |
| `ownership` | `month`, `companies`: a list of `company`, `parent` and `share` (a percentage). The one at the top has only `company`. | `loaded` |
| `rates` | `month`, `rates`: what one unit of each currency is worth in some common one | `loaded` |
| `figures` | `month`, `company`, `currency`, `lines`: a list of `account`, `amount` and optionally `trade` | `loaded` |
| `report` | `month`, `company`, `currency` | `report`, perhaps after `waiting` |
| `expand` | `handle`, and optionally `by` (`company`, `account` or `owner`) and `offset` | `parts` or `source` |
| `flags` | `handle` (any from the report), and optionally `offset` | `flags` |

**Loads** can come in any order. Each replaces the whole of the month's tree, its rates, or that company's figures, and `loaded` gives the `revision` once it's on disk. Income is positive and costs are negative. Send numbers as text or as JSON numbers. An internal line's `trade` has the other company as `partner`, and a `reference` that both sides use.

**A report** covers a company and all that's under it. If some of those have no figures, `waiting` lists them as `missing`, and the report follows under the same id when they've arrived. Closing the connection, or just its sending side, cancels that. A report has its `total`, the same split `by_account` and `by_owner`, and the first page of its flags as `flagged`.

**A total** has an `amount`, as text in the report's currency, a `handle`, and a `kind`. It may be narrowed to one `account`, one `trade`, or the `group` or `outside` `owners`. Expanding by company, which is the default, goes like this:

| `kind` | What it adds up | Its parts |
|-|-|-|
| `group` | `company` and all that's under it | that company, its subsidiaries and its eliminations |
| `company` | `company`'s own figures | its lines |
| `eliminations` | what's removed `at` a parent, or just what came from one `company` | each company's, and then each `elimination` |
| `line`, `elimination` | `company`'s line number `line`, from 0, or its opposite | none: `source` has the line, its rates, the group's share and the revisions used |

`parts` and `rounding` always add up to the total. Lists of parts and flags come 1,000 at a time. If there's a `next`, send it as `offset`. The `rounding` is for all of the pages together.

**A flag** has the trade's `sides`, each with what was `booked` and a total to open, and their `difference`. Its `reason` is `mismatch`, `one_sided` if the partner has no such trade, or `unknown_partner` if the partner isn't in the month's tree.

**An `error`** has a `message`, and one of the codes that src/refusal.stet explains. The connection is closed after `denied`, and after a line that's too long or has no id.

**Limits.** A tree has up to 2,000 companies on 50 levels, a company 10,000 lines a month, and a connection 5,000 waiting reports. A request takes up to 4 MiB. A name is up to 40 letters, digits, `.`, `-` or `_`. A line's amount is at most 10¹⁴ either way, a rate is at most 10⁶ with 12 places, and a share has 4 places.

Every revision is kept for good, in memory as well as on disk, and loads get `not_saved` once either is nearly full. A report on a million lines took 0.4 s. On 20 million it took 6 s and the server used 3 GB, or 18 s and 9 GB with ten million different accounts.

## What's proved
- Parts and rounding add up to their total exactly. Given the parts' exact amounts, each part and the total are within half a unit of the truth, so rounding is at most half a unit for each of them. (rounding.stet)
- Each amount behind a total belongs to just one part by company, and that part stands for exactly the amounts that belong to it. (places.stet)
- Once a line's partner has been found in the report, the line's elimination is placed in exactly the groups that hold both companies. (places.stet, ownership.stet)
- The group's stake in a company is its stake in the parent times the parent's share. Its owners and the outside owners together hold the whole company, and neither's stake is negative. (stakes.stet)
- Two sides in one currency agree only if they cancel exactly. In two currencies, a side that was converted from the other and rounded agrees, and a gap of a whole unit of the coarser one doesn't. (trades.stet)
- No load changes or removes an earlier one, assuming that the store's library works. That's also checked at each save. (state.stet)

## What's only tested
- Converting and adding up the lines, finding partners, pairing a trade's sides, and that a handle finds its original loads. Every total that can be reached from a report is compared with a plain model on random groups, after their data has been replaced.
- Waiting, signing in, the wire format, and that confirmed loads and handles survive crashes and power failures. These run on a simulated network and disk.
- The largest tree, figures and number of waiting reports, which test/month_end.py sends to the built server.

## The code
main.stet starts the server, and talk.stet runs each connection, with requests.stet, replies.stet and waiting.stet. loading.stet saves figures, rates and trees in state.stet. books.stet gathers what a report needs, totals.stet adds it up, and reports.stet shows it, with handles from handles.stet.
