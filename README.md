# Fair Overtime Shares

An HTTP service that spreads a car plant's overtime evenly over its three shifts. A supervisor posts
hours and stations. The places are offered to the qualified workers with the lowest tallies who can
work them within their cap and their rest, and pass down the line if they decline or don't answer.
Workers can answer in advance on a sign-up sheet. Stewards see who was skipped and the hours owed.
NOTES.md has the finer rules.

Whenever a posting's vacant places are offered, the eligible workers who haven't had their turn are
taken by tally and then enrollment. Each gets an offer exactly when they and everyone who took a place
before them can all have separate vacant places that they're qualified for. If they can be seated in
several ways, any may be used.

A yes on the sheet accepts that offer at once. A no declines it at once, and takes up no place. But if
the worker has already declined some of those hours, a no has them passed over instead, uncharged.
A yes doesn't cover hours that overlap an offer which the worker has backed out of. With
`answer_minutes` 0, an offer that the sheet doesn't cover lapses at once. That takes up no place either,
and doesn't end a debt for a pick. An offer's `by_signup` says whether a sign-up gave its first answer.

A worker whose offer has lapsed, or who declined it, can still accept it until the hours begin, if
they're eligible and qualified for a vacant place. They get their offer's station if they can, and else
the posting's first that will do, unless they're a pick. Whoever asks first gets it, and is charged only
once.

**Picks, and offers that are already open or accepted, keep their stations.** So a place may go to a
higher tally, or stay vacant, even though moving one of those would have let a lower tally in.

## Running it

    stet build
    PLANT_ZONE=America/Detroit OFFICE_NAME=office OFFICE_PASSWORD='a long password' tmp/main

| Setting | Meaning | Default |
|-|-|-|
| `PLANT_ZONE` | The plant's time zone | required |
| `OFFICE_NAME`, `OFFICE_PASSWORD` | The office's account, which is made at the first start | |
| `DAY_SHIFT_STARTS` | The `day`, `evening` and `night` crews each work eight hours, in turn, from this time | `06:00` |
| `WORK_DAYS` | How many days a week they work, from Monday | `5` |
| `HOLIDAYS` | Dates without shifts, as in `2027-12-24,2027-12-31` | |
| `HOST`, `PORT`, `DATA` | Where it listens, and its data's folder | `127.0.0.1`, `8080`, `data` |

This enrolls Ann, posts four hours next Saturday, and has her accept them:

```sh
api() { curl -s "127.0.0.1:8080$2" -H "Authorization: Bearer $1" ${3:+--json "$3"}; }
field() { python3 -c "import json, sys; print(json.load(sys.stdin)['$1'])"; }
log_in() { curl -s 127.0.0.1:8080/login -d "name=$1&password=a+long+password" | field token; }
join() {
  code=$(api "$office" /people "{\"name\": \"$1\", \"roles\": $2}" | field code)
  curl -s 127.0.0.1:8080/join --json "{\"code\": \"$code\", \"password\": \"a long password\"}"
  log_in "$1"
}

office=$(log_in office); sam=$(join sam '["supervisor"]'); ann=$(join ann '[]')
id=$(api "$ann" /me | field id)
api "$office" /workers '{"person": "'$id'", "crew": "day",
  "terms": {"stations": ["weld"], "cap_minutes": 720, "rest_minutes": 660}}'

day=$(date -d 'next saturday' +%F)
posting=$(api "$sam" /postings '{"stations": [{"station": "weld", "places": 2}],
  "hours": {"start": "'$day'T13:00:00Z", "end": "'$day'T17:00:00Z"}}' | field id)
api "$ann" /postings/$posting/accept '{}'
api "$ann" /crews/day
```

## Routes

Bodies are JSON, and amounts are minutes. Hours are `{start, end}`, in RFC 3339 and whole minutes.
A `?` marks an optional field. A list is `{items, next}`, and takes `?from=NEXT&limit=N`. A write
may have an `idempotency-key` header. *Overseers* are the office, supervisors and stewards.

| Route | Who | Body or result |
|-|-|-|
| `POST /people` | office | `{name, roles?}`, of `supervisor` and `steward`. Returns a `code` to hand over |
| `GET /people`, `PUT /people/:id/roles` | office | `{roles}` |
| `POST /people/:id/reset` | office | Returns a new `code`, for a forgotten password or a lost or expired code |
| `DELETE /people/:id` | office | For someone who leaves the plant |
| `POST /join`, `POST /login` | anyone | `{code, password}`, and `{name, password}`, which returns a `token` |
| `GET /me`, `PUT /me/password`, `POST /logout` | signed in | `{password, new_password}` |
| `POST /workers` | office | `{person, crew, terms, starting_minutes?}` |
| `PATCH /workers/:id/terms` | office | Any of `{stations, cap_minutes, rest_minutes, leave}`. Leave is a list of hours |
| `POST /workers/:id/transfer` | office | `{crew}` |
| `GET /crews/:crew` | signed in | Its tallies, lowest first, and their average |
| `GET /workers/:id`, and its `/offers` and `/charges` | that worker, overseers | A tally for each stint with a crew, and the charges to each |
| `PUT /workers/:id/signups` | that worker | `{signups: [{hours, answer, up_to_minutes?}]}`, where `answer` is `yes` or `no`. Replaces their list |
| `GET /workers/:id/signups` | that worker, overseers | The same, earliest first |
| `POST /postings` | supervisor | `{hours, stations: [{station, places?, picks?}], crew?, answer_minutes?}` |
| `GET /postings`, `GET /postings/:id` | overseers | Vacant places, and for one posting its offers |
| `POST /postings/:id/accept` or `/decline` | the worker | Accepting late gets 409 `not_open` if no place is left for them, or else `not_eligible` if they can't work it |
| `POST /postings/:id/cancel` | supervisor | |
| `PUT /postings/:id/timesheets/:worker` | supervisor, but not that worker | `{worked, is_excused?}`. `worked` is hours, or null for an absence |
| `GET /skips`, `GET /skips?owed=true` | steward | Who was skipped, why, and `minutes_owed` |
| `POST /postings/:id/skips/:worker/settle` | steward, but not that worker | `{note}` |
| `GET /healthz` | anyone | |

The service sends no messages, so workers have to look at their offers, or sign up.

A posting that 10,000 workers all decline by their sign-ups takes about half a second, and one that
they all let lapse takes less, or 0.7 seconds with 20 picks. Other writes wait for it. Data from earlier
releases opens as it is, but they can't open what this one has saved.

The stewards' list is kept in memory. With 10,000 workers, a pick from the end of the line adds 1 to
8 MB. `?owed=true` reads none of a posting's entries until a pick has accepted. Then it reads those
that name that pick, and one for each other combination of picks, which can take 20 ms for a posting
with picks at 20 stations.

## Limits

**Keep the machine's clock right.** Two effects of a fast clock outlast its correction:
- An offer that was made while the clock was fast keeps its `answer_by`. If the clock was five hours
  ahead, a silent worker can hold a place for six hours, though never past its start.
- If the server starts on a new timetable while its clock is fast, postings that seemed to have begun
  can keep their old shifts. A worker can then be offered hours inside their new shift. **Restart the
  server once the clock is right,** which cures it.

## How sure it is

The proofs take the store's own code on trust. Those about eligibility and turns suppose that no
stored offer or overtime is over a day long, which is checked whenever it's saved. They go by who is
signed in, and the office can reset anyone's password and sign in as them.

**Proved of every route and job:**
- None can make a tally differ from its starting value plus its recorded charges, or edit or remove a
  charge or a starting value.
- Only the worker changes their sign-ups.
- Only the worker accepts or declines their offer, by hand or by a sign-up. A sign-up has to be on their
  sheet as the offer is made, and be a yes around all of its hours or a no that overlaps them.
- Nobody records or corrects their own timesheet, or settles their own debt.
- Nobody is taken off the stewards' list. An entry keeps its reason, and only a steward can settle it,
  once. The hours owed aren't fixed in that way: they follow the offers, and can drop to 0 unsettled.

**Proved of the code that decides.** These cover each decision, and not the whole request, which the
checks further down can still refuse. A *pick* is a worker whom the supervisor named for a place.

| What's proved | Where it stops, and tests take over |
|-|-|
| A worker is found eligible exactly when they're still employed, qualified, in the crew, not on leave or on duty, left with their rest, and within their cap in every 168 hours that touch the posting. That counts all of their offered, accepted and worked overtime, and the shifts of each crew while they were in it | Working out the shifts around a posting from the timetable, and which reason is given |
| The line for a posting has everyone who is qualified and hasn't had their turn, once each, by tally and then enrollment | Numbering workers as they're enrolled |
| A new offer is declined exactly when a no overlaps it. Otherwise it's accepted exactly when it's inside a yes, and fits any `up_to_minutes` along with the worker's other accepted hours in that yes, and overlaps no offer that's marked as backed out of. Otherwise it's open, or lapsed if there's no time to answer. A pick's is open or accepted | Saving the sheet as it was sent, refusing a bad one, and the reply to a refused pick. The mark is checked on every change |
| A sign-up never declines a minute that the worker already has a declined offer for. They're passed over instead. Any other eligible worker *can be asked* | Charging the new offers, which is checked on every change |
| Going down the line, a worker who can be asked gets an offer exactly when there's a way to seat both them and all who took places ahead of them. Each open or accepted offer has its own place, at a station that the worker is qualified for | Counting the vacant places, when they're filled, and that an offer which is declined or lapses at once names a station where they'd have fitted |
| Once offers are made, no place is vacant that someone in the line could take, if they can be asked and got no offer. A place can stay vacant once all who could take it have had their turn | That no other choice of workers would fill more places |
| Apart from picks, no new offer passes over a worker who can be asked and is qualified for its station. Those whom it does pass over go on the stewards' list, as ineligible or else `said_no`, and making the offers lists nobody else | The station, tally and obstacle that the list shows |
| Those whose offers lapse at once are listed too. As the hours are posted, that's as `out_of_turn` for just the picks behind them whose stations they're qualified for, if there are any. Otherwise it's as `no_answer` | That this step follows each round of offers, which is checked on every change, and is told of the picks only for a new posting |
| Anyone with no offer who was ahead of a pick is listed, if they're qualified for the pick's station or would have had an offer without the picks. If they're eligible, they're listed as `said_no` if their no covers the posting, and otherwise as `out_of_turn` for just those picks | Finding who would have had an offer. That a new posting takes these steps in order: picks, other places, these lists, then the charges |
| Someone listed as `out_of_turn` is owed the posting's hours exactly while one of those picks has taken them, it isn't settled, and they have no offer of their own, or only one that's withdrawn, or that lapsed with no time to answer and hasn't been taken | The pages that stewards are sent |
| A lapsed or declined offer can be accepted exactly when its hours haven't begun, the worker is eligible, and a station that they're qualified for has a vacant place. For a pick that has to be their own. They get their own if it's one of those, and else the posting's first. A withdrawn or canceled offer can't be accepted. It keeps its `by_signup`, and no other offer changes. A lapsed one adds its length to the worker's present tally, and a declined one moves no tally | Which offers hold a place, and which refusal is given |
| A transfer enters at the average of those who are in the new crew, to the nearest minute. If there are none, it carries the worker's own tally | A new worker's start, and that a refund follows a tally no further than it was carried |
| A timesheet isn't saved if any of its minutes outside the posting's hours are in a regular shift of the worker's, or in hours that they've accepted and that have no timesheet. No other minutes count as on duty | Working out the shifts around the posting, and that a timesheet with no such minutes is saved |
| A declined offer costs its full length, and holds no hours against the cap | What other offers and timesheets cost |

**Checked on every change,** which isn't saved if it fails:
- An offer is made, and a decline or an acceptance charged, only if the worker is eligible. No hours
  to come that they can't work are left standing after new terms, a transfer, a timesheet or a change
  to a posting, such as a new timetable.
- A lapsed or declined offer is only accepted before its hours begin, and if the worker is eligible for
  the station that they get.
- No decline comes to overlap its worker's leave, and none is withdrawn except for leave. One that an
  earlier release left charged stays so until the office sends that worker's leave again.
- An offer begins open, answered by a sign-up, or lapsed with no time to answer. It keeps its terms,
  has its posting's hours and is canceled with it. Only a withdrawn one is made again, and only
  accepted hours get a timesheet. Its station only changes as it's taken late, and a pick's never does.
- An offer is marked as backed out of exactly when it has gone from accepted to declined.
- A sign-up never accepts past its `up_to_minutes` or hours that were backed out of, or declines hours
  that overlap another decline.
- A carried tally starts where the one before it stood, and that one never moves again.
- An offer's charges add up to what it costs, however often its worker changes their mind, and no
  place goes to two people.
- Whoever doesn't answer, or is passed over for a station that they're qualified for, is on the
  stewards' list. A vacant place is due to be tried again.
- Only the office sets roles and terms.

**Only tested:** the right-hand column above, which requests are refused, which hours are withdrawn
when not all of them fit, that retries resume once a wrong clock is put right, that an invitation
leaves existing accounts alone, who may use each route, and that no reply tells a workmate a worker's
terms, sign-ups or answers. Tallies are public, so a charge or a refund shows, and so does a place that
passes to you. Asking for a place late shows whether it's vacant.

The tests include a minute-by-minute model that keeps its own records and tries every seating. It has
leave, leavers, transfers, picks, sign-ups, short notice, places taken late, settling, timesheets,
holidays, summer time and new timetables. Others have callers at the same time, crashes and disk
faults, a clock that jumps either way, and the built server with 10,000 workers.

One script is too slow for the gate. It times `?owed=true` behind two million entries:

    stet build
    PROGRAM=$PWD/tmp/main DATA=$(mktemp -d) PORT=8099 URL=http://127.0.0.1:8099 stet run slow/owed.stet
