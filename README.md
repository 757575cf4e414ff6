# Fair Overtime Shares

This is an HTTP service that spreads a car plant's overtime evenly over the crews of its three
shifts. A supervisor posts extra hours, and the service offers them to the qualified workers who
have accepted or declined the fewest hours so far. It doesn't offer hours that would break a
worker's cap or their rest. Union stewards can see who was skipped, and what hours they're owed.

## How it works

- **The office** invites people and enrolls workers. It sets each worker's **terms**, which are the
  stations that they're qualified for, their weekly cap on overtime, their rest and their leave.
- A worker's **tally** counts the minutes of overtime that they've been charged. Accepting hours and
  declining them are charged alike, and each charge is recorded.
- A **posting** is a stretch of overtime, with some **places** to fill at one or more stations.
- **The line** for a posting has the qualified workers, with the lowest tally first. A place is
  offered to the first of them who is **eligible**, which means that their terms and their other
  hours let them work it.
- A worker accepts or declines their **offer**. If they don't answer in time, it **lapses**. A place
  that is declined or lapses passes down the line, and if it stays vacant they can still **take it
  late**.
- A **sign-up** is a yes or a no that a worker gives in advance, and that answers their offers for
  them.
- A **pick** is a worker whom the supervisor names for a place, whatever their tally.
- **The stewards' list** records everyone who was skipped, and why. Someone who was skipped for a
  pick can be **owed** the hours, until a steward settles the debt.
- A **timesheet** records what was really worked, once the hours are over.

[NOTES.md](NOTES.md) has the exact rules for each of these.

## Trying it

You need Stet to build the server. The example also needs bash, curl 7.82 or later, Python 3, GNU
`date` and a free port 8080. From the top of the project, start a server on an empty folder:

```sh
stet build
DATA=$(mktemp -d) PLANT_ZONE=America/Detroit OFFICE_NAME=office OFFICE_PASSWORD='a long password' tmp/main
```

Once it's listening, run this in a second terminal. It enrolls two welders and posts four hours next
Saturday. Ann has the lower tally, so she is asked first. She declines, and Bob accepts.

```sh
api() { curl -sS "127.0.0.1:8080$2" -H "Authorization: Bearer $1" ${3:+--json "$3"}; }
field() { python3 -c "import json, sys; print(json.load(sys.stdin)['$1'])"; }
log_in() { curl -sS 127.0.0.1:8080/login -d "name=$1&password=a+long+password" | field token; }

# Invites someone, has them choose a password, and prints their token.
add_person() {
  code=$(api "$office" /people '{"name": "'$1'", "roles": '$2'}' | field code)
  curl -sS 127.0.0.1:8080/join --json '{"code": "'$code'", "password": "a long password"}'
  log_in "$1"
}

# Enrolls the person who has this token, and prints their starting tally.
enroll() {
  api "$office" /workers '{"person": "'$(api "$1" /me | field id)'", "starting_minutes": '$2',
    "crew": "day", "terms": {"stations": ["weld"], "cap_minutes": 720, "rest_minutes": 660}}' |
    field tally
}

tally() { api "$1" "/workers/$(api "$1" /me | field id)" | field tally; }

office=$(log_in office)
sam=$(add_person sam '["supervisor"]'); ann=$(add_person ann '[]'); bob=$(add_person bob '[]')
echo "Ann starts at $(enroll "$ann" 0), and Bob at $(enroll "$bob" 10)."

day=$(date -d 'next saturday' +%F)
posting=$(api "$sam" /postings '{"stations": [{"station": "weld"}],
  "hours": {"start": "'$day'T13:00:00Z", "end": "'$day'T17:00:00Z"}}' | field id)
echo "Ann has $(api "$ann" "/postings/$posting/decline" '{}' | field status)."
echo "Bob has $(api "$bob" "/postings/$posting/accept" '{}' | field status)."
echo "Ann stands at $(tally "$ann"), and Bob at $(tally "$bob")."
```

It prints:

```text
Ann starts at 0, and Bob at 10.
Ann has declined.
Bob has accepted.
Ann stands at 240, and Bob at 250.
```

Stop the server with Ctrl-C. To run the example again, start the server afresh, since the names are
taken.

## Settings

The server reads these from its environment.

| Setting | Meaning | Default |
|-|-|-|
| `PLANT_ZONE` | The plant's time zone | required |
| `OFFICE_NAME`, `OFFICE_PASSWORD` | The office's account, which is made at the first start | |
| `DAY_SHIFT_STARTS` | The `day`, `evening` and `night` crews each work eight hours, in turn, from this time | `06:00` |
| `WORK_DAYS` | How many days a week they work, from Monday | `5` |
| `HOLIDAYS` | Dates without shifts, as in `2027-12-24,2027-12-31` | |
| `HOST`, `PORT`, `DATA` | Where it listens, and its data's folder | `127.0.0.1`, `8080`, `data` |

## Routes

Bodies are JSON, and amounts are minutes. Hours are `{start, end}`, in RFC 3339 and whole minutes. A
`?` marks an optional field. A list is `{items, next}`, and takes `?from=NEXT&limit=N`. A write may
have an `idempotency-key` header. *Overseers* are the office, supervisors and stewards, and a
*stint* is a worker's time with one crew.

| Route | Who | Body or result |
|-|-|-|
| `POST /people` | office | `{name, roles?}`, of `supervisor` and `steward`. Returns a `code` to hand over |
| `GET /people`, `PUT /people/:id/roles` | office | `{roles}` |
| `POST /people/:id/reset` | office | Returns a new `code`, for a forgotten password or a lost or expired code |
| `DELETE /people/:id` | office | For someone who leaves the plant |
| `POST /join`, `POST /login` | anyone | `{code, password}`, and `{name, password}`, which returns a `token` |
| `GET /me`, `PUT /me/password`, `POST /logout` | signed in | The PUT takes `{password, new_password}` |
| `POST /workers` | office | `{person, crew, terms, starting_minutes?}` |
| `PATCH /workers/:id/terms` | office | Any of `{stations, cap_minutes, rest_minutes, leave}`. Leave is a list of hours |
| `POST /workers/:id/transfer` | office | `{crew}` |
| `GET /crews/:crew` | signed in | Its tallies, lowest first, and their average |
| `GET /workers/:id`, and its `/offers` and `/charges` | that worker, overseers | A tally for each stint with a crew, and the charges to each |
| `PUT /workers/:id/signups` | that worker | `{signups: [{hours, answer, up_to_minutes?}]}`, where `answer` is `yes` or `no`. Replaces their list |
| `GET /workers/:id/signups` | that worker, overseers | The same, earliest first |
| `POST /postings` | supervisor | `{hours, stations: [{station, places?, picks?}], crew?, answer_minutes?}` |
| `GET /postings`, `GET /postings/:id` | overseers | Vacant places, and for one posting its offers |
| `POST /postings/:id/accept` or `/decline` | the worker | Returns the offer |
| `POST /postings/:id/cancel` | supervisor | |
| `PUT /postings/:id/timesheets/:worker` | supervisor, but not that worker | `{worked, is_excused?}`. `worked` is hours, or null for an absence |
| `GET /skips`, `GET /skips?owed=true` | steward | Who was skipped, why, and `minutes_owed` |
| `POST /postings/:id/skips/:worker/settle` | steward, but not that worker | `{note}` |
| `GET /healthz` | anyone | |

## Limits

**The service sends no messages,** so workers have to look at their offers, or sign up.

**Picks, and offers that are already open or accepted, keep their stations.** So a place may go to a
higher tally, or stay vacant, even though moving one of those would have let a lower tally in.

**The office can sign in as anyone,** since it hands out the codes with which people set passwords.

**Keep the machine's clock right.** Two effects of a fast clock outlast its correction:
- An offer that was made while the clock was fast keeps its `answer_by`. If the clock was five hours
  ahead, a silent worker can hold a place for six hours, though never past its start.
- If the server starts on a new timetable while its clock is fast, postings that seemed to have
  begun can keep their old shifts. A worker can then be offered hours inside their new shift.
  **Restart the server once the clock is right,** which cures it.

**Sizes.** A plant has at most 10,000 workers, each with 100 stations, 100 periods of leave and 100
sign-ups. A posting has at most 50 stations, 500 places and 20 picks, lasts at most 12 hours, and
begins within 366 days.

**Speed.** A posting that 10,000 workers all decline by their sign-ups, or all let lapse, takes up
to about half a second, or 0.7 seconds with 20 picks. Other writes wait for it. `?owed=true` answers
in under a second behind 200 postings that each skipped 10,000 workers, if their picks haven't taken
the hours. Once one has, a posting with picks at 20 stations can add 20 ms, besides the time to read
its debts.

**Memory.** The stewards' list is kept for ever, as their evidence, and is held in memory. With
10,000 workers, a pick from the end of the line adds 1 to 8 MB.

**Upgrades.** Data from earlier releases opens as it is, but they can't open what this one has
saved.

## What is proved, and what is only tested

The proofs take the store's own code on trust, and go by who is signed in. Those about eligibility
and turns suppose that no stored offer or overtime is over a day long, which is checked whenever
it's saved.

### Proved of every route and job

- A tally never comes to differ from its starting value plus its recorded charges. No charge or
  starting value is edited or removed.
- Only the worker changes their sign-ups.
- Only the worker accepts or declines their offer, by hand or by a sign-up. A sign-up has to be on
  their sheet as the offer is made, and be a yes around all of its hours or a no that overlaps them.
- Nobody records or corrects their own timesheet, or settles their own debt.
- Nobody is taken off the stewards' list. An entry keeps its reason, and only a steward can settle
  it, once. The hours owed aren't fixed in that way, since they follow the offers.

### Proved of the code that decides

Each of these covers one decision, and not the whole request. The last line under each heading names
the work around it that is only tested.

**Eligibility**
- A worker is found eligible exactly when they're still employed, qualified, in any crew that the
  posting names, not on leave or on duty, left with their rest, and within their cap in every 168
  hours that touch the posting.
- That counts all of their offered, accepted and worked overtime, and the shifts of each crew while
  they were in it.
- *Only tested:* working out the shifts from the timetable, and which reason is given.

**Whose turn it is**
- The line has everyone who is qualified and hasn't had their turn, once each, by tally and then by
  enrollment.
- An eligible worker *can be asked,* unless their sign-up would decline a minute that they've
  declined already. Apart from picks, only those who can be asked get offers.
- Going down the line, such a worker gets an offer exactly when there's a way to seat both them and
  all who took places ahead of them.
- Each of those offers that's open or accepted has its own place, at a station that its worker is
  qualified for.
- Once offers are made, no place is left vacant for which someone could be asked who got no offer.
- Apart from picks, no new offer passes over a worker who can be asked and is qualified for its
  station.
- *Only tested:* numbering workers as they're enrolled, counting the vacant places, when they're
  filled, that no other choice of workers would fill more of them, and the station of an offer
  that's declined or lapses at once.

**Sign-ups**
- A new offer is declined exactly when a no overlaps it.
- Otherwise it's accepted exactly when it's inside a yes, fits any `up_to_minutes` of that yes, and
  overlaps no offer that's marked as backed out of.
- Otherwise it's open, or lapsed if there's no time to answer. A pick's offer is always open or
  accepted.
- *Only tested:* saving a sheet as it was sent, refusing a bad one, and the reply to a refused pick.

**Taking a place late**
- A lapsed or declined offer can be accepted exactly when its hours haven't begun, the worker is
  eligible, and a station that they're qualified for has a vacant place. For a pick, that has to be
  their own.
- They get their own station if it's one of those, and otherwise the first of them in the posting.
- A withdrawn or canceled offer can't be accepted.
- Accepting keeps the offer's `by_signup`, and changes no other offer.
- Taking a lapsed offer adds its length to the worker's present tally, and taking a declined one
  moves no tally.
- *Only tested:* which offers hold a place, and which refusal is given.

**The stewards' list,** for a worker who isn't on it for that posting yet
- Making offers lists just those whom it passes over, as ineligible or else as `said_no`.
- Someone whose offer lapses at once is listed as `no_answer`. But as hours are posted with picks,
  they're `out_of_turn` for just the picks behind them whose stations they're qualified for, if
  there are any.
- Someone with no offer who was ahead of a pick is listed, if they're qualified for the pick's
  station or would have had an offer without the picks.
- If that worker is eligible, they're listed as `said_no` if their no covers the posting, and
  otherwise as `out_of_turn` for just those picks.
- *Only tested:* the station, tally and obstacle that an entry shows, finding who would have had an
  offer, and that a new posting takes the right steps in the right order.

**Hours owed**
- Someone listed as `out_of_turn` is owed the posting's hours exactly while one of those picks has
  taken them, the debt isn't settled, and they've had no chance of their own.
- Any offer of theirs counts as a chance, unless it's withdrawn, or stands lapsed with no time to
  answer.
- *Only tested:* the pages that stewards are sent.

**Tallies and timesheets**
- A declined offer costs its full length, and holds no hours against the cap.
- A transfer enters at the average of those in the new crew, to the nearest minute. If there are
  none, it carries the worker's own tally.
- A timesheet isn't saved if any of its minutes outside the posting's hours are in the worker's
  regular shift, or in hours that they've accepted and that have no timesheet. No other minutes
  count as on duty.
- *Only tested:* what other offers and timesheets cost, a new worker's start, that a refund follows
  a tally no further than it was carried, and that a sound timesheet is saved.

### Checked on every change

These aren't proved, but a change that breaks one isn't saved.

- An offer is made, and a decline or an acceptance charged, only if the worker is eligible. No hours
  to come that they can't work are left standing after new terms, a transfer, a timesheet or a
  change to a posting, such as a new timetable.
- A lapsed or declined offer is only accepted before its hours begin, and if the worker is eligible
  for the station that they get.
- No decline comes to overlap its worker's leave, and none is withdrawn except for leave.
- An offer begins open, answered by a sign-up, or lapsed with no time to answer. It keeps its terms,
  has its posting's hours and is canceled with it. Only a withdrawn one is made again, and only
  accepted hours get a timesheet. Its station only changes as it's taken late, and a pick's never
  does.
- An offer is marked as backed out of exactly when it has gone from accepted to declined.
- A sign-up never accepts past its `up_to_minutes` or hours that were backed out of, or declines
  hours that overlap another decline.
- A carried tally starts where the one before it stood, and that one never moves again.
- An offer's charges add up to what it costs, however often its worker changes their mind, and no
  place goes to two people.
- Whoever doesn't answer, or is passed over for a station that they're qualified for, is on the
  stewards' list. A vacant place is due to be tried again.
- Only the office sets roles and terms.

### Only tested

Everything else is only tested. That includes which requests are refused, who may use each route,
which hours are withdrawn when not all of them fit, that retries resume once a wrong clock is put
right, and that an invitation leaves existing accounts alone.

It also includes that no reply tells a workmate a worker's terms, sign-ups or answers. Tallies are
public, so a charge or a refund shows, and so does a place that passes to you. Asking for a place
late shows whether it's vacant.

The tests in src/model/ run random events against a minute-by-minute model, which keeps its own
records and tries every seating. Those in src/scenes/ run the whole server, with callers at the same
time, crashes, disk faults and a clock that jumps either way. The scripts in test/ run the built
server with 10,000 workers. This runs the proofs and all of those, and can take a quarter of an
hour:

```sh
stet prove --thorough && stet test --thorough --scripts
```

One more script is left out of that, since it takes about a minute and 2 GB. It times `?owed=true`
behind two million entries:

```sh
stet build
PROGRAM=$PWD/tmp/main DATA=$(mktemp -d) PORT=8099 URL=http://127.0.0.1:8099 stet run slow/owed.stet
```
