# When the Scratch Appeared

This is an HTTP service that stores condition photos of museum objects on loan, and works out on which
leg of a tour an object was damaged.

The people who look after a loan are its *registrars*. They record each handover, and upload a picture
at each packing and unpacking, stating what it shows and in how much detail. When one of them marks
damage, the service asks for verdicts on the earlier pictures that could show it, halving the search
each time. It ends with the two pictures that bracket the damage, and names everyone who had custody
between them. If verdicts contradict each other, it shows them and names nobody.

## Running it

    stet build
    JOIN_CODE=correct-horse-battery tmp/main

It listens on 127.0.0.1:8080 and keeps its data in data/. HOST, PORT and DATA change those, and HOSTS
lists the names that it answers to.

Signing up takes `JOIN_CODE`, so give that to those you invite. Choose your own, at random, since
guesses at it aren't limited. With fewer than 16 characters the server doesn't start, and if it's
unset or empty nobody can sign up. Existing accounts work whatever it is. **Invited accounts are
trusted with the server's room:** one of them can fill it, and nothing can be removed.

This build opens the data of earlier ones, but they may refuse its data, so keep a backup to go back.

## An example

Ann opens a loan, records two handovers and two pictures, and marks a scratch on the later picture.
With the server running as above, run this in another terminal. It needs curl, and it can be run once
on new data, since it signs Ann up. The service reads only a file's first bytes, so `jpeg` stands in
for a camera.

```sh
field() { sed "s/^[^}]*\"$1\":\"\([^\"]*\)\".*/\1/"; }
token=$(curl -s 127.0.0.1:8080/join --json '{"name":"ann","password":"a long password","code":"correct-horse-battery"}' | field token)
api() { target=$1; shift; curl -s "127.0.0.1:8080$target" -H "Authorization: Bearer $token" "$@"; echo; }

loan=/loans/$(api /loans --json '{"object":"Portrait of a Lady","lender":"Ghent"}' | field id)
api $loan/faces --json '{"name":"front","width_mm":600,"height_mm":800}'
api $loan/handovers --json '{"at":"2026-03-02T09:00:00Z","to":["Fine Art Haulage","J. Peeters"]}'
api $loan/handovers --json '{"at":"2026-03-04T15:00:00Z","to":["Oslo"]}'

jpeg() { printf '\377\330\377\340%s' "$1"; }
view='face=front&x_mm=0&y_mm=0&width_mm=600&height_mm=800&smallest_flaw_mm=0.2'
before=$(jpeg before | api "$loan/pictures?$view&occasion=packing&taken_at=2026-03-02T09:00:00Z" --data-binary @- | field id)
after=$(jpeg after | api "$loan/pictures?$view&occasion=unpacking&taken_at=2026-03-05T10:00:00Z" --data-binary @- | field id)

spot='"area":{"x_mm":100,"y_mm":200,"width_mm":30,"height_mm":5},"size_mm":0.5'
damage=$loan/damages/$(api $loan/damages --json "{\"picture\":\"$after\",$spot}" | field id)
api $damage/finding    # needs_verdict, on the earlier picture
api $damage/verdicts --json "{\"picture\":\"$before\",\"verdict\":\"undamaged\"}"
api $damage/finding    # bracketed, with the custodians Fine Art Haulage, J. Peeters and Oslo
```

The first finding asks her about the earlier picture. Once she has judged it undamaged, the second
names those who had the object between the two pictures.

## Routes

`/join` and `/login` take a `name` and a `password`, and return the bearer `token` that the rest need.
`/join` also takes the `code`, and gives 403 `bad_code` without the right one. An e-mail address is
only a name here: **nobody checks whose it is,** so ask a colleague for their account's name.
Below, `…` is `/loans/:loan`, and `?` marks an optional field.

| Route | Takes |
|-|-|
| `POST /join`, `/login`, `/logout` | |
| `POST /loans` | `object`, `lender`. A loan is one object on one tour, and you become its lead |
| `POST …/registrars`, `DELETE …/registrars/:id` | An account's `name`. Lead only |
| `POST …/faces` | `name`, `width_mm`, `height_mm` |
| `POST …/handovers` | `at`, `to` (a list of custodians), `note`? |
| `POST …/handovers/:id/strike` | `reason`. Lead only. The handover stays listed, but no longer counts |
| `POST …/pictures` | The file as the body. In the query, `face`, `x_mm`, `y_mm`, `width_mm`, `height_mm`, `smallest_flaw_mm`, `taken_at` and `occasion` (`packing`, `unpacking` or `inspection`) |
| `POST …/pictures/:id/withdraw` | `reason`, which can't be blank. Its uploader only, and for good |
| `POST …/damages` | `picture`, `area`, `size_mm`, `note`?, `separate`? (false by default) |
| `POST …/damages/:id/verdicts` | `picture`, `verdict` (`undamaged`, `damaged` or `unclear`), `note`? |
| `GET …/damages/:id/finding` | |
| `GET …`, `…/damages/:id`, `…/pictures/:id`, `…/pictures/:id/file`, `/healthz` | |

A `GET` of `/loans`, or of a loan's registrars, faces, handovers, pictures, damages or verdicts, lists
them as `items`. A page has 50, or from 1 to 200 with `?limit=`. Pass its `next` as `?from=` to get the
following one. A write may carry an `idempotency-key` header, which makes it safe to retry. A refusal
has an `error` code and a `message`.

Lengths are in millimetres, to three places, measured on the object from the top left corner of a
face. `size_mm` is how **narrow** the flaw is, such as a scratch's width, and is compared with each
picture's `smallest_flaw_mm`. Times are RFC 3339, and in a query a `+` is written `%2B`.

## How findings work

A *finding* says what the evidence shows about one damage, or which picture to judge next.

### Verdicts

A damage's area is its *spot*, and a picture's *part* is what it shows of the spot. A picture is *sharp*
if its smallest flaw is at most the damage's size. Each registrar's latest verdict on a picture counts,
and their earlier ones stay on record.

- `damaged` means that there's damage somewhere in the part. Any picture with a part can be judged so,
  however coarse it is.
- `undamaged` needs a sharp picture, and *clears* each point of its part until that picture's time.
  Several close-ups can clear a spot together. A registrar may say it of less than the whole spot 100
  times on one damage, and then gets 409 `over_quota`.
- `unclear` means that the registrar couldn't tell.

Every finding has the `size_mm` that it goes by, which is its mark's. **The blame is only right if the
mark's area and size are.** With too large a size, a picture that's too coarse to show the flaw can
clear a period.

### What a finding says

| A finding's `status` | Means | Has |
|-|-|-|
| `needs_verdict` | Judge this picture next | `picture`, and its part as `look_at` |
| `bracketed` | The damage first appeared between these two pictures | `last_undamaged`, `first_damaged`, `cleared_by`, `custodians`, `legs`, `passed_over` |
| `rests_on_withdrawn` | There would be a bracket, but a picture that sets one of its ends is withdrawn | Those `pictures`, with their verdicts |
| `contradictory` | A picture was judged damaged, but all of its part is cleared until then or later | `conflicting` pictures, with their verdicts |
| `never_cleared` | Nothing is left to ask, and some point was never judged undamaged | `first_damaged`, the smallest area that holds those points as `uncleared`, and `passed_over` |
| `unconfirmed` | Every verdict of damage has been taken back, or withdrawn with its picture | |

`cleared_by` has each picture that's the latest to clear some point, earliest first and then in order
of upload, and `last_undamaged` is the first of them. `conflicting` has each contradicted picture, and
each one judged undamaged that's no earlier and shares some of its part.

### Which picture is asked about

A picture is *worth asking about* if it's sharp, unjudged, not withdrawn and earlier than every one
that's judged damaged, and some point of its part isn't yet cleared until its time. Those that show
the whole spot come first. The question is from the middle of their distinct times, or the later if
there are two. From that time it's the picture with the largest part, and then the sharpest.

Nobody is asked again about a picture that was judged `unclear`. `passed_over` has the id of each one
that would otherwise be worth asking about, and on which every verdict that counts is `unclear`, in
order of upload. **A second look at those may narrow the finding.**

### Withdrawing a picture

If you described a picture wrongly, withdraw it and upload the file again. Its `withdrawn`, which was
null, then has the `reason` and who `recorded` it. It stays listed, with its file, but is never asked
about. Findings go on without it and your own verdicts on it, and a new verdict or mark on it gets 422
`withdrawn`. **A withdrawal can't hide someone else's verdict.** While another registrar says `damaged`
or `undamaged` of it, it stays in that damage's finding, and can still be judged for that damage. It
drops out once they've changed theirs to `unclear`.

Until then, **nobody is named on its strength.** In place of a bracket, the finding is
`rests_on_withdrawn` if a withdrawn picture would be in `cleared_by`, or is judged damaged and from the
time of `first_damaged`. `pictures` has just those, in order of upload. To go on, upload the file
again, judge that, and have the old verdicts changed to `unclear`.

Every finding has `withdrawn_pictures`, the ids of all withdrawn pictures that have a part, however
coarse, judged or not, in order of upload. One of them may still show the damage.

### Marks that overlap

Two marks overlap if they're on the same face of a loan and share more than an edge or a corner,
whatever their pictures, sizes and verdicts. A mark that overlaps an earlier one gets 409
`already_marked`, whose message has the id and `size_mm` of the oldest, so give your verdicts on that
one. If yours is another flaw, or is narrower than that size, send it with `"separate": true`, and it
has its own verdicts. Every finding has `overlapping`, the ids of the other marks that overlap it,
oldest first. **The service can't tell whether overlapping marks are one flaw, so open their findings
too:** they may disagree.

## Limits

NOTES.md has the limits on sizes and counts, and the rules that must always hold.

- A password can't be changed or reset, an account can't be shut or deleted, and a loan can't pass to
  another lead.
- Two accounts' names can look the same, as when one has a Cyrillic letter. Only `registrar_id` then
  tells their records apart.
- A face's size can't be corrected.
- Striking out a handover can move the blame, and the strike doesn't show in the finding. It shows in
  the loan's list of handovers.
- An honest search across 30 tiles on 20 occasions can use up a registrar's 100 partial verdicts.
  Another registrar then has to finish it.
- A removed registrar's verdict keeps a withdrawn picture in a finding until the lead adds them again
  and they change it.
- A close-up from the time of `first_damaged` or later is neither asked about nor in `passed_over`,
  though judging it may move a bracket's start.

## What's proved, and what's tested

`stet prove` checks the proofs, and `stet test --scripts` runs the tests. In short:

- It's **proved** that a finding says just what the stored records support, including which picture to
  judge next, which two bracket the damage and who had custody between them. It's also proved that true
  marks, pictures and verdicts never put the damage in the wrong period.
- It's **proved** that no route changes or removes evidence, that only a loan's registrars can add to it,
  and that nobody's verdict hides another's.
- It's **only tested** that requests are read and saved as they were sent, that replies and files reach
  nobody else, that data survives a crash, and that a finding comes within a second.
- **Nothing checks** that a picture shows what its registrar says, or was taken when they say.

The rest of this page gives the exact extent of each.

### Proved of a finding

These hold from whatever rows are stored to the value that's sent as JSON.

- The verdicts that count are each registrar's latest on each picture, and no others.
- A withdrawn picture is never asked about. It's left out of the finding, with its verdicts, unless
  someone other than its uploader says `damaged` or `undamaged` of it. If they say `damaged`, the
  finding isn't `unconfirmed`, and no bracket ends after the picture. The rest of this list is about
  the pictures that are left in.
- A period is cleared only if every point of the spot is on a sharp picture from its end or later,
  on which a verdict that counts says `undamaged`.
- The finding is `contradictory` exactly when a picture is judged damaged, but all of its part is
  cleared until its time or later. It then lists just the pictures in conflict, with all the verdicts
  that count on them, and has no field for a period or a custodian.
- `never_cleared`, `rests_on_withdrawn` and `bracketed` come only when no picture is worth asking
  about. `uncleared` is the smallest area that holds every point that's never cleared, and there is
  such a point.
- `passed_over` has just the pictures that would be worth asking about but for having been judged, and
  on which every verdict that counts is `unclear`.
- `cleared_by` has just the pictures that are the latest to clear some point. A bracket runs from one
  of the earliest of them to the earliest picture that's judged damaged.
- There's no bracket if one of those is withdrawn, or any picture that's judged damaged from the time of
  its end. `rests_on_withdrawn` comes only in place of such a bracket. It lists just those withdrawn
  pictures, with the verdicts that count on them, and has no field for a period or a custodian.
- A bracket's custodians are everyone who had the object at some time between its ends, and nobody else,
  by the lender and the handovers that aren't struck out. There's always at least one. Its legs cover
  that time, each takes up some of it, and each names just those who had the object during it.
- Only a sharp, unjudged picture is asked about, from before any that's judged damaged, and with a
  point that isn't cleared until its time. One of the whole spot comes before any other. It's from the
  middle of their distinct times, the later of two, and none from that time has a larger part, or is
  sharper with as large a part. `look_at` is just its part.
- `overlapping` has every other mark that shares a point of the same face, and no more, in the order
  of their ids. That this is oldest first is only tested.
- `size_mm` is the mark's. `withdrawn_pictures` has every withdrawn picture that has a part, left in or
  not, and no others.

### Proved of the search

- If the mark's area and size are true, and so are the verdicts and each picture's stated time, area and
  detail, the verdicts never conflict and the damage first appeared inside any bracket. That holds
  whichever points of the spot it's on, and whenever it reached each. The part about the bracket holds
  however wrong the withdrawn pictures and their verdicts are. **A wrongly described picture can put the
  blame on the wrong period until it's withdrawn.**
- Any sharp picture of the whole spot from between a bracket's ends is in its `passed_over`, unless
  it's withdrawn. A withdrawn one isn't, and is in `withdrawn_pictures`.
- Answering a question `damaged` or `undamaged` never starts a contradiction, if nothing else was
  recorded since it was asked. Two registrars who answer it differently do start one.
- After `damaged`, only earlier pictures are left to ask about. After `undamaged`, only later ones are,
  and those that show a point outside its part.

### Proved of saving a verdict or a mark

- A registrar's verdict is accepted exactly when the picture shows some of the spot (for `undamaged`,
  in enough detail) and the limits leave room. On a withdrawn picture, the finding also has to have it
  still. Working that out is proved, but that the route uses the answer is only tested. It's worked out
  just before saving, so a verdict may still be saved on a picture that drops out at that moment.
- The new verdict counts, and nobody else's starts or stops counting.
- A registrar's *tally* on a damage is how often they've said `undamaged` of less than its whole spot.
  Such a verdict adds one to it, and no other verdict changes it.
- Whatever others have said, a registrar is refused for room only once they've given 100 verdicts on
  the damage, or the verdict would take their tally past 100. Counting their verdicts is only tested.
- No mark is saved on a withdrawn picture.
- A mark that isn't `separate` is saved only if it overlaps no earlier one. The scan for an overlap is
  in two steps, so that other writers needn't wait, and each step is proved. That the two fit together,
  even when marks arrive in between, is only tested. So are the refusal itself, the size that it gives,
  and that a mark is accepted otherwise.

### Proved of every route

- No account is made until its request has passed the check of the code, which passes just when the
  body's `code` is the one that it was given. That it's given `JOIN_CODE` is only tested.
- No loan, face, picture, withdrawal, handover, strike, damage or verdict row is ever changed or
  removed. A tally is changed only by its own registrar, and is never removed.
- Only whoever uploaded a picture withdraws it.
- What those rows say can only be read for one of the loan's registrars, apart from the things that
  are named under "Only tested". The check for that gives anyone else the same 404 as for a loan that
  doesn't exist. It also guards the one search of handovers' times, which only tells of that loan.
- Only its registrars can add to a loan, and each record that they add carries their account id and
  the server's time. Only the lead changes who they are, or strikes out a handover. A loan is opened
  with one lead, and never loses them or gains another.
- Whoever adds a face, picture, handover or damage leaves room for at least as many as they have on
  that loan. That the room is then really given to others is only tested.
- No new face's name differs from another's on its loan only in case, space at either end or how an
  accent was typed. This rule and the one before rely on indexes, which are only tested.
- No write holds up others by going through all of a loan's rows, except to finish the scan for an
  overlap. That doesn't cover going through them by an index.
- A new verdict is numbered after all of that damage's others, and no two of a loan's handovers that
  count have the same time. These two are proved from an empty store onward.

Some of these are checked as the server runs, too. The store refuses any change that breaks the rules
above on who may add or change what, on room, on faces' names or on verdicts' numbers. That handovers'
times differ is checked each time that legs are listed.

### Where the proofs stop

The proofs trust the server library's sign-in and store, and say nothing of a request that panics or
runs out of time or memory. They don't cover reading a request, saving just what it stated, or writing
the JSON, nor that the route passes on the loan and damage in its path. Of a picture in a finding,
they cover its id, time, view, hash and whether it's withdrawn, but not its occasion, who recorded it,
what its `withdrawn` says or the link to its file. The proof of privacy ends once a row has been read
for a registrar, so **that replies and pictures' files reach nobody else is only tested.** It also
trusts src/access.stet and src/loans.stet, which make private rows, not to compare one with a guess.

### Only tested

- The whole server agrees with a plain model, on two loans. That covers what's saved and sent, which
  verdicts are refused, the order of a finding's lists, and a leg's note and who recorded it.
- A finding comes within a second, on the built program, when one registrar has 20,000 pictures and has
  cleared 100 strips that cross. It's timed again once they've passed over 899 of those pictures, and
  withdrawn nearly all. It takes about 0.1 s. NOTES.md says what many can do together.
- An outsider or a removed registrar can't tell what a loan has, even from a count or a refusal. That
  covers ids, faces' names, who is on a loan, who recorded what and who has a tally, but not a reply's
  timing.
- The lead can add any account by its name, including one that looks like an e-mail address.
- A short `JOIN_CODE` stops the server, and the code reaches no reply, log or file.
- Records and notes come back as they were sent, and a file is kept, byte for byte.
- An uploader's withdrawal is accepted, lists come a page at a time, and logging out ends one session.
- Bad input is refused, and so is anything past a limit on a loan, a damage or an account's loans.
- The server copes with crashes, disk faults and simultaneous requests. The built program takes the
  largest file and loan, and refusing a handover then stays quick. That marking holds up no other writer
  was measured by hand.

### Not checked

The service doesn't look at a picture beyond its first bytes, so what it shows and when it was taken
rest on the registrar's word. No test reaches an account's limit of 1 TiB or 1,000,000 files, which the
server library enforces.
