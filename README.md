# When the Scratch Appeared

An HTTP store of condition photos for museum objects on loan. Each picture states what it shows, and
in how much detail. When a registrar marks damage, the service asks for verdicts on the earlier
pictures that could show it, halving the search each time. It ends with the two pictures that
bracket the damage, and everyone who had custody between them.

## Running it

    stet build
    tmp/main

It listens on 127.0.0.1:8080 and keeps its data in data/. HOST, PORT and DATA change those, and HOSTS
lists the names that it answers to. Anyone who can reach it may sign up.

## An example

This needs curl, and any two JPEG, PNG or WebP files as before.jpg and after.jpg.

```sh
field() { sed "s/^[^}]*\"$1\":\"\([^\"]*\)\".*/\1/"; }
token=$(curl -s 127.0.0.1:8080/join --json '{"name":"ann","password":"a long password"}' | field token)
api() { target=$1; shift; curl -s "127.0.0.1:8080$target" -H "Authorization: Bearer $token" "$@"; echo; }

loan=/loans/$(api /loans --json '{"object":"Portrait of a Lady","lender":"Ghent"}' | field id)
api $loan/faces --json '{"name":"front","width_mm":600,"height_mm":800}'
api $loan/handovers --json '{"at":"2026-03-02T09:00:00Z","to":["Fine Art Haulage","J. Peeters"]}'
api $loan/handovers --json '{"at":"2026-03-04T15:00:00Z","to":["Oslo"]}'

view='face=front&x_mm=0&y_mm=0&width_mm=600&height_mm=800&smallest_flaw_mm=0.2'
before=$(api "$loan/pictures?$view&occasion=packing&taken_at=2026-03-02T09:00:00Z" --data-binary @before.jpg | field id)
after=$(api "$loan/pictures?$view&occasion=unpacking&taken_at=2026-03-05T10:00:00Z" --data-binary @after.jpg | field id)

spot='"area":{"x_mm":100,"y_mm":200,"width_mm":30,"height_mm":5},"size_mm":0.5'
damage=$loan/damages/$(api $loan/damages --json "{\"picture\":\"$after\",$spot}" | field id)
api $damage/finding    # needs_verdict, on the earlier picture
api $damage/verdicts --json "{\"picture\":\"$before\",\"verdict\":\"undamaged\"}"
api $damage/finding    # bracketed, with the custodians Fine Art Haulage, J. Peeters and Oslo
```

## Routes

`/join` and `/login` take a `name` and a `password`, and return the bearer `token` that the rest need.
Below, `…` is `/loans/:loan`, and `?` marks an optional field.

| Route | Takes |
|-|-|
| `POST /join`, `/login`, `/logout` | |
| `POST /loans` | `object`, `lender`. A loan is one object on one tour, and you become its lead |
| `POST …/registrars`, `DELETE …/registrars/:id` | An account's `name`. Lead only |
| `POST …/faces` | `name`, `width_mm`, `height_mm` |
| `POST …/handovers` | `at`, `to` (a list of custodians), `note`? |
| `POST …/handovers/:id/strike` | `reason`. Lead only. The handover stays listed, but no longer counts |
| `POST …/pictures` | The file as the body. In the query, `face`, `x_mm`, `y_mm`, `width_mm`, `height_mm`, `smallest_flaw_mm`, `taken_at` and `occasion` (`packing`, `unpacking` or `inspection`) |
| `POST …/damages` | `picture`, `area`, `size_mm`, `note`? |
| `POST …/damages/:id/verdicts` | `picture`, `verdict` (`undamaged`, `damaged` or `unclear`), `note`? |
| `GET …/damages/:id/finding` | |
| `GET …`, `…/damages/:id`, `…/pictures/:id`, `…/pictures/:id/file`, `/healthz` | |

A `GET` of `/loans`, or of a loan's registrars, faces, handovers, pictures, damages or verdicts, lists
them as `items`. Pass a page's `next` as `?from=` to get the following one. A write may carry an
`idempotency-key` header, which makes it safe to retry. A refusal has an `error` code and a `message`.

Lengths are in millimetres, to three places, measured on the object from the top left corner of a
face. `size_mm` is how **narrow** the flaw is, such as a scratch's width, and is compared with each
picture's `smallest_flaw_mm`. Times are RFC 3339, and in a query a `+` is written `%2B`.

| A finding's `status` | Means | Has |
|-|-|-|
| `needs_verdict` | Judge this picture next | `picture` |
| `bracketed` | The damage happened between these two pictures | `last_undamaged`, `first_damaged`, `custodians`, `legs` |
| `contradictory` | A picture was judged undamaged, but it or another that's no later was judged damaged | `conflicting` pictures, with their verdicts |
| `never_cleared` | Nothing is left to ask, and no picture shows the spot undamaged | `first_damaged` |
| `unconfirmed` | Every verdict of damage has been taken back | |

## What's proved, and what's tested

**Proved** of the search and of the legs, for any pictures, current verdicts and handover times:
- A picture clears a period only if it shows every point of the spot, in enough detail, and was
  judged undamaged.
- The finding is `contradictory` exactly when two verdicts conflict, and lists just the pictures that do.
- A bracket is the last picture that clears the spot and the first that shows the damage, with no
  capable, unjudged picture between them. If the verdicts are true, the damage happened inside it.
- Only a capable, unjudged picture from the time that's still in doubt is asked about.
- The legs between two times are exactly those on which the damage could have happened.

**Proved** of every route, trusting the server library's sign-in and store:
- No loan, face, picture, handover, strike, damage or verdict is ever changed or removed.
- What those rows say can only be read for one of the loan's registrars.
- Only they can add to an open loan, and each addition carries its author's account id and the
  server's time. Only the lead changes who they are, or strikes out a handover.

**Only tested:** that the question asked is the most informative one; gathering the stored pictures,
latest verdicts and handovers for the search, and turning its answer into a reply with custodians'
names, which are compared with a plain model; that outsiders can't learn ids, faces' names, who is on
a loan or who recorded what; that a file comes back byte for byte; refusals of bad input; crashes,
disk faults and simultaneous requests; and the largest file and loan, on the built program. That
handovers are in strict order is checked on every call.

**Not checked:** the service doesn't look at a picture beyond its first bytes, so what it shows and
when it was taken rest on the registrar's word.
