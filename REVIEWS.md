# Reviews

## 9 January 2027, second review, at 412605c

**One bug found.** This review looked where the one below didn't, and that one's seven gaps are still open.

### The bug: someone who signs up with an e-mail address can never be added to a loan
- **Input.** `POST /join` with the name `bob@museum.no`, a password and the right code gets 200. ann,
  who leads a loan, then sends `{"name":"bob@museum.no"}` to `POST /loans/:loan/registrars`.
- **The right answer** is 201, with bob on the loan. README.md says that the route takes an account's
  `name`, and neither it nor NOTES.md rules out any name. If such names aren't wanted, `/join` should
  refuse them, but the accounts that already have one would still need a way in.
- **What it did.** It gave 422 `unknown_name`, "nobody has signed up with that name", which is false:
  bob can log in and lead loans of his own, and a second `/join` with his name gets 409 `taken`. It's
  the same after a restart. He gets 404 on ann's loan, so he can't upload, judge or disagree there. An
  account can't be renamed, so he needs a second one, and nothing tells either of them that.
- `bob@oslo`, `bob@` and `Bob @ Oslo` fail in the same way. `@bob`, `Bob Smith` and `Åse` are added.

### What else was tried, on the built program
- Some 30 account names, faces' names that need escaping in a query, Unicode blanks and a leap second.
- Uploads under a used idempotency key with another file, gzipped or partial ones, and ones whose
  sender was removed or logged out halfway. A retried verdict on a withdrawn picture.
- A journal that was cut, altered or missing, a second server on the same data, and data reached by a
  link. Damage stops the start, except that a journal cut short after `kill -9` opens with what's left,
  and logs that. Stored files that were swapped or altered never came back whole, even by range.
- Writes that the disk refused, and a full memory limit. They get 507, and nothing acknowledged was lost.
- Data from five earlier builds, covering all four earlier layouts. Each opened, and each old build
  refused the data once it held a withdrawal.
- 200 findings at once on 30,000 pictures with the longest face name. All came within 4.4 s, and
  another loan's finding and verdict took under 0.05 s meanwhile.
- Not tried: setting the server's clock back, and an account's limit of 1 TiB.

### For the owner to decide, worst first
The examples use the same loan as the review below.

1. **Whoever marks a damage first sets its size, and too large a size can clear the wrong museum.** A
   scratch 0.3 mm wide appears in Oslo. In place of P3 there's C, taken on 2 June, which shows flaws down
   to 2 mm. bob marks the scratch's 100 x 10 mm on P4 with size 10. ann's mark of size 0.3 gets 409
   `already_marked`, and README.md tells her to judge his. She's asked about P2 and C, sees nothing in
   either, and the finding names Shipper and Bergen. With her own mark it names Oslo too. Neither the
   refusal nor the finding gives the size, and README.md's proof about blame doesn't list a true mark
   among the things that it assumes. Should they show the size, or a finer mark be let through?
2. **A password can't be changed or reset, and an account can't be shut.** Whoever learns a lead's
   password can strike out handovers and remove registrars from then on, and `/logout` ends only the
   caller's own session. If the lead forgets theirs or leaves, nobody can add a registrar or strike out
   a handover on their loans again. Should there be a way to change a password, or to pass on a loan?
3. **One invited account can stop every loan's writes in seconds.** README.md says that they're trusted
   with the server's room. With `STET_MEMORY=1G`, 27,000 of the longest handovers on bob's own loans
   took 11 s, and ann's verdicts and uploads on hers then got 507 until a restart. Reads and logins went
   on. Wrong guesses at `JOIN_CODE` aren't slowed either: 5,000 took a second. Should an account have a
   limit on the text that it stores?
4. **Two accounts can look the same.** `аnn` with a Cyrillic а can sign up beside `ann`. Once the lead
   adds both, only `registrar_id` tells their verdicts apart. Should `/join` refuse such a name?

## 9 January 2027, at 6993332

**No bug found.** The gaps at the end could hurt a user, and are for the owner to decide.

### What was tried, on the built program
- 400 random loans with three registrars, against a separate model that was written for this review:
  pictures and close-ups down to 0.001 mm, tied times, marks, changed verdicts, withdrawals, handovers
  and strikes. All 83,000 findings agreed, and the last of each was the same after `kill -9`.
- Odd times, numbers, names, ids and page cursors, repeated and misspelt fields, and README's example.
- A stranger on a loan's records and files, and one loan's ids under another. Repeated and reused
  idempotency keys. Marks, verdicts and withdrawals that were sent at once.
- Uploads that were cut short, chunked, slow or 256 MiB, slow and resumed downloads, and a kill during
  uploads. No acknowledged file was lost. A stored file that was altered or cut gets 503.
- Seven layouts of 100 partial verdicts among 20,000 pictures: a finding took at most 0.15 s. With
  39,000 pictures and 10,000 marks it took 0.3 s, and with 1,968 of the longest legs under 0.4 s.
- Data from the first build that recorded its layout. It opened, and gave the same bracket.

### For the owner to decide, worst first
The examples use the ticket's loan: Haulier from 2 March, Oslo from 4 March, Shipper from 1 June and
Bergen from 3 June. ann leads it, uploaded P1 to P4 on those days, and marked the damage on P4.

1. **A withdrawn picture can still decide who is blamed.** This is the open question in NOTES.md, and
   the ticket says that findings go on without such a picture. bob uploads X, taken on 4 June but dated
   4 April. ann is asked about it and truly says `damaged`, and then `undamaged` of P2. bob withdraws X
   and uploads it with the right date. The finding is still `bracketed` from P2 to X, with Oslo alone,
   and P3 is never asked about. The only sign is `withdrawn` inside `first_damaged`. Once ann says
   `unclear` of X and `undamaged` of P3, it names Oslo, Shipper and Bergen. If the verdict is a removed
   registrar's, nobody on the loan can release the picture. Should the withdrawal win, or the finding
   name nobody until the verdict is taken back?
2. **One registrar can widen a bracket unseen.** P1 is judged undamaged, and bob says `unclear` of P2
   and P3. Nobody is asked about them again, and the finding names all five custodians, with no mention
   of either picture. Should others still be asked, or the finding list what was passed over?
3. **A withdrawal can end a contradiction, and nobody can then judge that picture.** bob says `damaged`
   of his own picture of 4 May, and ann says `undamaged` of P3. bob withdraws his. The finding goes from
   `contradictory` to a bracket from P3 to P4 that doesn't mention it, and ann's `damaged` on it gets 422.
   She has to fetch the file and upload it herself. Should a finding list the withdrawn pictures that
   show its spot?
4. **An honest search can reach the limit of 100 partial verdicts.** A spot lies across 30 tiles, each
   photographed on 20 occasions, and all are undamaged. ann answers only what she's asked. Her 101st
   answer gets 409 `over_quota`, and the finding keeps asking, so it takes a second account to finish.
   36 tiles on 12 occasions did the same, and 20 tiles on 20 took 94 answers. Is the limit high enough?
5. **One person can move the blame by a handover.** With a bracket from P2 to P3 that names Oslo, bob
   records a handover to Haulier on 4 March at 08:30, and it names Haulier alone. Its leg does show that
   he recorded it. The lead gets the same by striking out the handover to Oslo, which needs no reason
   (`""` is accepted) and doesn't show in the finding. Should a finding list the strikes in its period?
6. **A face can't be corrected.** Once `front` is added as 60 x 80 mm, a picture of 600 x 800 gets 422
   `off_face`, and adding `front` again gets 409. A second name splits the pictures, since one face's
   say nothing about another's. `top left` is also accepted beside the same with two spaces or a
   no-break space. Should the lead be able to enlarge a face?
7. **A removed registrar's wrong picture can't be withdrawn.** The lead gets 403 `not_uploader`, and it
   is still asked about, which is the chore that the ticket set out to end. Should the lead be able to
   withdraw it then?
