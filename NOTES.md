# Notes

## Open questions about the spec
- Who can release a withdrawn picture when the verdict that keeps it in a finding is a removed
  registrar's? Their verdicts still count, so the finding stays `rests_on_withdrawn` until the lead
  adds them again and they change it, or other pictures move that end of the bracket past it.
- Should a close-up from the time of `first_damaged` or later be asked about, or be in `passed_over`?
  Judging it undamaged can move a bracket's start, if it shows another part of the spot than the
  damaged picture does. For now it's neither, since only earlier pictures are worth asking about.

## Rules that must always hold
1. A period is cleared only if every point of the damaged spot was judged undamaged at its end or
   later, on a picture that shows that point in enough detail.
2. While verdicts contradict each other, they're shown, and no period or custodian is named.
3. The two pictures that bracket the damage are the closest pair that the evidence allows.
4. Everyone who had custody between those two pictures is named, and nobody else is.
5. I'm only asked about a picture that could show the damage, and whose verdict would narrow it down.
6. A submitted picture is never replaced or removed, and nor is any other evidence.
7. Only a loan's registrars can see its records or add to them, and only in their own name.
8. Each registrar's latest verdict on a picture counts, and nobody's verdict can hide another's.
9. No one registrar can use up a loan's room, and nobody can take away another's room to disagree.
10. Nobody gets an account without the code.
11. A new mark overlaps another only if its registrar said that it's separate, and then each one's
    finding names the other.
12. An outsider can't learn when an object changed hands.
13. True verdicts never contradict each other, and the damage first appeared inside any bracket, even
    if it fills little of its area or has grown since.
14. Answering the question that I'm asked never starts a contradiction.
15. Whatever one registrar uploads, judges and withdraws, a finding comes within a second.
16. I'm never asked about a withdrawn picture.
17. Only whoever uploaded a picture can withdraw it, and its file and details stay on record just as
    they were submitted.
18. Any account can be added to a loan by its name.
19. No period or custodian is named on the strength of a withdrawn picture.
20. A bracket lists every picture that was passed over as unclear and could still narrow it.

## Other rules that a user would notice
- `/join` checks the code before anything else, so a body that can't be read gets `bad_code` too. The
  code has to match exactly, and appears in no reply or log.
- An account sees only the loans that it opened or was added to. Whoever opened a loan leads it, and
  alone decides who else is on it. Nobody is asked before they're added, and they can't leave.
- The lead is trusted. They can remove a registrar before they disagree, strike out a handover to
  their own museum, or add accounts that together fill the loan or slow a finding. There's no shared
  limit on partial `undamaged` verdicts, so strips that cross can make one take over a second from about
  6 registrars, and get 507 from about 14 until some take theirs back.
- A registrar may change a verdict. The earlier ones stay on record.
- Custody is taken on a registrar's word. The lender has the object until the first handover, and one
  that nobody recorded leaves the previous custodian named. Any registrar may record one at any past
  time, and its leg shows who did and when.
- A picture's time, area and detail are taken as stated, and shown with who stated them and when. One
  that was described wrongly can't be corrected: withdraw it, and upload the file again.
- A withdrawal needs a reason that isn't blank, and can't be undone. A bad reason is refused first, and
  `not_uploader` comes before `already_withdrawn`. Once its uploader is removed from the loan, nobody
  can withdraw a picture.
- A withdrawn picture is still listed, its file can be fetched, and it takes up its room. Findings go
  on without it, and without its uploader's own verdicts on it. Those verdicts stay on record, and a
  mark that was made on it still overlaps others.
- While anyone but its uploader says `damaged` or `undamaged` of a withdrawn picture, it stays in that
  damage's finding with all of its verdicts. It can then be in a contradiction, end the questions or
  be the `first_damaged` of `never_cleared`, but can't set either end of a bracket.
- A verdict on a picture that a finding goes on without gets 422 `withdrawn`, and so does a mark on any
  withdrawn one. A mark's area, size and room are checked before that.
- A picture's part is what it shows of the spot, and an edge or a corner alone isn't one. It's sharp
  if its smallest flaw is at most the damage's size.
- A picture is worth asking about if it's sharp, unjudged, not withdrawn and earlier than every one
  judged damaged, and some point of its part is in no picture judged undamaged from its time or later.
- Those that show the whole spot are asked about first, and the others when none is left. The question
  is from the middle of their distinct times, the later if there are two. From that time it's the
  largest part, then the sharpest, and then the first uploaded.
- A picture that anyone has judged, even as `unclear`, isn't asked about again. `unclear` contradicts
  nothing.
- Marking damage is also that registrar's `damaged` verdict on the picture. A mark can't be edited, so
  take that verdict back and mark it again, as `separate` if the two overlap.
- `already_marked` comes after every other refusal. `separate` isn't saved with the mark.
- `damaged` is accepted on any picture with a part, however coarse, and means damage somewhere in that
  part. `undamaged` needs a sharp one, and speaks for its part alone. Either may be given unasked, on
  a later picture too.
- A picture judged damaged is contradicted when pictures judged undamaged, none earlier than it,
  together cover its part. Less is no contradiction. Repairs aren't modelled.
- A point is cleared until the latest picture of it that's judged undamaged. A bracket needs every
  point cleared, so even a gap of 0.001 mm counts, and it starts with the first of `cleared_by`.
- A finding is never final: a later picture, withdrawal, verdict or handover can change it.
- A picture taken at the very time of a handover falls between the two legs, so a bracket that it
  starts leaves out the giver, and one that it ends leaves out the receiver.
- Handovers may be recorded in any order, but no two that count may have the same time.
- A stated time may be from the year 0 in UTC to 5 minutes ahead of the server's clock, and is kept to
  the microsecond.
- An area has to lie on its face, whose name has to match exactly. A flaw's size can't be more than
  its area's shorter side.
- A new face is refused if its name differs from another's only in case, in space at either end or in
  how an accent was typed.
- A removed registrar's records and verdicts still count. The lead can't be removed, and an account
  can't be deleted.
- Once someone is removed from any loan, a retry of one of their earlier writes, on any loan, gets 409
  `already_done` and not its first reply. It still isn't saved twice.
- A picture is a JPEG, PNG or WebP of up to 256 MiB, and is kept as it was sent, with its metadata.
  TIFF, HEIC and camera raw files are refused.
- A loan has room for 2,000 faces, 2,000 handovers (struck or not), 40,000 pictures and 20,000
  damages. A registrar may add one as long as that leaves room for as many as they then have there,
  so alone they can fill half.
- A registrar may give 1,000 verdicts on one damage, or 100 once it has 10,000 from everyone together.
  Of those, 100 may say `undamaged` of less than the whole spot, counting any repeated or changed.
- An account may open 10,000 loans, and upload 1 TiB in 1,000,000 files. A loan may have 100
  registrars. A handover has up to 20 custodians, a name 200 characters, and a note 2,000.
