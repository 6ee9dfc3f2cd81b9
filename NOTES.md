# Notes

## Rules that must always hold
1. A period is cleared only if every point of the damaged spot was judged undamaged at its end or
   later, on a picture that shows that point in enough detail.
2. No period or custodian is named while verdicts contradict each other, or on the strength of a
   withdrawn picture. Contradictory verdicts are shown.
3. The two pictures that bracket the damage are the closest pair that the evidence allows, and the
   bracket lists every picture that was passed over as unclear and would otherwise be asked about.
4. Everyone who had custody between those two pictures is named, and nobody else is.
5. A registrar is only asked about a picture that isn't withdrawn, could show the damage, and whose
   verdict would narrow it down. Answering never starts a contradiction.
6. No picture or other evidence is ever replaced or removed. Only whoever uploaded a picture can
   withdraw it, and its file and details stay on record just as they were submitted.
7. Only a loan's registrars can add to its records, and only in their own name. Nobody else can see
   those records, or learn when the object changed hands.
8. Each registrar's latest verdict on a picture counts, and nobody's verdict can hide another's.
9. No one registrar can use up a loan's room, and nobody can take away another's room to disagree.
10. Nobody gets an account without the code.
11. Any account can be added to a loan by its name.
12. A new mark overlaps another only if its registrar said that it's separate, and then each one's
    finding names the other.
13. True verdicts never contradict each other, and the damage first appeared inside any bracket, even
    if it fills little of its area or has grown since.
14. Whatever one registrar uploads, judges and withdraws, a finding comes within a second.

## Other rules that a user would notice

### Accounts and loans
- `/join` checks the code before anything else, so a body that can't be read gets `bad_code` too. The
  code has to match exactly.
- Nobody is asked before they're added to a loan, and they can't leave it.
- The lead is trusted. They can remove a registrar before they disagree, strike out a handover to
  their own museum, or add accounts that together fill the loan or slow a finding. There's no shared
  limit on partial `undamaged` verdicts, so strips that cross can make one take over a second from about
  6 registrars, and get 507 from about 14 until some take theirs back.
- A removed registrar's records and verdicts still count, and nobody can withdraw their pictures.
- Once someone is removed from any loan, a retry of one of their earlier writes, on any loan, gets 409
  `already_done` and not its first reply. It still isn't saved twice.

### Custody
- Custody is taken on a registrar's word. The lender has the object until the first handover, and one
  that nobody recorded leaves the previous custodian named. Any registrar may record one at any past
  time and in any order, and its leg shows who did and when.
- A picture taken at the very time of a handover falls between the two legs, so a bracket that it
  starts leaves out the giver, and one that it ends leaves out the receiver.

### Pictures and withdrawals
- A picture is a JPEG, PNG or WebP of up to 256 MiB, and keeps its metadata. TIFF, HEIC and camera raw
  files are refused. It's shown with who uploaded it and when.
- A stated time, of a picture or a handover, may be from the year 0 in UTC to 5 minutes ahead of the
  server's clock, and is kept to the microsecond.
- An area has to lie on its face, whose name has to match exactly.
- A withdrawal with a bad reason is refused for that first, and `not_uploader` comes before
  `already_withdrawn`.
- A withdrawn picture takes up its room, and a mark that was made on it overlaps others.
- A withdrawn picture that stays in a finding keeps all of its verdicts, including its uploader's. It
  can be in a contradiction, end the questions or be the `first_damaged` of `never_cleared`.

### Marks, verdicts and findings
- A flaw's size can't be more than its area's shorter side.
- Marking damage is also that registrar's `damaged` verdict on the picture. A mark can't be edited, so
  take that verdict back and mark it again, as `separate` if the two overlap.
- A mark's area, size and room are checked before whether its picture is withdrawn, and
  `already_marked` comes after every other refusal. `separate` isn't saved with the mark.
- A picture that shares only an edge or a corner with the spot has no part. A gap of even 0.001 mm
  between close-ups leaves the spot uncleared.
- A verdict may be given unasked, on a later picture too. `unclear` contradicts nothing, and repairs
  aren't modelled.
- Of pictures that are equally good to ask about, the question is about the first that was uploaded.
- A finding is never final: a later picture, withdrawal, verdict or handover can change it.

### Room
- A loan has room for 2,000 faces, 2,000 handovers (struck or not), 40,000 pictures and 20,000
  damages. A registrar may add one as long as that leaves room for as many as they then have there,
  so alone they can fill half.
- A registrar may give 1,000 verdicts on one damage, or 100 once it has 10,000 from everyone together.
  Their 100 partial `undamaged` verdicts are among those, and count even if repeated or changed.
- An account may open 10,000 loans, and a loan may have 100 registrars. A handover has up to 20
  custodians, a name 200 characters, and a note 2,000.
