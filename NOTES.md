# Notes

## Open questions about the spec
- **May a registrar change a verdict?** The spec only says that pictures are final. Here they may,
  since otherwise one slip would leave a case contradictory for ever. Their latest verdict on a
  picture counts, and the earlier ones stay on record.
- **Who is a registrar?** Here anyone may sign up, but sees only the loans that they opened or were
  added to. Whoever opened a loan leads it, and alone decides who else is on it.
- **Where does custody come from?** Here registrars record handovers, and the lender has the object
  until the first one. A handover that nobody recorded leaves the previous custodian named.
- **Can the stated time, area and detail of a picture be trusted?** They're taken as stated, and
  shown with who stated them and when. A picture that was described wrongly can't be corrected:
  judge it `unclear`, and upload it again.

## Rules that must always hold
1. A picture clears a period only if it shows the whole damaged spot in enough detail, and a
   registrar has judged it undamaged.
2. While verdicts contradict each other, they're shown, and no period or custodian is named.
3. The two pictures that bracket the damage are the closest pair that the evidence allows.
4. Everyone who had custody between those two pictures is named, and nobody else is.
5. I'm only asked about a picture that could show the damage, and whose verdict would narrow it down.
6. A submitted picture is never replaced or removed, and nor is any other evidence.
7. Only a loan's registrars can see its records or add to them, and only in their own name.
