# When the Scratch Appeared

An HTTP store of condition photos, which narrows down the leg of an exhibition tour on which an
object was damaged. SPEC.md has the brief.
