# Reviews
The bugs below have been fixed, apart from the refused retry, which README.md gives as a limit. The
owner has decided all the other points.

## 2027-01-09, at dc44ee9: one bug
All of this was tried on the built server.
- About 2,200 random histories of eight drafts each, with replacements, components' own overrides,
  skipped releases, accepting and rearranging. Previews agreed with what was then published and
  adopted, and no override was dropped. In these, every component was there from the start.
- Twenty requests each from a stranger, a new account, another team, a maintainer and a demoted one.
  Also another team's cursor, malformed bodies and odd text.
- Twelve accepts at once, eight publishes at once, and a retry after a kill and a restart.
- A library with 200 MB of text, and 100 screens of 200 overrides that skip 200 releases with
  replacements. Adopting those took 19 seconds.

### Bug 1. Previewing and adopting give 500 once a screen uses a newer component
**Input:**
1. Release 1 has `button`, with a text `label` named "Label". Team pix makes a screen with a button
   `b`, and "Pagar" on `b/label`.
2. Release 2 adds `chip`, with a text `label`. The team makes a second screen with a chip `c`, and
   "Ajuda" on `c/label`. The first screen stays on release 1.
3. A draft changes the id of the button's `label` to `title`, with `"replacements":{"label":"title"}`.
   Send `GET /drafts/:draft/preview/screens`.
4. Publish it. Send `GET /teams/pix/preview/3/screens`, and `POST /teams/pix/adopt` with
   `{"release":3}`.

**The right answer** is 200 to all three, with "Pagar" `moved` to `b/title` and "Ajuda" `kept`.
SPEC.md says that the service previews every screen and that each team then adopts, and it lets
screens stay on older releases. Each screen adopts properly by itself.

**The program** panics. Both previews are 500 `internal`. The adoption is 500 `unsure`, with or
without `revisions`, and also after a restart. No screen changes.
- The draft's preview fails even if the two screens belong to different teams. The draft can still
  be published, unseen.
- After release 3, the preview of an unrelated draft that states no replacements is 500 too.
- Until it's mended, preview with `limit=1`, and adopt one screen at a time.

### For the owner to decide
These follow the rules as they're written, but could hurt a user. Here a `card` has the buttons
`pay` and `cancel`, and its own overrides are "Confirmar" on `pay/label` and "Cancelar" on
`cancel/label`.
1. **Any new button counts as the replacement of a removed one.** A release takes out `pay`, and adds
   a button `delete` named "Delete account". A screen's "Pagar" moves to `c/delete/label`, with
   nothing unresolved, since the same component and the same parent are two clues. It also stays on
   `c/pay/label` if `pay` keeps its id but becomes a chip named "Help". Is either "clearly replaced"
   (rule 7)?
2. **Moving a draft's base can swap a card's labels.** My draft adds a frame to the card, without
   `overrides`. Another release swaps the two buttons' ids, and states that. I move my base and
   publish. Now Pay says "Cancelar" and Cancel says "Confirmar", and the preview listed nothing.
3. **A sent list isn't warned of another release's replacement.** My draft adds the card as a new
   component, with those overrides. Another release makes the button's `label` a legal notice, and
   states `{"label":"main"}`. My draft keeps its revision, isn't outdated and lists nothing. Once
   it's published, "Confirmar" and "Cancelar" are on the legal notices.
4. **Skipping a release can show an override on an unrelated layer.** Release 2 changes the id
   `label` to `main`, and release 3 adds a legal notice with the id `label`. Neither states anything.
   A screen that adopts each in turn has "Pagar" on `main`. One that skips release 2 shows it on the
   notice, though it's listed as a `conflict`, which accepting would settle there.
5. **A draft can be too large to publish, and its preview doesn't say so.** With 170 new components
   of 200 texts of 2,000 bytes, nothing is blocked, but publishing is 413 `too_large`. That's the
   store's 64 MiB for one change, which NOTES.md doesn't list. Smaller drafts publish as much.

## 2027-01-09, at 0a750a6: two small bugs
This looked where the review above didn't, again on the built server. No code has changed since, so
its bug is still open.
- 1,200 random histories with up to four drafts open at once, components added along the way, and
  drafts given flaws by other releases. Each screen was previewed and adopted by itself, to avoid
  that bug. Drawn screens agreed with a separate model, drafted components read as they were then
  published, and `unmatched` agreed with what screens got. Nothing gave 500.
- Data saved by f756cf4 and 69aede5, then opened by this version. A data file cut short, and a second
  server on the same data, are both refused at the start.
- Adoptions racing with new overrides and rearranging, and publishing racing with a draft's edit.
- Paging while screens are deleted or adopted, and across restarts. Skipping a release that makes a
  screen too deep. Names that differ only in an accent or a symbol.
- One screen that skips 1,000 releases adopts in under a second. With 2,000 components, 100 screens
  that are each on a different one of 400 releases adopt in 5 seconds.

Below, `button` has a text `label` that says "Botão", and `card` has the buttons `pay` and `cancel`.

### Bug 1. A card's conflicts drop out of the preview once the card is in the draft
**Input:**
1. In release 1, the card overrides `pay/label` to "Confirmar" and `cancel/label` to "Cancelar".
2. A draft makes the button's `label` say "Continuar". `GET /drafts/:draft/preview` lists both of the
   card's overrides as `conflict`.
3. Put the card in that draft with a frame added, and without `overrides`. Preview it again.

**The right answer** still lists both. NOTES.md says "A conflict in a component's own override is
listed", and makes no exception. The card has the same overrides, and they still hide the new text.

**The program** gives `"components":[]`, so the maintainer isn't told that the new wording won't reach
any card. An earlier ticket left drafts without replacements "as today". If the owner meant that to
cover this, it's NOTES.md that's wrong.

### Bug 2. Retrying an adoption gives 409 after a promotion, or after leaving some other team
**Input:** Ana is in the teams pix and cards. She sends `POST /teams/pix/adopt` with `{"release":2}`
and an `Idempotency-Key`, and gets 200. An admin then makes her a maintainer, or else takes her out
of cards. She's still in pix, and sends the same request again.

**The right answer** is the first reply, as README.md promises for a day. NOTES.md only excepts someone
who has left that team, and a server that's short of memory.

**The program** gives 409 `already_done`. Nothing is done twice, and no data is lost.

### For the owner to decide
Each was seen. They follow the rules as they're written, but could hurt a user.
1. **Settling by hand can put a label on a legal notice.** I read a conflict at `b/label`. A teammate
   then adopts a release that states `{"label":"main"}`, and gives the id `label` to a notice. I
   settle on `b/label` to keep my value. That's 200, and "Pagar" replaces the notice. Unlike accepting,
   settling can't be given a `revision`.
2. **Hiding can undo an override, which is still listed as `kept`.** A screen hides the frame
   `private`, which holds a balance. A release moves the balance to another frame, so it shows, with
   nothing unresolved. Or a release hides `label` and adds a new "Label", so "Pagar" can't be seen.
3. **Sending back a released component repeats its replacements.** Release 2 swaps the card's two
   ids, and states that. I read the card there, add a frame and send it to a new draft. The reply
   had `replacements` in it, so the swap is made again, and a screen's Pay says "Voltar". The previews
   do list this, as `conflict` and `removed`.
4. **Another release can change which layer my replacement is about.** My draft removes Pay from the
   card, and states `{"pay/label":"title"}`. Another release gives the id `label` to the button's
   notice, and states both moves. My draft keeps its revision and isn't outdated, but now it sends
   the notice's override to `title`, and "Pagar" is `uncertain`.
5. **A drafted card's override can land on a layer of another kind.** The card hides `pay/icon`. A
   draft changes that id to `glyph`, and gives `icon` to a legal text. The override moves to
   `pay/glyph`. But if the card is in the draft too, without `overrides`, it's published hiding the
   legal text, and the preview lists nothing.
6. **A one-layer draft can be too large to publish.** With 180 components of 400 KB that each override
   the button's label, changing that label's id is 413 `too_large`. This is the limit in item 5 of
   the review above, but this draft can't be made smaller.
7. **Retyping an accent is a conflict.** If the library's "Botão" is saved again with a combining
   tilde, an override of it is in `conflict`, though matching counts the two texts as the same.
