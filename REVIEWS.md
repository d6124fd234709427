# Reviews

## 2027-01-09, at dc44ee9: one bug
All of this was tried on the built server.
- About 2,200 random histories of eight drafts each, with replacements, components' own overrides,
  skipped releases, accepting and rearranging. Previews agreed with what was then published and
  adopted, and no override was dropped. In these, every component was there from the start.
- Twenty requests each from a stranger, a new account, another team, a maintainer and a demoted one.
  Also another team's cursor, malformed bodies and odd text.
- Twelve accepts at once, eight publishes at once, and a retry after a kill and a restart.
- A library with 200 MB of text, and 100 screens of 200 overrides that skip 200 releases with
  replacements. Adopting those took 19 seconds.

### Bug 1. Previewing and adopting give 500 once a screen uses a newer component
**Input:**
1. Release 1 has `button`, with a text `label` named "Label". Team pix makes a screen with a button
   `b`, and "Pagar" on `b/label`.
2. Release 2 adds `chip`, with a text `label`. The team makes a second screen with a chip `c`, and
   "Ajuda" on `c/label`. The first screen stays on release 1.
3. A draft changes the id of the button's `label` to `title`, with `"replacements":{"label":"title"}`.
   Send `GET /drafts/:draft/preview/screens`.
4. Publish it. Send `GET /teams/pix/preview/3/screens`, and `POST /teams/pix/adopt` with
   `{"release":3}`.

**The right answer** is 200 to all three, with "Pagar" `moved` to `b/title` and "Ajuda" `kept`.
SPEC.md says that the service previews every screen and that each team then adopts, and it lets
screens stay on older releases. Each screen adopts properly by itself.

**The program** panics. Both previews are 500 `internal`. The adoption is 500 `unsure`, with or
without `revisions`, and also after a restart. No screen changes.
- The draft's preview fails even if the two screens belong to different teams. The draft can still
  be published, unseen.
- After release 3, the preview of an unrelated draft that states no replacements is 500 too.
- Until it's mended, preview with `limit=1`, and adopt one screen at a time.

### For the owner to decide
These follow the rules as they're written, but could hurt a user. Here a `card` has the buttons
`pay` and `cancel`, and its own overrides are "Confirmar" on `pay/label` and "Cancelar" on
`cancel/label`.
1. **Any new button counts as the replacement of a removed one.** A release takes out `pay`, and adds
   a button `delete` named "Delete account". A screen's "Pagar" moves to `c/delete/label`, with
   nothing unresolved, since the same component and the same parent are two clues. It also stays on
   `c/pay/label` if `pay` keeps its id but becomes a chip named "Help". Is either "clearly replaced"
   (rule 7)?
2. **Moving a draft's base can swap a card's labels.** My draft adds a frame to the card, without
   `overrides`. Another release swaps the two buttons' ids, and states that. I move my base and
   publish. Now Pay says "Cancelar" and Cancel says "Confirmar", and the preview listed nothing.
3. **A sent list isn't warned of another release's replacement.** My draft adds the card as a new
   component, with those overrides. Another release makes the button's `label` a legal notice, and
   states `{"label":"main"}`. My draft keeps its revision, isn't outdated and lists nothing. Once
   it's published, "Confirmar" and "Cancelar" are on the legal notices.
4. **Skipping a release can show an override on an unrelated layer.** Release 2 changes the id
   `label` to `main`, and release 3 adds a legal notice with the id `label`. Neither states anything.
   A screen that adopts each in turn has "Pagar" on `main`. One that skips release 2 shows it on the
   notice, though it's listed as a `conflict`, which accepting would settle there.
5. **A draft can be too large to publish, and its preview doesn't say so.** With 170 new components
   of 200 texts of 2,000 bytes, nothing is blocked, but publishing is 413 `too_large`. That's the
   store's 64 MiB for one change, which NOTES.md doesn't list. Smaller drafts publish as much.
