# Notes

## Rules that must always hold
1. None of my overrides silently disappears. Each is carried over or listed as unresolved.
2. An override with two equally good destinations waits for a designer. One whose layer follows its
   instance, or has a stated replacement, has just one.
3. A component never contains itself, directly or through others. Nothing that I save in a draft
   makes that component contain itself.
4. My screen stays as it is until my team edits it or adopts an update.
5. Adopting a release does to my screen what its preview said, and within the limits it makes no
   difference which screens are previewed or adopted with it. If I adopt with the revisions that a
   release's preview gave me, each screen becomes exactly what that preview said, or none changes.
6. Only my team changes our screens, and only maintainers change the library.
7. My override in a removed button never moves by itself into another button or chip, unless that
   one clearly replaced it, or a maintainer stated the move.
8. If a replacement applies to my layer, its release takes my override there or leaves it
   unresolved, even if I skip that release. It never shows it on another layer, or gives that place
   to another layer's override.
9. Until I send a component's overrides myself, it has the latest release's, never an older copy.
   Each goes where its layer goes, never to another, or else the release is blocked. That's so
   whether or not my draft states replacements, and putting the component in my draft with just its
   released layers changes nothing about them.
10. What's published is what the draft's preview said, at that revision and over that release.
11. Another release never changes what the paths that I wrote in a draft mean without warning. The
    draft is outdated, and isn't published until I move its base.
12. Accepting leaves each override that it settles just as if I had settled it by hand. It changes
    no override's id or value and no other screen, and never takes a suggestion that came up after
    the revision that I sent.
13. If I settle with the revision that I read, I never settle on a screen that has changed since.

## Other rules
### Matching
- Names match whatever their case, and names and texts however an accent was typed. Frames and empty
  texts have no content to match.
- Layers that follow their instance, listed layers and their replacements are all still counted when
  the others' clues are compared. But the layers inside a listed instance have no rivals from
  outside it.
- An instance that was around a layer still counts as such if it's found at a new path.
- A layer that's `uncertain` for being in the way, of one that follows its instance or of a
  replacement, stays so even if a later clash removes the cause. The outermost clashes come first,
  which for replacements are those with the outermost component's entries.

### Replacements
- Two components disagree only if they list the same layer, or give two layers the same replacement.
  If the outer one lists an instance, a layer inside that still goes where the inner one says.
- If two components give different layers one replacement, the one that's outer in the new release
  wins, and the other's layer is `uncertain`. An entry that an outer one overrules for the same
  layer keeps nothing out of its replacement.
- Only the innermost replacement around a place keeps other layers out. So with
  `{"box":"panel","pay":"panel/pay"}`, `pay/label` goes inside `panel`, though it wasn't in `box`.
- A skipped release's replacement counts if its component was inside my instance at any release from
  my screen's up to and including the one that states it.
- Taking a component out of a draft takes its replacements too. A new component can have none.

### Drafts and releases
- Any maintainer may edit or publish any draft. A released component can't be removed or renamed,
  since screens may use it.
- A component's own override that's in conflict or `removed` is listed, and doesn't block the
  release. One that a maintainer has moved by hand is `removed` from its old target.
- A component can't override its own layers. So an override whose layer becomes one of those, as
  with `{"pay/label":"title"}`, is `lost` and blocks the release.
- In a draft that was saved before unsent overrides were carried, each list counts as sent.
- An edit that would give a draft a flaw is refused, and taking a component out is an edit too. If a
  newer release has already given it one, its components can still be edited or taken out, one at a
  time. It can't be previewed or published, or list what's `unmatched`, until it's mended.
- An edit that leaves the edited component in a cycle is 422 `contains_itself`, whatever other flaws
  there are.
- Publishing a draft that's outdated is 409 `outdated`, even if it also has a flaw. Otherwise it
  isn't refused for another release since its preview, and does what a new preview would say.
- A draft's preview of a screen that's behind includes the releases in between. If an override stops
  showing at a release on the way, its `target` is the path that it had just before that.

### Screens and adoptions
- Screens have no drafts, so every saved one is released, and its team's edits show at once.
- Two overrides that are showing can't set the same property of one layer.
- Removing an instance from a screen makes its overrides lost. Deleting a screen deletes them.
  Swapping it for another component keeps those whose path and property that one has too.
- There's no conflict if the library's new value is the designer's own.
- Doubtful cases don't hold up an adoption. An override that's waiting shows nowhere, so its layer
  has the library's value until a designer settles it.
- An unresolved override stays so through later adoptions and edits, even if its layer comes back.
  Its candidates follow their layers, and at most 10 are listed.
- A screen never goes back to an earlier release. An adoption skips those that aren't behind.
- An adoption saves all of its screens or none. It's refused if one would be too large or too deep.
- An idempotency key is its sender's own, and a retry is refused once they've left the team. If the
  server was too short of memory to keep a long reply, the retry gets 409 `already_done`.

### Accounts
- Anyone may sign up, and sees nothing until an admin puts them in a team or makes them a
  maintainer.
- An admin is a maintainer too, and can't remove or demote an admin. Passwords can't be changed or
  reset.

### Sizes and counts
- A component or a screen has at most 200 layers and 200 overrides of its own. Counting those inside
  instances, a component has 1,000 layers, a screen 10,000 and the library 100,000, at most 32 deep.
- The library has at most 2,000 components, 10,000 overrides and 100 open drafts, and a team has 500
  screens. A text takes up to 2,000 bytes, a name 120, and an icon or a color 80.
- A team has to adopt for fewer screens at a time if they take over 16 MiB before or 48 MiB after,
  or matching them takes over 256 MiB of memory or 30 seconds.
- The ids of teams, components and layers are 1 to 40 of a-z, 0-9, - and _.
