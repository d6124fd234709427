# Component releases that keep overrides
An HTTP service that publishes a design team's nested components, and shows which overrides would
survive in every screen that uses them. Maintainers draft changes, preview them on every screen and
publish a numbered release. Each product team then adopts it when it's ready, and settles its own
doubtful cases.

## Running it
Build it with `stet build`, and start it with the first admin's name and password:

    ADMIN_NAME=root ADMIN_PASSWORD='a long password' tmp/main

It listens on `HOST` and `PORT` (127.0.0.1:8080), and keeps its data in `DATA` (data/). At the
library's limits, one preview or release can take up to 1 GiB of memory. In another shell,
release a button, use it in a screen, split its label in two, and then rebuild it:

```sh
field() { python3 -c "import json, sys; print(json.load(sys.stdin)$1)"; }
url=127.0.0.1:8080
token=$(curl -s $url/login --json '{"name":"root","password":"a long password"}' | field "['token']")
api() { curl -s -X "$1" "$url$2" -H "Authorization: Bearer $token" ${3:+--json} ${3:+"$3"}; echo; }
api PUT "/teams/pix/members/$(api GET /me | field "['id']")"

draft=$(api POST /drafts '{"title":"A button"}' | field "['id']")
api PUT /drafts/$draft/components/button '{"layers":[
  {"id":"label","name":"Label","content":{"text":"Botão"}}]}'
api POST /drafts/$draft/publish '{"revision":2}'

screen=$(api POST /teams/pix/screens '{"name":"Checkout",
  "layers":[{"id":"pay","name":"Pay","content":{"instance":"button"}}],
  "overrides":[{"target":"pay/label","set":{"text":"Pagar com Pix"}}]}' | field "['id']")

draft=$(api POST /drafts '{"title":"Two lines"}' | field "['id']")
api PUT /drafts/$draft/components/button '{"layers":[
  {"id":"top","name":"Label","content":{"text":"Botão"}},
  {"id":"bottom","name":"Label","content":{"text":"Botão"}}]}'
api GET /drafts/$draft/preview/screens    # "ambiguous", between pay/top and pay/bottom
api POST /drafts/$draft/publish '{"revision":2}'

revision=$(api GET /teams/pix/preview/2/screens | field "['items'][0]['revision']")
api POST /teams/pix/adopt '{"release":2,"revisions":{"'$screen'":'$revision'}}'
seen=$(api GET /teams/pix/screens/$screen)
id=$(echo "$seen" | field "['unresolved'][0]['id']")
revision=$(echo "$seen" | field "['revision']")
api POST /teams/pix/screens/$screen/overrides/$id/settle \
  '{"target":"pay/top","revision":'$revision'}'

draft=$(api POST /drafts '{"title":"A caption"}' | field "['id']")
layers='[{"id":"caption","name":"Caption","content":{"text":"Botão"}}]'
api PUT /drafts/$draft/components/button '{"layers":'$layers'}'
api GET /drafts/$draft/components/button/unmatched    # top and bottom are "uncertain"
api PUT /drafts/$draft/components/button '{"layers":'$layers',
  "replacements":{"top":"caption","bottom":null}}'
api POST /drafts/$draft/publish '{"revision":3}'

api POST /teams/pix/adopt '{"release":3}'
api GET /teams/pix/screens/$screen/rendered    # pay/caption says "Pagar com Pix"
```

## Layers and overrides
A component or a screen is a list of `layers` and a list of `overrides`.
- A **layer** has an `id` and a `name`, and may have a `color`, `hidden` and a `parent`, which is a
  frame listed before it. Its `content` is `"frame"` (the default), `{"text":…}`, `{"icon":…}` or
  `{"instance":COMPONENT}`.
- An **override** has a `target`, such as `card/pay/label`: the ids of the instances that lead to a
  layer, and then that layer's. Frames aren't part of it. Its `set` is one of `{"text":…}`,
  `{"icon":…}`, `{"color":…}` and `{"hidden":…}`. An outer override wins over an inner one.

A draft gives a component's layers in full. **A layer that keeps its path and its kind is the same
layer,** however it's renamed or wrapped in frames. **Layers follow their instance:** when one is
found at a new path, a layer with the same id and kind inside it is the same layer, at every depth.
Any other old layer is compared with the new ones of its kind, inside the innermost of its instances
that's still there. There are three clues: the same id or name, the same content, and the same
parent.

Many components have a "Label" that says "Label". So once a layer's own instance is gone from its
path, the layer only moves to somewhere inside the instance where that was found, or out into a
component or instance that was already around it. The clues also never take a layer from a button
that's gone into another button, or likewise for any component, unless the first was found there.

| Status | When | Afterward |
|-|-|-|
| `kept` | Its layer is where it was | It shows |
| `moved` | Its layer was renamed or wrapped or followed its instance, or one new layer has two clues or more and beats all the others | It shows there |
| `conflict` | Its layer was found, but the library changed the value that it overrides | It shows, and is unresolved |
| `ambiguous` | Several layers are equally good | It's unresolved, with `candidates` |
| `uncertain` | The best layer has one clue, fits another old layer just as well, is where another followed its instance to, or is in an instance that didn't clearly replace its own | It's unresolved, with that candidate |
| `lost` | No layer fits, or the best ones fit other old layers better | It's unresolved |

Components' own overrides are carried in the same way as a draft is published. One that has nowhere
to go blocks the release, until a maintainer rewrites its component in the draft. If the component is
in the draft, what becomes of its overrides depends on how it was sent.
- **Never with `overrides`:** it has the latest release's, and each goes where its layer goes.
  Layers and their values are compared without those overrides. The preview lists the changes,
  including conflicts. Reading the component shows each where it would go, or at its released target
  if it has nowhere to go or the draft has a flaw.
- **With `overrides`,** at any time since it was put in the draft: that list stays as it's written
  until another is sent, even if it's a copy of the released one. It has no conflicts. The preview
  lists as `removed` each released override that it leaves out, and each whose layer isn't found at
  its old path, even if the list has one at that path.

### Replacements
A maintainer can overrule all of that matching, by sending a drafted component with up to 200
`replacements`, such as `{"label":"label/value","badge":null}`. A key is a layer's path within that
component in the latest release, and its value is a path in the draft, or `null` for none. Without
the field, the component keeps those that it has in this draft. A missing layer, a change of kind or
two keys with one replacement is the flaw `bad_replacement`. A component with replacements counts as
changed. They belong to that one release, and reading it at any other shows `{}`.

1. A listed layer is found at its replacement, even if its old path is still there, and its status
   is as usual. With `null`, it's `lost`.
2. Unlisted layers inside a listed instance are matched only against those inside its replacement,
   as if the instance had kept its path. With `null`, they're `lost`.
3. Replacements apply wherever the component is used, if its instance is found and is still of that
   component. Where two components disagree, the outer one wins.
4. A layer that would end up at another's replacement, or inside the replacement of an instance that
   it wasn't in, is `uncertain` with that candidate, unless a winning entry puts it there.

These also apply to the candidates of waiting overrides, which still wait, and to components' own
overrides. A component's `unmatched` lists its released layers that would be `ambiguous`,
`uncertain` or `lost`, in drawing order, apart from those that are lost by a `null`.

A screen that skips releases is matched straight from its own to the one that it adopts. But a
release on the way, or a previewed draft, may have replacements for an instance's component, or for
one that has been inside it since the screen's release. That instance's overrides then end as if the
team had adopted the release before, then that one, and then gone on, settling nothing. Only the
final screen has to fit the limits.

### Outdated drafts
A draft is laid over the latest release. One of its components is `outdated` if a release after the
draft's base changed or added:
- that component, or
- a component that's inside it, if it has replacements or a sent list with at least one override.
  That's at any depth, in the draft or in the latest release.

Publishing is then 409 `outdated` until the base is moved. Moving it rewrites nothing, so first
check that the paths that you wrote still lead to the layers that you meant.

## Routes
Bodies are JSON. Lists take `from` and `limit`, and return `items` and `next`. A failure has an
`error` code and a `message`, and a flaw such as a cycle also has `at`.

| Who | Route | Body, or what it's for |
|-|-|-|
| Anyone | `POST /join`, `POST /login` | `name`, `password` |
| | `GET /healthz` | |
| Signed in | `GET /me`, `POST /logout` | |
| Admin | `GET /members`, `DELETE /members/:member` | |
| | `PUT /members/:member/role` | `role`: designer, maintainer or admin |
| | `PUT`, `DELETE /teams/:team/members/:member` | A team exists once it has a member |
| Maintainer | `GET`, `POST /drafts` | `title` |
| | `GET`, `DELETE /drafts/:draft` | |
| | `GET`, `PUT`, `DELETE /drafts/:draft/components/:component` | `layers`, and `overrides` or `replacements` to replace those |
| | `GET /drafts/:draft/components/:component/unmatched` | The `from`, `status` and `candidates` of each layer that isn't found |
| | `PUT /drafts/:draft/base` | `release`: the newest that the draft takes account of |
| | `GET /drafts/:draft/preview` | What happens to components' overrides, and what's `blocked` or `outdated` |
| | `GET /drafts/:draft/preview/screens` | What happens to each override of every screen |
| | `GET /drafts/:draft/preview/screens/:team/:screen` | That screen's layers, as they would be |
| | `POST /drafts/:draft/publish` | `revision`: the one that was previewed |
| Maintainer, or in any team | `GET /releases`, `/releases/:release`, `/releases/:release/components/:component` | |
| Maintainer, or in the team | `GET /teams/:team/screens`, `…/:screen`, `…/:screen/rendered` | |
| | `GET /teams/:team/preview/:release/screens`, `…/:screen` | The same previews, of a release |
| In the team | `POST /teams/:team/screens` | `name`, `layers`, `overrides`, and `release` if not the latest |
| | `PUT`, `DELETE /teams/:team/screens/:screen` | `revision`, `name`, `layers` |
| | `POST …/:screen/accept` | `revision`: the one whose suggestions you read |
| | `POST /teams/:team/adopt` | `release`, and `revisions` or `screens` (their ids) if not all |
| | `POST …/:screen/overrides` | `target`, `set` |
| | `PUT …/:screen/overrides/:id` | `set` |
| | `POST …/:screen/overrides/:id/settle` | `target`: any layer that has the property, and optionally `revision` |
| | `DELETE …/:screen/overrides/:id` | Discards it, so the library's value shows |

### Adopting
Each screen in a list of previews gives its `revision`. To adopt only what you previewed, send those
as `revisions`, an object from screen ids to revisions. The adoption is then for just those screens,
so `{}` adopts nothing. If one is at another revision, even one that's no longer behind, the reply
is 409 `stale_revision` with its id as `at`, and no screen changes. An unknown screen is 422
`unknown_screen`, which comes first. Sending both `revisions` and `screens` is 400. Without
`revisions`, the screens adopt as they are by then, whatever a teammate has done to them.

To retry safely, make up a new key for each adoption, such as a UUID, and send it in a header with
every try: `curl -H "Idempotency-Key: $key" …`. Sending the same key and body again within a day
gets the first reply and changes nothing, whatever has happened to the screens. A different request
with that key is 409 `key_reused`. A refused adoption doesn't use up its key. See also Limits.

### Settling by hand
Send the `revision` at which you read the screen, since a teammate's adoption can give your `target`
to another layer. If the screen is at another revision, the reply is 409 `stale_revision`, and
nothing changes. That comes after checking access and finding the screen, and before looking at the
override or its target. A `revision` that isn't a whole number, even `null`, is 400. Without one,
the override is settled on the screen as it is by then.

### Accepting suggestions
Accepting settles each `uncertain` override on its suggested layer, and each `conflict` where it is,
so the designer's value stays. The reply is the screen, with what's left to settle by hand:
- those that are `ambiguous` or `lost`
- an `uncertain` one that a later release or edit has left with no candidate, or with several
- an `uncertain` one whose layer has another override of that property showing, or suggested for it

The screen stays on its release, and its revision goes up by one unless nothing was settled. If it
isn't at `revision`, the reply is 409 `stale_revision`, and nothing changes.

## Limits
- A retry may get 409 in place of its first reply if its sender's role has changed, or they've left
  another team. Nothing is done twice.
- A release saves at most 64 MiB, counting the components whose overrides it moves. Its preview
  doesn't check that, and publishing more is 413 `too_large`.
- `kept` doesn't mean that a layer can be seen, or that a hidden frame still holds the same layers.
- Sending back a released component with its `replacements` states them again.

NOTES.md has the limits on sizes and counts.

## What's proved, and what's tested
The numbers are those of the rules in NOTES.md. The proofs take the store's word that it saves what
it's given, and cover each new change, but not rows that an earlier version saved. They don't rule
out a request failing with 500.

An adoption carries an override in *legs*, each from one release straight to another. The proofs
about matching, in rules 2 and 7 to 10, are for one leg, given its old layers, its new layers and
its replacements. That the legs join up, from the screen's release to the adopted one, is checked on
every call. These are only tested:
- that a release's replacements are saved, and that a leg is given the right ones and the right
  layers, with their names, contents and parents
- that the screen is saved as it was worked out

**1. No override disappears.**
- Proved of every route: adopting and rearranging keep each override and its value, and settle none.
  Renaming doesn't touch them. Any other edit adds, discards, rewrites or settles just one, or else
  only settles some where they were suggested. That it's the edit that was asked for, and that a
  screen is only deleted on request, are only tested.
- Checked at every save, and proved that no route skips the check: each showing override has a layer
  and a property to itself in its screen's release, and a waiting one's candidates exist. That
  adopting and rearranging always pass this check is only tested.
- Proved: drawing such a screen finds the layer of each showing override, and gives it that value.
  A screen's reply lists each override, as settled or unresolved. That drawing doesn't panic for
  another reason, and turning either into JSON, are only tested.
- Only tested: that a component's own overrides are released, block the release or are listed as
  `removed`.

**2. A tie waits for a designer.**
- These proofs leave out a layer that's listed in replacements, or is inside an instance that is.
  And if a leg has any replacements, they allow any layer to be `uncertain` instead of found.
- Proved: a showing override stays with a layer that keeps its path and kind, and goes with one that
  follows its instance. Otherwise it moves only to a clear winner. That's a layer with two clues or
  more and more than any other, which fits no other old layer as well, and which no other layer has
  reached by following its instance.
- Proved: in a tie it stops showing, and is `ambiguous` with the tied layers, or ten of them. It may
  be `lost` instead only if all of those fit other old layers better. There's no tie for a layer
  that follows its instance.
- Proved: a clear winner is only held back by rule 7, or if another layer could follow its instance
  there. That the other then really does is only tested.
- Proved of every route: a waiting override doesn't show again until it's settled. Working out a
  rearranged screen is proved to move no override to another path.
- Only tested: that it doesn't matter how names and texts were typed, following candidates through
  later releases, conflicts, and carrying components' own overrides, apart from what rule 11 says.

**3. No component contains itself.**
- Checked on every change: a new release is read back, and isn't saved unless it's a library in
  which every override has a target. An edit of a draft isn't saved if it leaves the edited
  component in a cycle. Finding that cycle is only tested.
- Proved: a release that passes has no cycle, however indirect, and nor has any library that a
  screen is drawn from. That a maintainer is told of a cycle, and that other drafts are published,
  are only tested.

**4. A screen stays as it is.**
- Proved of every route: no release is changed, removed or given other replacements, and a change to
  the library or a team changes no screen. A change edits one screen, or else takes screens to a
  later release and keeps their names and layers.
- The compiler lets only the modules for screens, overrides and adoptions save a screen.
- That a screen therefore looks the same after a release is only tested.

**5. Adopting does what the preview said.**
- Proved: a preview lists each override with the value, place and doubt that it has in the screen
  that the preview worked out.
- Proved of every route: each change to a screen raises its revision.
- That adopting later gives that same screen, or with stale `revisions` changes none, is only
  tested. src/histories.tests compares them in generated histories, with skipped releases, and with
  edits between adoptions and between a preview and its adoption.

**6. Who changes what.**
- Proved of every route: only a member of a screen's team changes it.
- Checked on every change: only maintainers change the library, and only admins change who is in a
  team.

**7. An override stays with its button.**
- Proved, with the same gaps as rule 2: if a layer's own instance is gone, its override moves only
  into the instance that replaced it, or out into a component or instance that was already around
  it. Unless it follows its instance, it never goes from a removed button into another button that
  didn't replace that one, and likewise for any component.
- Two clues are enough to count as "replaced". So if one button is removed and one is added in the
  same parent, the new one gets the overrides, whatever its name. And an instance that keeps its
  path isn't gone, even if it's now of another component.
- Only tested: the same of components' own overrides, apart from what rule 11 says, and of those
  inside a listed instance.

**8. A replacement is heeded.**
- Proved: if a leg's replacements list a layer, its showing override goes where one of them says, or
  is unresolved. At most one layer is found at that place, and only one that's listed for it.
- Only tested, against the rules written out slowly in src/replacing.tests: that the outer component
  wins, what becomes of the layers inside a listed instance, and that a layer only gives way when
  it's in another's place.

**9. Skipping a release doesn't skip its replacements.**
- Proved: each release whose replacements were found to concern an instance gets a leg to itself.
- Only tested: finding those releases in order, and sending each override along its instance's legs.
  src/adoption.tests compares generated histories with going a step at a time.

**10. Without replacements, the usual matching decides.**
- Proved: in a leg with no replacements, the proofs of rules 2 and 7 cover every layer, and allow no
  extra `uncertain`. An instance goes straight across if no replacements were found to concern it.

**11. A component's own overrides go where their layers go.**
- Proved, with the same gaps as rules 2, 7 and 8: given a drafted component's old and new layers,
  each of its released overrides keeps its value. Its new place is where its layer is found, if
  that's inside an instance, and otherwise it has none.
- Only tested: which components this is done for, the layers that are compared, that those places
  are what's read, previewed and published, that an override with no place blocks the release, and
  what's `removed` from a sent list. src/own_overrides.tests restates ids at random, and
  src/proposal.tests compares with a screen.

**12. What's published is what the preview said.** This is only tested.

**13. A drafted component's unsent overrides are the latest release's.**
- Proved: when a draft is laid over a release's components, one that's marked as unsent gets that
  release's overrides, and any other drafted one keeps its list.
- Only tested: the marking, that the release is the latest, and what's then read, previewed, blocked
  and published.

**14 to 16. Accepting settles what was suggested, and nothing else.**
- Proved: in the screen that it works out, each conflict is settled where it is. So is each
  `uncertain` override on its only candidate, unless another of that property shows there or is
  suggested for it. All keep their ids and values, and the rest are untouched, as are the name,
  layers and release. The revision goes up by one just if something changed.
- Proved: if each showing override had a layer and a property to itself, it still has.
- Proved: the route saves no screen but that one, worked out from the one that's stored, and only
  if that's at the revision that was sent.
- Only tested: that the route does save it, its replies, and that settling by hand gives the same.
  src/histories.tests tries both in generated histories.

**17. Screens get together what each would get by itself.** This is only tested. src/adoption.tests
compares the two in generated histories, in which any release may add components.

**18. Being in a draft doesn't change what becomes of a component's overrides.** This is only
tested. src/proposal.tests compares generated drafts with and without it.

**19. A draft is outdated if its paths may have changed their meaning.** This is only tested, in
src/outdated.tests, with generated releases and drafts.

**20. Settling with a revision never touches a screen that has changed.**
- Proved: the route saves no screen but the one that it names, and if a `revision` was sent, only if
  the stored screen is at it. Each change to a screen raises its revision (rule 5).
- Only tested: that it does settle if the revision is right, its replies and their order.

**Also only tested:** that valid requests are accepted, who may read what, that no reply to another
team depends on what's in a screen, the limits, retries, and requests that race or meet a crash.
test/run.stet runs the built server with 100,000 layers replaced under 500 screens of 200 overrides
each, then with 20,000 stated replacements, and then with 9,900 of the components' own overrides to
move. It also accepts 200 conflicts at once. test/carrying.stet moves those 9,900 with nothing
stated, and test/memory.stet runs it on the libraries that take the most memory.
