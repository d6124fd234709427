# Component releases that keep overrides
This is an HTTP service for a design team's library of nested components, such as buttons and cards.
Designers build screens from those components, and override a label here and an icon there. When the
library's maintainers rename, wrap, replace or remove the layers inside a component, the service
works out where each override should go, and never drops one silently.

Maintainers draft their changes, preview them on every screen and publish a numbered release. Each
product team then adopts that release when it's ready, and settles its own doubtful cases.

## Running it
Build the server, and start it with a name and a password for its first admin:

    stet build
    ADMIN_NAME=root ADMIN_PASSWORD='a long password' tmp/main

It listens on `HOST` and `PORT` (127.0.0.1:8080), and keeps its data in `DATA` (data/). At the
library's limits, one preview or release can take up to 1 GiB of memory.

## An example
This follows one override through a release. Run the steps in order in another shell, against a
server that has no data yet. They need curl 7.82 or later, and Python 3.

**1. Sign in, and join the team "pix".** The admin is a maintainer too, so one account can play every
part. `api` sends a request, and `field` picks a field out of its reply.

```sh
url=127.0.0.1:8080
field() { python3 -c "import json, sys; print(json.load(sys.stdin)$1)"; }
token=$(curl -s $url/login --json '{"name":"root","password":"a long password"}' | field "['token']")
api() { curl -s -X "$1" "$url$2" -H "Authorization: Bearer $token" ${3:+--json} ${3:+"$3"}; echo; }
api PUT "/teams/pix/members/$(api GET /me | field "['id']")"
```

**2. Release a button.** A draft begins at revision 1, and each edit adds one. You publish it by
naming the revision that you mean.

```sh
draft=$(api POST /drafts '{"title":"A button"}' | field "['id']")
api PUT /drafts/$draft/components/button '{"layers":[
  {"id":"label","name":"Label","content":{"text":"Botão"}}]}' | field "['revision']"
api POST /drafts/$draft/publish '{"revision":2}' | field "['number']"
```

This prints the draft's revision, `2`, and then the release's number, `1`.

**3. Use the button in a screen, and override its label.**

```sh
screen=$(api POST /teams/pix/screens '{"name":"Checkout",
  "layers":[{"id":"pay","name":"Pay","content":{"instance":"button"}}],
  "overrides":[{"target":"pay/label","set":{"text":"Pagar com Pix"}}]}' | field "['id']")
api GET /teams/pix/screens/$screen/rendered
```

The screen's button shows the designer's words. The replies here are laid out for reading, and `…`
stands for an id.

```json
{"release":1,"layers":[
  {"path":"pay","name":"Pay","content":{"instance":"button"},"color":"inherit","hidden":false},
  {"path":"pay/label","parent":"pay","name":"Label","content":{"text":"Pagar com Pix"},
   "color":"inherit","hidden":false}]}
```

**4. Draft a button whose label is split in two, and preview it on every screen.**

```sh
draft=$(api POST /drafts '{"title":"Two lines"}' | field "['id']")
api PUT /drafts/$draft/components/button '{"layers":[
  {"id":"top","name":"Label","content":{"text":"Botão"}},
  {"id":"bottom","name":"Label","content":{"text":"Botão"}}]}' > /dev/null
api GET /drafts/$draft/preview/screens
```

Both new layers fit equally well, so the override would be `ambiguous`.

```json
{"items":[{"team":"pix","id":"…","name":"Checkout","release":1,"revision":1,"changes":[
  {"id":"…","status":"ambiguous","set":{"text":"Pagar com Pix"},"from":"pay/label",
   "from_location":"Label","candidates":["pay/top","pay/bottom"]}]}],"next":null}
```

**5. Publish the draft, and adopt it.** The screen doesn't change until its team adopts the release.

```sh
api POST /drafts/$draft/publish '{"revision":2}' > /dev/null
api POST /teams/pix/adopt '{"release":2}'
```

The screen is now on release 2, with one override that's waiting for a designer.

```json
{"screens":[{"id":"…","name":"Checkout","release":2,"unresolved":1}]}
```

**6. Settle the override on the top line.** Adopting took the screen to revision 2.

```sh
id=$(api GET /teams/pix/screens/$screen | field "['unresolved'][0]['id']")
api POST /teams/pix/screens/$screen/overrides/$id/settle '{"target":"pay/top","revision":2}'
```

The screen says "Pagar com Pix" again, in its new place.

```json
{"id":"…","target":"pay/top","set":{"text":"Pagar com Pix"}}
```

The maintainer could have spared every team this step, by sending the button in step 4 with
`"replacements":{"label":"top"}`. [Replacements](#replacements) explains those.

## Layers and overrides
A component or a screen is a list of `layers` and a list of `overrides`.
- A **layer** has an `id` and a `name`, and may have a `color`, `hidden` and a `parent`, which is a
  frame listed before it. Its `content` is `"frame"` (the default), `{"text":…}`, `{"icon":…}` or
  `{"instance":COMPONENT}`.
- An **override** has a `target`, such as `card/pay/label`: the ids of the instances that lead to a
  layer, and then that layer's. Frames aren't part of it. Its `set` is one of `{"text":…}`,
  `{"icon":…}`, `{"color":…}` and `{"hidden":…}`. An outer override wins over an inner one.

A draft gives a component's layers in full. **A layer that keeps its path and its kind is the same
layer,** however it's renamed or wrapped in frames. **Layers follow their instance:** when one is
found at a new path, a layer with the same id and kind inside it is the same layer, at every depth.
Any other old layer is compared with the new ones of its kind, inside the innermost of its instances
that's still there. There are three clues: the same id or name, the same content, and the same
parent.

Many components have a "Label" that says "Label". So once a layer's own instance is gone from its
path, the layer only moves to somewhere inside the instance where that was found, or out into a
component or instance that was already around it. The clues also never take a layer from a button
that's gone into another button, or likewise for any component, unless the first was found there.

Two clues are enough to find an instance too. So if one button is removed and one is added in the
same parent, the new one gets the overrides, whatever its name. And an instance that keeps its path
isn't gone, even if it's now of another component.

| Status | When | Afterward |
|-|-|-|
| `kept` | Its layer is where it was | It shows |
| `moved` | Its layer was renamed or wrapped or followed its instance, or one new layer has two clues or more and beats all the others | It shows there |
| `conflict` | Its layer was found, but the library changed the value that it overrides | It shows, and is unresolved |
| `ambiguous` | Several layers tie for the most clues | It's unresolved, with `candidates` |
| `uncertain` | The best layer has one clue, fits another old layer just as well, is where another followed its instance to, or is in an instance that didn't clearly replace its own | It's unresolved, with that candidate |
| `lost` | No layer fits, or the best ones fit other old layers better | It's unresolved |

Components' own overrides are carried in the same way as a draft is published. One that has nowhere
to go blocks the release, until a maintainer rewrites its component in the draft. If the component is
in the draft, what becomes of its overrides depends on how it was sent.
- **Never with `overrides`:** it has the latest release's, and each goes where its layer goes.
  Layers and their values are compared without those overrides. The preview lists the changes,
  including conflicts. Reading the component shows each where it would go, or at its released target
  if it has nowhere to go or the draft has a flaw.
- **With `overrides`,** at any time since it was put in the draft: that list stays as it's written
  until another is sent, even if it's a copy of the released one. It has no conflicts. The preview
  lists as `removed` each released override that it leaves out, and each whose layer isn't found at
  its old path, even if the list has one at that path.

### Replacements
A maintainer can overrule all of that matching, by sending a drafted component with up to 200
`replacements`, such as `{"label":"label/value","badge":null}`. A key is a layer's path within that
component in the latest release, and its value is a path in the draft, or `null` for none. Without
the field, the component keeps those that it has in this draft. A missing layer, a change of kind or
two keys with one replacement is the flaw `bad_replacement`. A component with replacements counts as
changed. They belong to that one release, and reading it at any other shows `{}`.

1. A listed layer is found at its replacement, even if its old path is still there, and its status
   is as usual. With `null`, it's `lost`.
2. Unlisted layers inside a listed instance are matched only against those inside its replacement,
   as if the instance had kept its path. With `null`, they're `lost`.
3. Replacements apply wherever the component is used, if its instance is found and is still of that
   component. Where two components disagree, the outer one wins.
4. A layer that would end up at another's replacement, or inside the replacement of an instance that
   it wasn't in, is `uncertain` with that candidate, unless a winning entry puts it there.

These also apply to the candidates of waiting overrides, which still wait, and to components' own
overrides. A component's `unmatched` lists its released layers that would be `ambiguous`,
`uncertain` or `lost`, in drawing order, apart from those that are lost by a `null`.

A screen that skips releases is matched straight from its own to the one that it adopts. But a
release on the way, or a previewed draft, may have replacements for an instance's component, or for
one that has been inside it since the screen's release. That instance's overrides then end as if the
team had adopted the release before, then that one, and then gone on, settling nothing. Only the
final screen has to fit the limits.

### Outdated drafts
A draft is laid over the latest release. One of its components is `outdated` if a release after the
draft's base changed or added:
- that component, or
- a component that's inside it, if it has replacements or a sent list with at least one override.
  That's at any depth, in the draft or in the latest release.

Publishing is then 409 `outdated` until the base is moved. Moving it rewrites nothing, so first
check that the paths that you wrote still lead to the layers that you meant.

## Routes
Bodies are JSON. Lists take `from` and `limit`, and return `items` and `next`. A failure has an
`error` code and a `message`, and a flaw such as a cycle also has `at`.

| Who | Route | Body, or what it's for |
|-|-|-|
| Anyone | `POST /join`, `POST /login` | `name`, `password` |
| | `GET /healthz` | |
| Signed in | `GET /me`, `POST /logout` | |
| Admin | `GET /members`, `DELETE /members/:member` | |
| | `PUT /members/:member/role` | `role`: designer, maintainer or admin |
| | `PUT`, `DELETE /teams/:team/members/:member` | A team exists once it has a member |
| Maintainer | `GET`, `POST /drafts` | `title` |
| | `GET`, `DELETE /drafts/:draft` | |
| | `GET`, `PUT`, `DELETE /drafts/:draft/components/:component` | `layers`, and `overrides` or `replacements` to replace those |
| | `GET /drafts/:draft/components/:component/unmatched` | The `from`, `status` and `candidates` of each layer that isn't found |
| | `PUT /drafts/:draft/base` | `release`: the newest that the draft takes account of |
| | `GET /drafts/:draft/preview` | What happens to components' overrides, and what's `blocked` or `outdated` |
| | `GET /drafts/:draft/preview/screens` | What happens to each override of every screen |
| | `GET /drafts/:draft/preview/screens/:team/:screen` | That screen's layers, as they would be |
| | `POST /drafts/:draft/publish` | `revision`: the one that was previewed |
| Maintainer, or in any team | `GET /releases`, `/releases/:release`, `/releases/:release/components/:component` | |
| Maintainer, or in the team | `GET /teams/:team/screens`, `…/:screen`, `…/:screen/rendered` | |
| | `GET /teams/:team/preview/:release/screens`, `…/:screen` | The same previews, of a release |
| In the team | `POST /teams/:team/screens` | `name`, `layers`, `overrides`, and `release` if not the latest |
| | `PUT`, `DELETE /teams/:team/screens/:screen` | `revision`, `name`, `layers` |
| | `POST …/:screen/accept` | `revision`: the one whose suggestions you read |
| | `POST /teams/:team/adopt` | `release`, and `revisions` or `screens` (their ids) if not all |
| | `POST …/:screen/overrides` | `target`, `set` |
| | `PUT …/:screen/overrides/:id` | `set` |
| | `POST …/:screen/overrides/:id/settle` | `target`: any layer that has the property, and optionally `revision` |
| | `DELETE …/:screen/overrides/:id` | Discards it, so the library's value shows |

### Adopting
Each screen in a list of previews gives its `revision`. To adopt only what you previewed, send those
as `revisions`, an object from screen ids to revisions. The adoption is then for just those screens,
so `{}` adopts nothing. If one is at another revision, even one that's no longer behind, the reply
is 409 `stale_revision` with its id as `at`, and no screen changes. An unknown screen is 422
`unknown_screen`, which comes first. Sending both `revisions` and `screens` is 400. Without
`revisions`, the screens adopt as they are by then, whatever a teammate has done to them.

To retry safely, make up a new key for each adoption, such as a UUID, and send it in a header with
every try: `curl -H "Idempotency-Key: $key" …`. Sending the same key and body again within a day
gets the first reply and changes nothing, whatever has happened to the screens. A different request
with that key is 409 `key_reused`. A refused adoption doesn't use up its key. See also Limits.

### Settling by hand
Send the `revision` at which you read the screen, since a teammate's adoption can give your `target`
to another layer. If the screen is at another revision, the reply is 409 `stale_revision`, and
nothing changes. That comes after checking access and finding the screen, and before looking at the
override or its target. A `revision` that isn't a whole number, even `null`, is 400. Without one,
the override is settled on the screen as it is by then.

### Accepting suggestions
Accepting settles each `uncertain` override on its suggested layer, and each `conflict` where it is,
so the designer's value stays. The reply is the screen, with what's left to settle by hand:
- those that are `ambiguous` or `lost`
- an `uncertain` one that a later release or edit has left with no candidate, or with several
- an `uncertain` one whose layer has another override of that property showing, or suggested for it

The screen stays on its release, and its revision goes up by one unless nothing was settled. If it
isn't at `revision`, the reply is 409 `stale_revision`, and nothing changes.

## Limits
- A retry may get 409 in place of its first reply if its sender's role has changed, or they've left
  another team. Nothing is done twice.
- A release saves at most 64 MiB, counting the components whose overrides it moves. Its preview
  doesn't check that, and publishing more is 413 `too_large`.
- `kept` doesn't mean that a layer can be seen, or that a hidden frame still holds the same layers.
- Sending back a released component with its `replacements` states them again.
- Moving a draft's base over a release that swapped a card's ids can swap the card's labels, and
  `outdated` is the only warning. The draft still has the old ids, while the card's overrides are at
  the new ones.
- Skipping a release can show an override on a reused id. If one release changes `label` to `main`
  without stating a replacement, and the next gives `label` to a legal notice, a screen that skips
  the first shows its override on the notice.
- Retyping an accent in the library's text is a conflict, as when "ã" becomes "a" and a combining
  tilde, though matching counts the two texts as the same.

NOTES.md has the limits on sizes and counts.

## What's proved, and what's tested
Something is *proved* if `stet prove` shows that it holds for every input. It's *checked* if the
server tests it as it runs, and saves nothing when it fails. Whatever this section doesn't call
proved or checked is only tested.

The proofs trust the store to save what it's given. They cover each new change, but not rows that an
earlier version saved, and they don't rule out a request failing with 500.

### No override disappears
It's proved of every route that adopting and rearranging keep each override and its value, and
settle none, and that renaming a screen doesn't touch them. Any other edit adds, discards, rewrites
or settles just one override, or else settles some where they were suggested. A waiting override
doesn't show again until it's settled.

Each screen is checked before it's saved, and it's proved that no route skips this. The check is
that each showing override has a layer and a property to itself, and that each waiting one's
candidates exist. It's proved that drawing such a screen gives each showing override's layer its
value, and that a screen's reply lists every override.

It's only tested that an edit is the one that was asked for, that a screen is only deleted on
request, and that adopting and rearranging always pass the check. So is turning replies into JSON.

### An override goes to the right layer, or waits
These proofs are about a screen's override, in one matching of a component's old layers to its new
ones. A screen that skips releases may take several matchings.

Where no replacements are stated, it's proved that a showing override stays with a layer that keeps
its path and kind, and goes with one that follows its instance. Otherwise it only moves to a clear
winner. That's a layer with at least two clues and more than any other, which fits no other old
layer as well, and which no other layer has reached by following its instance. In a tie the override
stops showing, and is `ambiguous` with up to ten of the tied layers. It may be `lost` instead only if
they all fit other old layers better.

It's also proved that an override stays with its button. If its layer's own instance is gone, it
only moves into the instance that replaced that one, or out into something that was already around
it. Unless it follows its instance, it never goes from a removed button into another button that
didn't replace it, and likewise for any component. A clear winner is only held back for these
reasons, or because another layer could follow its instance there.

Where replacements are stated, it's proved that a listed layer's showing override goes where one of
them says or is unresolved. At most one layer is found at that place, and only one that's listed for
it. The proofs above still cover each layer that isn't listed or inside a listed instance, but they
allow it to be `uncertain` instead of found. It's only tested that a layer gives way just when
another takes its place, that the outer component wins, and what becomes of the layers inside a
listed instance.

Conflicts, the way that candidates follow later releases, and that it doesn't matter how a name or a
text was typed are only tested. So is giving each matching the right layers and replacements.

### Adopting does what the preview said
It's proved that a preview lists each override with the value, place and doubt that it has in the
screen that the preview worked out, and that every change to a screen raises its revision. It's only
tested that adopting then saves that same screen, that stale `revisions` change nothing, and that
screens get together what each would get by itself.

For a screen that skips releases, it's proved that each release whose replacements were found to
concern an instance is matched by itself, and that with none the instance goes straight across. That
an override's matchings lead from the screen's release to the adopted one is checked on every call.
Finding those releases, and sending each override through its instance's matchings, are only tested.

### Accepting and settling only touch the screen that you read
It's proved that accepting works out a screen in which each conflict is settled where it is, and
each `uncertain` override on its only candidate, unless another of that property shows there or is
suggested for it. Nothing else changes but the revision, which goes up by one if something was
settled, and no override is hidden by another or left without a layer. The route saves only that
screen, and only over the revision that was sent.

It's proved that settling by hand saves only the screen that it names, and only over the `revision`
that was sent, if one was. That either route does save, what it replies, and that accepting gives
the same as settling by hand are only tested.

### A component's own overrides go where their layers go
It's proved that a drafted component that's marked as never sent with overrides gets those of the
release that it's laid over, and that any other keeps its list. Given its old and new layers, each
of its released overrides keeps its value, and its new place is where the matching finds its layer.
It has no place if that layer isn't found inside an instance.

The rest of this is only tested. That includes the marking, using the latest release, carrying the
overrides of components that aren't in the draft, what's `blocked`, `removed` or `outdated`, and
that what's read and previewed is what's published.

### No component contains itself
Each new release is checked before it's saved, to see that it's a library in which every override
has a target. It's proved that a release that passes has no cycle, however indirect, and nor has any
library that a screen is drawn from. Each edit of a draft is checked too, and isn't saved if it
leaves the edited component in a cycle. Finding that cycle, and reporting it, are only tested.

### A screen stays as it is until its team changes it
It's proved of every route that only a member of a screen's team changes it, that a release and its
replacements are never changed or removed, and that a change to the library or a team changes no
screen. A change edits one screen, or else takes screens to a later release and keeps their names
and layers. Rearranging is proved to work out a screen in which no override has another path. That a
screen looks the same after a release is only tested.

The compiler lets a screen be saved only from the routes for screens, overrides and adoptions.
Every change is checked to see that only maintainers change the library, and that only admins change
who is in a team. Who may read what is only tested.

### How it's tested
`stet test` runs the server on a simulated network and disk, with generated libraries and histories,
and with requests that race, are retried or meet a crash. It also tests that valid requests are
accepted, that the limits hold, and that no reply to another team depends on what's in a screen.

`stet test --scripts` also runs the built server at its limits. The scripts in test/ replace 100,000
layers under 500 screens of 200 overrides each, state 20,000 replacements, move 9,900 of the
components' own overrides, and use the libraries that take the most memory.
