# Notes

## Open questions about the spec
- **What makes two destinations "equally good"?** The spec doesn't say how layers are matched. We
  count clues (see README.md), and take equal counts as a tie. An override moves by itself only on
  two clues or more, since a wrong label on a payment screen is worse than a question.
- **What does a screen show between adopting and settling?** Adoption isn't held up by doubtful
  cases. An override in conflict goes on showing, and any other unresolved one shows nowhere, so
  its layer has the library's value until a designer settles it.
- **Do screens have drafts of their own?** We take every saved screen to be released. Its team's
  edits show at once, and a library release changes nothing in it until the team adopts.
- **Who lets people in?** The spec names no accounts. Anyone may sign up, and sees nothing until an
  admin puts them in a team or makes them a maintainer.

## Rules that must always hold
1. None of my overrides silently disappears. Each is carried over or listed as unresolved.
2. An override with two equally good destinations waits for a designer.
3. A component never contains itself, directly or through others.
4. My screen stays as it is until my team edits it or adopts an update.
5. Adopting a release does to my screen what the preview said.
6. Only my team changes our screens, and only maintainers change the library.
