# Notes

## Open questions
The spec is a short brief. These are the choices that its owner is most likely to want otherwise.

- **When does a piece belong to an issue?** From the moment that it's pinned or proposed, so two
  proposals never show the same piece. A proposal that's been forgotten keeps its pieces out of
  the drawer until it's withdrawn.
- **Which comes first: preferences, waiting, or a full issue?** In that order. The oldest piece goes
  in even if a newer one would have left fewer pages blank. A recipe can limit its blank pages.
- **What does a rule make of a field that nobody has filled in?** The piece has none of its values.
  So "at most two dark pieces" doesn't count one whose mood is still empty.
- **What if a piece is edited after it's proposed?** The edit is refused if the issue would then
  break a firm rule or no longer fit, so that a reader can't undo an editor's proposal. So an unread
  piece can be proposed under "nothing dark", and a reader who then finds it dark can't record that,
  and no editor is told. The alternative is to accept the edit, and withdraw the proposal.
- **How hard should the search try?** It stops after a fixed amount of work, and doesn't say if that
  cut it short. It gives `no_fit` for 200 pages in a strict rotation of three forms. At 1,000 pages
  with 50 `apart` rules, it can pass over most of the oldest work, or leave most pages blank. A longer
  search would have to run in the background.
- **When are two authors the same?** When their names differ only in case, in spaces at the ends or in
  how an accent was typed. A doubled space, a curly apostrophe or "IŞIK" for "Işık" makes another
  author, whom a firm rule won't keep apart. The alternative is a list of authors to choose from.
- **Which proposal is published?** The one that's saved at that moment, even if another editor has
  just replaced it, and that can't be undone. The request could name the one that its sender saw.
- **Who may sign up?** Anyone who can reach the server. One account's recipes can take over 10 GB,
  and once memory is full, nobody can add anything. It can also add a stranger as a reader, who can't
  leave. A public server would need invitations, or a quota in bytes.
- **Does published work count toward the limits?** Yes, for good. It takes up some of a magazine's
  10,000 pieces, and the fields and choices that it uses can never be removed.

## What must always hold
1. A proposed issue never breaks a firm rule, and it names each preference that it doesn't meet.
2. A pinned piece is in the issue, on the page that it was pinned to.
3. Pieces and blank pages add up exactly to the page count.
4. A two-page poem that's marked as facing starts on a left page.
5. No piece belongs to two issues, or appears twice in one.
6. Only a magazine's staff see its work, and its readers change nothing but a piece's field values.
7. A published issue never changes, and its pieces never return to the drawer. That includes its
   page numbers and unmet preferences, whatever a later release does to pagination.
8. A piece's values suit their fields, and a recipe names only fields and choices that exist.
9. A magazine always has an editor.
10. A running order that keeps its recipe is never refused.

## Other rules
- An editor adds anyone who has signed up, by name, without asking them. Accounts and magazines are
  never deleted.
- A field's values come from its list of choices, spelled exactly. A field can't be deleted, or lose
  a choice, while a piece or a recipe uses it.
- A piece that's in an issue can't be deleted. One that a rule only names can, and the rule's filter
  then matches nothing.
- Pieces that were accepted on the same day rank in the order that they were entered. A date may be
  in the future.
- An allowed edit to a proposed piece shows in the contents at once, and may move the pages of
  pieces that aren't pinned. The running order stays.
- An empty drawer gives an issue of blank pages, unless a firm rule forbids that.
- A search that finds nothing leaves the earlier proposal in place.
- At startup, a published issue that has no saved contents gets them. Once any are saved, going back
  to the first release takes a backup.
