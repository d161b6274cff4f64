# Notes

## What must always hold
1. A proposed issue never breaks a firm rule, even if an earlier release proposed it, and it names
   each preference that it doesn't meet.
2. A pinned piece is in the issue, on the page that it was pinned to.
3. Pieces and blank pages add up exactly to the page count, and a two-page poem that's marked as facing
   starts on a left page.
4. No piece belongs to two issues or two sets, or appears twice in one.
5. A set is never split. Its pieces all belong to one issue or to none, and in any contents they're in
   the set's order with no other piece between.
6. A running order that keeps its recipe is never refused.
7. If every pin has a page, and the pinned work and fillers alone can keep the recipe, the search never
   gives `no_fit`. README.md says what a filler is.
8. A move never changes which pieces an issue has, or its recipe.
9. A refused move or edit of a piece changes nothing. A refused edit names exactly the firm rules that
   it would break in a proposal.
10. Publishing never ignores a version, whether it's in the body or the address. It publishes exactly
    what was shown with that version, or nothing.
11. A published issue and its sets never change, and its pieces never return to the drawer. That includes
    its page numbers and unmet preferences, whatever a later release does to pagination or to names.
12. A piece's values suit their fields, a recipe names only fields and choices that exist, and a set
    names only pieces that its magazine has.
13. Only a magazine's staff see its work, and its readers change nothing but a piece's field values.
14. A magazine always has an editor.

## Other rules

### Accounts and staff
- An editor adds anyone who has signed up, by name, without asking them, and a reader can't leave.
- Accounts and magazines are never deleted.
- Logging out ends only the token that it was sent with.

### Pieces and fields
- A field's values come from its list of choices, spelled exactly. A field can't be deleted, or lose
  a choice, while a piece or a recipe uses it. That gets 409 `in_use`.
- Published work counts toward the limits for good, and the fields and choices that it uses can never
  be removed.
- `?unfilled=` with no name filters nothing.
- A piece that's in an issue can't be deleted, and gets `piece_held` even if it's in a set. One that a
  rule only names can, and the rule's filter then matches nothing.
- An allowed edit to a proposed piece shows in the contents at once, and may move the pages of
  pieces that aren't pinned. The running order stays.
- Sending a published piece the details or values that it already has gets 200. But clearing a field
  gets 409 `published` if no field of that piece was ever set or cleared.
- On a set's routes, a 404 and a reader's 403 come before a bad body's 400.

### Recipes
- An empty field has none of its values. So "at most two dark pieces" doesn't count one whose mood is
  still empty.
- A filter that names a piece of a set matches that piece alone.
- Pinning a piece that's in another issue gets 409 `piece_held` before any 400 about which pieces are
  pinned or their room, even if it's later in a set.
- Renaming a rule, or listing the pins in another order, is a change to the recipe. So it withdraws the
  proposal, even one that was arranged by hand.

### Searches
- Pieces that were accepted on the same day rank in the order that they were entered. A date may be
  in the future.
- The oldest piece goes in even if a newer one would have left fewer pages blank. An empty drawer gives
  an issue of blank pages, unless a firm rule forbids that.
- A search doesn't say if its bound cut it short, and none runs in the background.
- A search that finds nothing leaves the earlier proposal in place.
- Renaming a set that a running search has chosen makes that search get `changed`. A move that's made
  while it runs doesn't, and is replaced if the search succeeds.

### Moving and publishing
- Each move has to keep the recipe by itself, and there's no swap. So two sets can't trade places, and a
  full issue may allow no move at all.
- A publish whose address ends in a bare `?` has no parameter. One that has a parameter gets 400 even if
  there's no such issue.

### Upgrades
- At startup, a published issue that has no saved contents gets them. Once any are saved, going back
  to the first release takes a backup. Once a set is saved, so does going back to a release without sets.
- Only the log says that a proposal was withdrawn at startup. Every other proposal keeps its running
  order, and its `unmet` compares names as this release does.
