# Notes

## Open questions
None.

## What must always hold
1. A proposed issue never breaks a firm rule, even if an earlier release proposed it, and it names
   each preference that it doesn't meet.
2. A pinned piece is in the issue, on the page that it was pinned to.
3. Pieces and blank pages add up exactly to the page count.
4. A two-page poem that's marked as facing starts on a left page.
5. No piece belongs to two issues, or appears twice in one.
6. Only a magazine's staff see its work, and its readers change nothing but a piece's field values.
7. A published issue never changes, and its pieces never return to the drawer. That includes its
   page numbers and unmet preferences, whatever a later release does to pagination or to names.
8. A piece's values suit their fields, and a recipe names only fields and choices that exist.
9. A magazine always has an editor.
10. A running order that keeps its recipe is never refused.
11. Publishing with a version publishes exactly what was shown with that version, or nothing.
12. A refused edit of a piece changes nothing, and names exactly the firm rules that it would break in
    a proposal.
13. A set is never split. Its pieces all belong to one issue or to none, and in any contents they're in
    the set's order with no other piece between.
14. No piece is in two sets, and a set names only pieces that its magazine has.
15. A published set never changes.
16. A move never changes which pieces an issue has, or its recipe.
17. A refused move changes nothing.
18. Publishing never ignores a version in the body or the address.
19. If every pin has a page, and the pinned work and fillers alone can keep the recipe, the search never
    gives `no_fit`. A filler is a waiting one-page piece, in no set, that no firm quota counts and no
    firm rule keeps apart from another piece.

## Other rules
- Anyone who can reach the server may sign up, and an account has no quota in bytes.
- An editor adds anyone who has signed up, by name, without asking them, and a reader can't leave.
  Accounts and magazines are never deleted.
- A piece belongs to an issue once it or its set is pinned or proposed. A proposal that's been forgotten
  keeps its pieces out of the drawer until it's withdrawn.
- Preferences come first, then waiting, then a full issue. The oldest piece goes in even if a newer
  one would have left fewer pages blank.
- An empty field has none of its values. So "at most two dark pieces" doesn't count one whose mood is
  still empty.
- The search stops after a fixed amount of work, and doesn't say if that cut it short. None runs in
  the background.
- Published work counts toward the limits, for good, and the fields and choices that it uses can never
  be removed.
- A field's values come from its list of choices, spelled exactly. A field can't be deleted, or lose
  a choice, while a piece or a recipe uses it.
- `?unfilled=` with no name filters nothing.
- A piece that's in an issue can't be deleted, and gets `piece_held` even if it's in a set. One that a
  rule only names can, and the rule's filter then matches nothing.
- Pinning a piece that's in another issue gets 409 `piece_held` before any 400 about which pieces are
  pinned or their room, even if it's later in a set.
- A filter that names a piece of a set matches that piece alone.
- On a set's routes, a 404 and a reader's 403 come before a bad body's 400.
- Renaming a set that a running search has chosen is a change to it, so that search gets `changed`.
- Pieces that were accepted on the same day rank in the order that they were entered. A date may be
  in the future.
- An allowed edit to a proposed piece shows in the contents at once, and may move the pages of
  pieces that aren't pinned. The running order stays.
- Sending a published piece the details or values that it already has gets 200. But clearing a field
  gets 409 `published` if no field of that piece was ever set or cleared.
- An empty drawer gives an issue of blank pages, unless a firm rule forbids that.
- Any change to a recipe withdraws its proposal, even renaming a rule or listing the pins in another
  order, and even if its running order was arranged by hand.
- Each move has to keep the recipe by itself, and there's no swap. So two sets can't trade places, and a
  full issue may allow no move at all.
- A publish whose address ends in a bare `?` has no parameter. One that has a parameter gets 400 even if
  there's no such issue.
- A search that finds nothing leaves the earlier proposal in place.
- A search that succeeds replaces a move that was made while it ran, and doesn't get `changed` for it.
- At startup, a published issue that has no saved contents gets them. Once any are saved, going back
  to the first release takes a backup. Once a set is saved, so does going back to a release without sets.
- At startup, a saved proposal that breaks a firm rule, as names are compared now, is withdrawn. Only the
  log says so. Every other proposal keeps its running order, and its `unmet` follows that comparison.
