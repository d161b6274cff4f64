# Reviews

The bugs below have since been fixed, and a version in a publish's address now gets 400. The owner settled
the other questions as the program answers them.

## 2027-01-08, at 33ed3ac

A second look at the same code, where the review below didn't go. It found two more bugs.

### Bugs

**1. "No blank pages" with "at most one story" gives `no_fit`, though there are plenty of poems.**
- Input: a field `form`, four 6-page pieces marked `story`, and then 24 one-page poems, accepted on successive
  days, all by different authors. Nothing is pinned.

      {"pages": 24, "rules": [
        {"name": "Full", "firm": true, "type": "blank_pages", "at_most": 0},
        {"name": "One story", "firm": true, "type": "quota", "of": {"fields": {"form": "story"}}, "at_most": 1}]}

- Right answer: 200, with the oldest story and the 18 oldest poems. The program finds that full issue if "Full"
  is a preference, or is left out. The 24 poems alone would fit too.
- It gave: 422 `no_fit` in 0.1 s, naming "One story" as broken, with 3 found. Asking again gives the same. So does
  allowing two blank pages or no stories, or having "one piece per author" instead, with the stories by one author.
- If "One story" is a preference, even of weight 10, the reply is 200 with three stories and 2 misses.
- It's the usual result. Take a 32, 48 or 64-page issue with "Full" and at most 1 to 3 stories, and a shuffled drawer
  of 5 to 15 stories of 5 to 15 pages and 80 poems of 1 or 2 pages. The poems alone could fill each of 200 that were
  drawn at random, but **116 got `no_fit`**, and 9 more passed over older work that fitted. With the quota as a
  preference, 58 missed it, and 28 more passed over older work.
- It may be related to bug 1 of the review below, but it needs no pin, so check a fix against both. README.md's
  warning is about long, tight recipes and drawers of only long pieces, and this is neither.

**2. Someone who signs up with an email address as their name can never be added to a staff.**
- Input: `POST /join` with the name `bo@example.com`, which gets 200 and a token. Then an editor sends
  `POST /magazines/ID/staff` with `{"name": "bo@example.com", "role": "reader"}`.
- Right answer: 200, since NOTES.md says that "an editor adds anyone who has signed up, by name". Or else signing up
  should have refused that name.
- It gave: 400, "name: nobody has that name", also after Bo logs in and after a restart. `bo@home` fails too, and
  `@bo` works. No route changes a name, so Bo needs another account, and nothing says why.
- Bo can still found a magazine. Another of its editors then sees `bo@example.com` in `GET /staff`, but gets the same
  400 on trying to change Bo's role.

### For the owner to decide

- **Correcting a rule's name throws away a running order that was arranged by hand.** Renaming "Full" to "Full issue"
  gets 200, makes the issue a draft, and returns its pieces to the drawer. Listing the same pins in another order
  makes it a draft too. Should the proposal stay if it still keeps the new recipe?
- **An upgrade can withdraw a proposal without telling its editor.** One from an early release came back as a draft,
  with its pieces in the drawer, since two spellings now count as one author. Should the issue say why?

### What was tried, and held

All of it was through the built server.
- Upgrades from builds of fad9cc5, 915fd79, 10ce994 and 63a1ce7, and through all four in turn, with 675 random issues.
  Published ones read the same, and only a proposal that now breaks a firm rule was withdrawn. Moving, editing and
  publishing worked afterward. Going back to an older build either lost nothing, or was refused at startup.
- Sending a recipe back as `GET` shows it, or with its members in another order, which kept the proposal and version.
- Forms and wrong content types, repeated and null members, odd queries and account names, a logout followed by a
  kill, and the limits of 500 staff and 1,000 issues.
- Searches for 48 of the only 60 suitable pieces among 10,000, and drawers that are mostly facing poems, a few prolific
  authors, or two forms that have to alternate. One more got a needless `no_fit`, but it's tight: exactly 16 pieces
  in a full 128 pages, where none is longer than 8.
- 10,000 waiting pieces with the longest names and the most values, alone and in 500 sets, under 50 rules. A search
  took up to 6 s, and six editors at once took 14 s and 2.2 GB. Pinning all 500 sets, which could never fit, is refused
  with 422 `over_cpu` where README.md says 400.

## 2027-01-08, at 5301f4a

Two bugs, both in the search. README.md says that it's bounded, and falls short on long, tight recipes.
These recipes are short and easy.

### Bugs

**1. One pin and one long story give `no_fit` for an issue that's easy to fill.**
- Input: a 12-page story, and then 24 one-page poems, accepted on successive days, all by different authors.
  The recipe pins the oldest poem:

      {"pages": 24, "pins": [{"piece": POEM, "page": 12}],
       "rules": [{"name": "Full", "firm": true, "type": "blank_pages", "at_most": 0}]}

- Right answer: 200, with the 12 oldest poems on pages 1 to 12 and the story on 13 to 24. The program finds
  that full issue if the rule is a preference, or is left out. The 24 poems alone would fit too.
- It gave: 422 `no_fit` in 0.06 s, with `broken` empty and `pages_fit` false. Asking again, or having 100
  poems, gives the same.
- It isn't rare. Take a 48, 64 or 96-page issue with that rule and 1 to 3 pinned pages, and a drawer of 3 to
  12 stories and enough one-page poems to fill the issue alone. Of 200 drawn at random, 16 were refused.

**2. A heavy preference makes the search miss a light one that doesn't conflict with it.**
- Input: 240 one-page poems, accepted on successive days, three by one author, three by the next, and so on
  for 80 authors.

      {"pages": 64, "rules": [
        {"name": "Full", "firm": true, "type": "blank_pages", "at_most": 0},
        {"name": "One each", "firm": false, "type": "apart", "pairs": "same_author", "distance": "whole_issue"},
        {"name": "Any piece", "firm": false, "weight": 10, "type": "quota", "at_least": 1}]}

- Right answer: the oldest poem of each of the first 64 authors, and nothing in `unmet`. Every full issue
  meets "Any piece", so its weight can't matter. With a weight of 1, the program gives that answer in 0.06 s.
- It gave: 200, with 4 misses of "One each", while 20 authors had nothing in the issue. Swapping a repeated
  author's poem for any of theirs would remove a miss.
- It's also 4 misses with just the first two rules, and "Full" as a preference of weight 10. Keeping two forms
  apart over 96 one-page pieces goes from 0 misses to 11 when "at least one poem" goes from weight 1 to 10.

### For the owner to decide

Each of these was seen, and could hurt a user, but may be what's wanted.
- **A full issue can be impossible to rearrange.** In a 4-page issue of A, the facing poem F, and B, every
  real move gets `breaks_issue`, though B, F, A keeps the recipe. The same goes for two pieces on either side
  of a pinned page, and an issue of two sets gets `in_set`. So the editor can't "open with another story".
  Should there be a swap, or a way to move a set?
- **A stale version in the address is ignored.** After a move, `POST …/publish?version=OLD` with no body gets
  200, and publishes the new order for good. Should it get 400?
- **A move that's made during another editor's search is lost.** Both get 200, and neither is told.
- **The search sometimes misses at ordinary sizes, and doesn't say that it may have.** Of 450 recipes of up to
  128 pages, each built from a known issue, 3 got `no_fit`, and 1 missed a preference. In 12, a waiting piece or
  set could simply have replaced a newer one, or taken blank pages. Should a reply say when it isn't sure?
- **An invisible character makes another author.** "Ann Lee" pasted with a zero-width space, a soft hyphen,
  a direction mark or a byte order mark gets past a firm "one piece per author". So does "IŞIK" for "Işık".
- **An unread piece passes a firm "nothing dark".** Once it's proposed, marking it dark is refused, nothing
  records that, and the issue can be published.
- **A draft's pins can have room and still never fit,** as with a facing poem pinned to no page in a 2-page
  issue. Its `no_fit` reads just like that of bug 1.

### What was tried, and held

All of it was through the built server.
- 1,800 random small magazines with sets, pins and rules, against a separate model that tries every order.
  Every proposal was the best one. About 12,600 moves and 4,200 edits had the right replies, pages and misses,
  as did withdrawing, publishing and restarting after a kill.
- Malformed bodies, misspelled members, odd dates and names, 600 pieces accepted on one day, and paging.
- Outsiders, readers, another magazine's ids, and an editor who's dismissed during a search.
- Repeats under an idempotency key, two searches for the same pieces, and moves that race publishing.
- A kill during a search, which kept the last move, and a data file cut short, which the server refuses to open.
- 1,000 pinned pieces under 50 rules, with the longest names and the most values, and a drawer of 10,000 with
  9,000 published. No request took over 1.2 s.

Data from earlier releases wasn't tried.
