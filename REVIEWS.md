# Reviews

## 2027-01-08, at 5301f4a

Two bugs, both in the search. README.md says that it's bounded, and falls short on long, tight recipes.
These recipes are short and easy.

### Bugs

**1. One pin and one long story give `no_fit` for an issue that's easy to fill.**
- Input: a 12-page story, and then 24 one-page poems, accepted on successive days, all by different authors.
  The recipe pins the oldest poem:

      {"pages": 24, "pins": [{"piece": POEM, "page": 12}],
       "rules": [{"name": "Full", "firm": true, "type": "blank_pages", "at_most": 0}]}

- Right answer: 200, with the 12 oldest poems on pages 1 to 12 and the story on 13 to 24. The program finds
  that full issue if the rule is a preference, or is left out. The 24 poems alone would fit too.
- It gave: 422 `no_fit` in 0.06 s, with `broken` empty and `pages_fit` false. Asking again, or having 100
  poems, gives the same.
- It isn't rare. Take a 48, 64 or 96-page issue with that rule and 1 to 3 pinned pages, and a drawer of 3 to
  12 stories and enough one-page poems to fill the issue alone. Of 200 drawn at random, 16 were refused.

**2. A heavy preference makes the search miss a light one that doesn't conflict with it.**
- Input: 240 one-page poems, accepted on successive days, three by one author, three by the next, and so on
  for 80 authors.

      {"pages": 64, "rules": [
        {"name": "Full", "firm": true, "type": "blank_pages", "at_most": 0},
        {"name": "One each", "firm": false, "type": "apart", "pairs": "same_author", "distance": "whole_issue"},
        {"name": "Any piece", "firm": false, "weight": 10, "type": "quota", "at_least": 1}]}

- Right answer: the oldest poem of each of the first 64 authors, and nothing in `unmet`. Every full issue
  meets "Any piece", so its weight can't matter. With a weight of 1, the program gives that answer in 0.06 s.
- It gave: 200, with 4 misses of "One each", while 20 authors had nothing in the issue. Swapping a repeated
  author's poem for any of theirs would remove a miss.
- It's also 4 misses with just the first two rules, and "Full" as a preference of weight 10. Keeping two forms
  apart over 96 one-page pieces goes from 0 misses to 11 when "at least one poem" goes from weight 1 to 10.

### For the owner to decide

Each of these was seen, and could hurt a user, but may be what's wanted.
- **A full issue can be impossible to rearrange.** In a 4-page issue of A, the facing poem F, and B, every
  real move gets `breaks_issue`, though B, F, A keeps the recipe. The same goes for two pieces on either side
  of a pinned page, and an issue of two sets gets `in_set`. So the editor can't "open with another story".
  Should there be a swap, or a way to move a set?
- **A stale version in the address is ignored.** After a move, `POST …/publish?version=OLD` with no body gets
  200, and publishes the new order for good. Should it get 400?
- **A move that's made during another editor's search is lost.** Both get 200, and neither is told.
- **The search sometimes misses at ordinary sizes, and doesn't say that it may have.** Of 450 recipes of up to
  128 pages, each built from a known issue, 3 got `no_fit`, and 1 missed a preference. In 12, a waiting piece or
  set could simply have replaced a newer one, or taken blank pages. Should a reply say when it isn't sure?
- **An invisible character makes another author.** "Ann Lee" pasted with a zero-width space, a soft hyphen,
  a direction mark or a byte order mark gets past a firm "one piece per author". So does "IŞIK" for "Işık".
- **An unread piece passes a firm "nothing dark".** Once it's proposed, marking it dark is refused, nothing
  records that, and the issue can be published.
- **A draft's pins can have room and still never fit,** as with a facing poem pinned to no page in a 2-page
  issue. Its `no_fit` reads just like that of bug 1.

### What was tried, and held

All of it was through the built server.
- 1,800 random small magazines with sets, pins and rules, against a separate model that tries every order.
  Every proposal was the best one. About 12,600 moves and 4,200 edits had the right replies, pages and misses,
  as did withdrawing, publishing and restarting after a kill.
- Malformed bodies, misspelled members, odd dates and names, 600 pieces accepted on one day, and paging.
- Outsiders, readers, another magazine's ids, and an editor who's dismissed during a search.
- Repeats under an idempotency key, two searches for the same pieces, and moves that race publishing.
- A kill during a search, which kept the last move, and a data file cut short, which the server refuses to open.
- 1,000 pinned pieces under 50 rules, with the longest names and the most values, and a drawer of 10,000 with
  9,000 published. No request took over 1.2 s.

Data from earlier releases wasn't tried.
