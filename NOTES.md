# Notes

## Rules that must always hold
1. My packs fit: they never exceed a shelf's width, height or depth, in whole millimeters.
2. My staples get their minimum before any paid display. Unless I gave my own minimum, that means that
   none runs out before it's restocked, whatever deals are accepted. If they can't have it, I'm told,
   and get no plan.
3. A staple that I sell at a loss, with my own minimum, has no more packs than its runs need to reach it.
4. No plan, and no layout that a cost rests on, breaks one of my placing rules, whatever a deal pays or a
   staple needs. A rule that could never keep a product off a shelf doesn't change the report, even if
   that's only because of the packs' sizes.
5. A deal's payment is counted only when the plan meets every one of its conditions. An invisible
   character never hides a rival from a share.
6. I'm never told to take an offer that costs more than it pays, or to decline one that pays more than
   it costs. That cost is the one that the search finds, and README.md says how far it can be out.
7. A deal that I've signed is honored, even at a loss or when something else would earn more, and I'm
   told its cost. The cost of a new offer never counts on space that I've promised in it.
8. Every deal gets an answer with a reason that the search bears out. I'm never told that no way was
   found to meet it if one was. My placing rules are blamed only if a way was found without them, and
   accepted deals only if a search for them all together with it found nothing better.
9. Each product's earnings are what I get by exact arithmetic from the printed packs, rounded once,
   toward zero. They never count on selling a pack that isn't on the shelf, or that nobody wants.
10. Sharing spare width never lowers a product's earnings, or spoils a deal that was met.
11. What's printed is the plan, and the lines under a deal add up to its cost.
12. The same shop always gets the same plan.

## Other rules
- Staples with room to spare get a plan, in any order of the products, even if each category has to be
  on one shelf or apart from the others. Shares that fit together are likewise met in any order, whether
  they're signed or not.
- A search for deals that's still more than one facing from fitting after a fifth of its steps gives
  up, whether it's for one offer or for several together. With placing rules, it gives up then however
  near it is.
- An offer that only breaks even is declined, unless the best layout meets it anyway.
- The same packs count toward every deal that they meet, and toward a staple's minimum too.
- A share of a category that isn't on display is never met.
- A product may go on any shelf where it fits and my placing rules allow it, and may be split over as
  many as they allow. One that isn't a staple may be left out, and so may a facing that earns under a
  hundredth a month.
- Packs stand upright and face front. A row is ordered by brand and then by category, with unbranded
  goods first.
- A spare facing goes to the product that's owed most. It widens one of that product's runs if there's
  room, and otherwise starts one on the emptiest shelf.
- A staple that's trimmed to my own minimum gets no extra facing, even if that would let it come closer
  to the minimum. If its runs on several shelves can hold equally few packs in several ways, the one on
  the first shelf is made as low as it can be, then the next, and so on, and then likewise as shallow.
- The note "staple, at least N" gives the minimum for the packs that the plan puts at eye level.
- The note "no shelf allowed" is for a product that fits a shelf, but none that its `storage` and the
  `only_on` rules allow. One that the other rules keep off is "left out".
- A deal's reason lists its five largest losses, and adds up the rest.
- A layout of my own may have runs of any height and depth, and is valued as it stands. It's checked for
  its fit, then for my placing rules, and then for the staples. I'm told the first breach.
- A shop is refused if it has an unknown field, a name that's used twice (ignoring case and outer
  spaces), or a condition that matches no product.
- A placing rule has to spell a shelf or goods exactly as the shop does, and each of the goods in a
  `from` has to match a product. A rule, or an entry in its list, may be repeated.
- Words that are run together make another brand or category, even with a zero-width space between them.
- If a deal or a rule matches no product because of an invisible character or an unusual space in a
  brand or category, I'm shown the two spellings.
- A rate of sales may have three decimals, a margin four and a payment two. A figure with more is
  refused, and never rounded.
- Sizes, facings and stacks go up to 10,000, sales to 10,000 a day, margins to 1,000,000 either way,
  payments to 1,000,000,000, a minimum to 100,000,000 packs, intervals to 3,660 days, and the eye-level
  lift to 100%. Each list may have 100,000 entries, apart from a deal's conditions, which have no limit.
  These limits only prevent overflow, and a shop near them can run out of time or memory.
