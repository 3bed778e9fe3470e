# Notes

## Open questions about the spec
None.

## Rules that must always hold
1. My packs fit: they never exceed a shelf's width, height or depth, in whole millimeters.
2. My staples get their minimum before any paid display. If they can't, I'm told, and get no plan.
3. A deal's payment is counted only when the plan meets every one of its conditions.
4. I'm never told to take a deal that costs more than it pays, or to decline one that pays more than
   it costs. A deal that I've signed is honored even at a loss, and I'm told its cost.
5. The plan never counts on selling a pack that isn't on the shelf, or that nobody wants.
6. Every deal gets an answer with a reason, and the same shop always gets the same plan.
7. Each product's earnings are what I get by exact arithmetic from the printed packs, rounded once,
   toward zero.
8. I'm never told that no way was found to meet a deal if one was.
9. Sharing spare width never lowers a product's earnings, or spoils a deal that was met.
10. What's printed is the plan, and the lines under a deal add up to its cost.
11. Unless I gave my own minimum, no staple runs out before it's restocked, whatever deals are
    accepted.
12. I'm never told to decline a deal for ruling out accepted ones unless a search for them all
    together found nothing better.
13. No plan, and no layout that a cost rests on, breaks one of my placing rules, whatever a deal pays
    or a staple needs.
14. My placing rules are blamed for a deal only if a way was found to meet it without them.
15. A signed deal is never dropped because another layout or another offer would earn more.
16. The cost of a new offer never counts on space that I've promised in a signed deal.
17. A placing rule that could never keep a product off a shelf doesn't change the report. That includes
    one that forbids only what the packs' sizes already rule out.
18. An invisible character never hides a rival from a share.
19. A staple that I sell at a loss has my own minimum, and no more packs than its runs need to reach it.

## Other rules
- The best plan that the search finds will do, so long as README.md says how far a cost can be out.
  The cost in rule 4 is the one that the search finds. On the shops of slow/cost_spread.py, a cost
  should move by at most 25% of the total, and README.md says how many go past that, and how far.
- Staples that only just fit may be refused, so long as I'm told that no room was found. Those with
  room to spare get a plan, in any order of the products, even if each category has to be on one shelf
  or apart from the others. README.md says where refusals begin.
- A facing that earns under a hundredth a month may be left out.
- A staple's minimum is all that customers want between restockings, given where its packs stand,
  rounded up, and at least one. Lasting exactly until the restocking is enough. My own
  `minimum_packs` is a plain count, wherever the packs stand.
- The note "staple, at least N" gives the minimum for the packs that the plan puts at eye level.
- A search for deals that's still more than one facing from fitting after a fifth of its steps gives
  up, whether it's for one offer or for several together. With placing rules, it gives up then however
  near it is.
- An offer that only breaks even is declined, unless the best layout meets it anyway.
- A signed deal may push out any goods but a staple's minimum, and never breaks a placing rule.
- A signed deal's cost is worked out as if it alone weren't signed, so it can include offers that it
  rules out, but never another signed deal.
- An offer is declined for my signed deals only if a plan was found that meets it by dropping one.
- When my signed deals can't all be honored, I get no plan. I'm told of the first that no plan meets
  together with those before it, and why. Ones that only just fit the shelves may be refused, so long
  as I'm told that no way was found.
- Shares of a category that come to 100% or less are met together where the shelves have room, signed
  or not, in any order of the products. Ones that only just fit the shelves may be missed.
- A layout of my own needn't honor my signed deals. It's paid for those that it meets.
- The same packs count toward every deal that they meet, and toward a staple's minimum too.
- A share of a category that isn't on display is never met.
- My placing rules are `storage`, `max_shelves` and the list `placing`. They all apply at once, come
  before staples, deals and spare width, and never make a product be stocked.
- A product may go on any shelf where it fits and my placing rules allow it, and may be split over as
  many as they allow. One that isn't a staple may be left out.
- When no plan meets a deal, even by dropping signed ones, the staples are blamed only if a layout was
  found that meets it and keeps my placing rules. Otherwise those rules are blamed if one was found
  without them or the staples.
- "No shelf allowed" is for a product that fits a shelf, but none that its `storage` and the `only_on`
  rules allow. One that the other rules keep off is "left out".
- A placing rule has to spell a shelf or goods exactly as the shop does, and each of the goods in a
  `from` has to match a product. A rule, or an entry in its list, may be repeated.
- A layout of my own is checked for its fit, then for my placing rules, and then for the staples. I'm
  told the first breach.
- A shop with placing rules may take twice as long as it does without them, or longer if its staples
  are hard to find room for, since they then get a second search.
- Packs stand upright and face front. A row is ordered by brand and then by category, with unbranded
  goods first.
- A margin may be negative. Like any product that earns nothing, such a one gets no spare width.
- A staple with a negative margin and my own `minimum_packs` gets only the facings that its minimum or
  a deal needs, even if another would let it come closer to its minimum. Every other product keeps full
  facings, even one that's sold at a loss and only there for a deal, since a distributor pays for a full
  display. A layout of my own may have runs of any height and depth.
- If such a staple's runs on several shelves can hold equally few packs in several ways, the one on the
  first shelf is made as low as it can be, then the next, and so on, and then likewise as shallow.
- A spare facing goes to the product that's owed most. It widens one of that product's runs if there's
  room, and otherwise starts one on the emptiest shelf.
- A deal's reason lists its five largest losses, and adds up the rest.
- A shop is refused if it has an unknown field, a name that's used twice (ignoring case and outer
  spaces), a brand or category that's spelled in two ways, or a condition that matches no product.
- Words that are run together make another brand or category, even with a zero-width space between them.
- If a deal or a rule matches no product because of an invisible character or an unusual space in a
  brand or category, I'm shown the two spellings.
- So that nothing overflows, sizes, facings and stacks go up to 10,000, sales to 10,000 a day (three
  decimals), margins to 1,000,000 either way (four decimals), payments to 1,000,000,000 (two
  decimals), a minimum to 100,000,000 packs, intervals to 3,660 days, the eye-level lift to 100%, and
  each list to 100,000 entries.
