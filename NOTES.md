# Notes

## Open questions about the spec
- **Is the search still good enough?** The owner accepted it on seeing a deal's cost move by 1.2% of
  the total. On generated shops it moves by up to 19%, and by up to 60% where large deals want the
  same shelves. A deal that pays 45.00 and really costs 44.96 is said to cost 80.31 (shop 8 in
  test/solved_shops.py), and a plan can earn 14% less than one for the same shop in another order. A
  shop whose staples fit with only a few centimeters to spare on each shelf may be refused. Ten times
  the steps (`Effort` in src/search.stet) mended shop 8 and seven of eight other bad costs, but takes
  ten times as long.
- **Should a staple at eye level get a larger minimum?** Its minimum lasts at its usual rate, but it
  sells faster there. With a lift of 50%, six packs that should last ten days run out on the seventh,
  and a deal can be what puts them there. The alternative is to count the faster rate, which takes
  more width. For now the owner can give a `minimum_packs`.

## Rules that must always hold
1. My packs fit: they never exceed a shelf's width, height or depth, in whole millimeters.
2. My staples get their minimum before any paid display. If they can't, I'm told, and get no plan.
3. A deal's payment is counted only when the plan meets every one of its conditions.
4. I'm never told to take a deal that costs more than it pays, or to decline one that pays more than
   it costs.
5. The plan never counts on selling a pack that isn't on the shelf, or that nobody wants.
6. Every deal gets an answer with a reason, and the same shop always gets the same plan.
7. Each product's earnings are what I get by exact arithmetic from the printed packs, rounded once,
   toward zero.
8. I'm never told that no way was found to meet a deal if one was.
9. Sharing spare width never lowers a product's earnings, or spoils a deal that was met.
10. What's printed is the plan, and the lines under a deal add up to its cost.

## Other rules
- The best plan that the search finds will do, so long as README.md says how far a cost can be out.
  The cost in rule 4 is the one that the search finds.
- A deal that only breaks even is declined, unless the best layout meets it anyway.
- The same packs count toward every deal that they meet, and toward a staple's minimum too.
- A share of a category that isn't on display is never met.
- Any product may go on any shelf where it fits, so a fridge has to be planned as its own shop.
- A product that isn't a staple may be left out, and any product may be split over several shelves.
- Packs stand upright and face front. A row is ordered by brand and then by category, with unbranded
  goods first.
- A margin may be negative. Such a product gets only what its minimum or a deal needs, and like any
  product that earns nothing, no spare width.
- A spare facing goes to the product that's owed most. It widens one of that product's runs if there's
  room, and otherwise starts one on the emptiest shelf.
- A deal's reason lists its five largest losses, and adds up the rest.
- A shop is refused if it has an unknown field, a name that's used twice, a brand or category that's
  spelled in two ways (ignoring case and outer spaces), or a condition that matches no product.
- So that nothing overflows, sizes, facings and stacks go up to 10,000, sales to 10,000 a day (three
  decimals), margins to 1,000,000 either way (four decimals), payments to 1,000,000,000 (two
  decimals), a minimum to 100,000,000 packs, intervals to 3,660 days, the eye-level lift to 100%, and
  each list to 100,000 entries.
