# Reviews

## 2027-01-09, after signed deals

### Bug: two shares that add up to 100% are taken to clash, and a cost is out by 75% of the total

    {"shelves": [
       {"name": "S1", "width_mm": 1000, "height_mm": 300, "depth_mm": 400},
       {"name": "S2", "width_mm": 1000, "height_mm": 300, "depth_mm": 400},
       {"name": "S3", "width_mm": 1000, "height_mm": 300, "depth_mm": 400},
       {"name": "S4", "width_mm": 1000, "height_mm": 300, "depth_mm": 400}],
     "products": [
       {"name": "Cola", "category": "drinks", "width_mm": 65, "height_mm": 200, "depth_mm": 100,
        "margin": 0.3, "sold_per_day": 2, "restock_days": 7},
       {"name": "Pop", "category": "drinks", "width_mm": 70, "height_mm": 200, "depth_mm": 100,
        "margin": 0.3, "sold_per_day": 2, "restock_days": 7},
       {"name": "Tea", "category": "grocery", "width_mm": 100, "height_mm": 200, "depth_mm": 100,
        "margin": 0.5, "sold_per_day": 2, "restock_days": 7}],
     "deals": [
       {"name": "Cola deal", "distributor": "A", "payment": 200, "signed": true, "conditions": [
         {"type": "share", "goods": {"product": "Cola"}, "category": "drinks", "percent": 50}]},
       {"name": "Pop deal", "distributor": "A", "payment": 200, "conditions": [
         {"type": "share", "goods": {"product": "Pop"}, "category": "drinks", "percent": 50}]}]}

**The right answer.** The plan earns 466.00, Pop deal is accepted, and both deals cost 0.00. Put 14
Cola on S1 and 13 Pop on S2, which is 910 mm each, and 4 Tea on S3. Every pack that's wanted then sells,
and 1,780 of the 4,000 mm are still free. `Plan.of` values that layout at 466.00, and the command itself
prints 466.00 if both deals are signed.

**What it did.** The plan earns 266.00. Pop deal is declined: "no way was found to meet it and keep your
signed deals." Cola deal "Pays 200.00 and costs 200.00", for ruling out Pop deal. That cost is out by
75% of the plan's total. NOTES.md allows a missed layout so long as README.md says how far a cost can be
out, and README.md says 25%. The other five orders of the products do give 466.00, but nothing in the
report tells the owner to try them.

The same shop goes wrong in other ways:
- With both payments 30, the cost is 30.00 and the total 96.00, so it's out by 31%.
- With neither deal signed, the plan earns 266.00, and each deal is said to rule the other out.
- With shares of 60% for Cola and 40% for Pop, and both signed, there's no plan: exit code 1, "found no
  way to meet the signed deal "Pop deal" and keep your other signed deals". But 21 Cola, 13 Pop and 4
  Tea meet both in 2,675 mm, and `Plan.of` values that at 466.00.

### For the owner to decide

- **Signed shares that take up nearly a whole category can leave you with no plan, though the shelves
  have plenty of room.** README.md allows that for deals that "only just fit", which a reader may take
  to mean full shelves. It happened with 60% and 40% in packs of 80 and 70 mm, which need 2,800 of 8,000
  mm, with 55% and 44%, and with three of 33%. One shop with 40%, 30% and 25% was refused, and then
  planned with its products in reverse order. I saw it on none whose shares came to 90% or less.
- **An invisible character splits a category without warning.** In the kiosk, give Water the category
  `"drinks\u200b"`, as pasted text may have. Summer cola is then accepted and paid, though Fizz has 210
  of the 490 mm of drinks, and not the 50% that it asks for. Only case and outer spaces are checked, as
  NOTES.md says, so "drink" beside "drinks" passes too. Should the report list each share's rivals?

### What else I tried, and found no bug in

Plans of the generated shops were checked by a script written from README.md: their fit, placing rules,
staples, conditions and totals, and that the lines under a deal add up.

- 2,000 shops of one shelf of 1 to 2 m, with shares, blocks and signed deals, against trying every
  layout. None was wrongly refused, no plan was 5% short, and no cost was out by 20% of the total.
- 220 shops of 2 to 7 shelves with signed deals, half with placing rules, each in three orders and with
  a huge payment in place of "signed". No reason changed with the order, and no cost moved by over 12%.
- 400 shops built around a layout that meets all their signed deals with room to spare. None was refused.
- In 8 of those 620 shops, a product with no margin, or a negative one, had a facing that no minimum or
  deal needs in the printed plan. Taking it away earned nothing more.
- About 50 odd inputs: other values of `signed`, repeated and unknown fields, odd numbers, names and
  encodings, a file cut short or given twice, a link, a folder, a full disk, and the report piped back in.
- Rules that forbid nothing, on 18 shops, and broken layouts of my own, from another project.
- Time. Six shelves with 30 deals took 8 s, and 56 s with ten of them signed. Two 10 m shelves of 1 mm
  packs, with the largest figures, took 140 s and added up. I didn't try lists near 100,000 entries.
