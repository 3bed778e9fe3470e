# Reviews

## 2027-01-09, after signed deals

### Bug: two shares that add up to 100% are taken to clash, and a cost is out by 75% of the total

    {"shelves": [
       {"name": "S1", "width_mm": 1000, "height_mm": 300, "depth_mm": 400},
       {"name": "S2", "width_mm": 1000, "height_mm": 300, "depth_mm": 400},
       {"name": "S3", "width_mm": 1000, "height_mm": 300, "depth_mm": 400},
       {"name": "S4", "width_mm": 1000, "height_mm": 300, "depth_mm": 400}],
     "products": [
       {"name": "Cola", "category": "drinks", "width_mm": 65, "height_mm": 200, "depth_mm": 100,
        "margin": 0.3, "sold_per_day": 2, "restock_days": 7},
       {"name": "Pop", "category": "drinks", "width_mm": 70, "height_mm": 200, "depth_mm": 100,
        "margin": 0.3, "sold_per_day": 2, "restock_days": 7},
       {"name": "Tea", "category": "grocery", "width_mm": 100, "height_mm": 200, "depth_mm": 100,
        "margin": 0.5, "sold_per_day": 2, "restock_days": 7}],
     "deals": [
       {"name": "Cola deal", "distributor": "A", "payment": 200, "signed": true, "conditions": [
         {"type": "share", "goods": {"product": "Cola"}, "category": "drinks", "percent": 50}]},
       {"name": "Pop deal", "distributor": "A", "payment": 200, "conditions": [
         {"type": "share", "goods": {"product": "Pop"}, "category": "drinks", "percent": 50}]}]}

**The right answer.** The plan earns 466.00, Pop deal is accepted, and both deals cost 0.00. Put 14
Cola on S1 and 13 Pop on S2, which is 910 mm each, and 4 Tea on S3. Every pack that's wanted then sells,
and 1,780 of the 4,000 mm are still free. `Plan.of` values that layout at 466.00, and the command itself
prints 466.00 if both deals are signed.

**What it did.** The plan earns 266.00. Pop deal is declined: "no way was found to meet it and keep your
signed deals." Cola deal "Pays 200.00 and costs 200.00", for ruling out Pop deal. That cost is out by
75% of the plan's total. NOTES.md allows a missed layout so long as README.md says how far a cost can be
out, and README.md says 25%. The other five orders of the products do give 466.00, but nothing in the
report tells the owner to try them.

The same shop goes wrong in other ways:
- With both payments 30, the cost is 30.00 and the total 96.00, so it's out by 31%.
- With neither deal signed, the plan earns 266.00, and each deal is said to rule the other out.
- With shares of 60% for Cola and 40% for Pop, and both signed, there's no plan: exit code 1, "found no
  way to meet the signed deal "Pop deal" and keep your other signed deals". But 21 Cola, 13 Pop and 4
  Tea meet both in 2,675 mm, and `Plan.of` values that at 466.00.

### For the owner to decide

- **Signed shares that take up nearly a whole category can leave you with no plan, though the shelves
  have plenty of room.** README.md allows that for deals that "only just fit", which a reader may take
  to mean full shelves. It happened with 60% and 40% in packs of 80 and 70 mm, which need 2,800 of 8,000
  mm, with 55% and 44%, and with three of 33%. One shop with 40%, 30% and 25% was refused, and then
  planned with its products in reverse order. I saw it on none whose shares came to 90% or less.
- **An invisible character splits a category without warning.** In the kiosk, give Water the category
  `"drinks\u200b"`, as pasted text may have. Summer cola is then accepted and paid, though Fizz has 210
  of the 490 mm of drinks, and not the 50% that it asks for. Only case and outer spaces are checked, as
  NOTES.md says, so "drink" beside "drinks" passes too. Should the report list each share's rivals?

### What else I tried, and found no bug in

Plans of the generated shops were checked by a script written from README.md: their fit, placing rules,
staples, conditions and totals, and that the lines under a deal add up.

- 2,000 shops of one shelf of 1 to 2 m, with shares, blocks and signed deals, against trying every
  layout. None was wrongly refused, no plan was 5% short, and no cost was out by 20% of the total.
- 220 shops of 2 to 7 shelves with signed deals, half with placing rules, each in three orders and with
  a huge payment in place of "signed". No reason changed with the order, and no cost moved by over 12%.
- 400 shops built around a layout that meets all their signed deals with room to spare. None was refused.
- In 8 of those 620 shops, a product with no margin, or a negative one, had a facing that no minimum or
  deal needs in the printed plan. Taking it away earned nothing more.
- About 50 odd inputs: other values of `signed`, repeated and unknown fields, odd numbers, names and
  encodings, a file cut short or given twice, a link, a folder, a full disk, and the report piped back in.
- Rules that forbid nothing, on 18 shops, and broken layouts of my own, from another project.
- Time. Six shelves with 30 deals took 8 s, and 56 s with ten of them signed. Two 10 m shelves of 1 mm
  packs, with the largest figures, took 140 s and added up. I didn't try lists near 100,000 entries.

## 2027-01-09, a second look: larger shops with placing rules, and goods sold at a loss

The program is the same as in the review above.

### Bug 1: no plan for staples that need 60% of each shelf, if each category has to be on one shelf

There are 18 shelves of three heights, and 18 categories of six staples. Each staple needs one facing.
One pack in each category is as tall as "its" shelf allows, less 20 mm. This prints the shop:

    import json
    heights = [200, 300, 400] * 6
    print(json.dumps(dict(
        shelves=[dict(name=f"S{i}", width_mm=1000, height_mm=h, depth_mm=400)
                 for i, h in enumerate(heights)],
        products=[dict(name=f"P{i}-{j}", category=f"C{i}", width_mm=100,
                       height_mm=h - 20 if j == 0 else 150, depth_mm=100, margin=0.5,
                       sold_per_day=0.4, restock_days=10, staple=True)
                  for i, h in enumerate(heights) for j in range(6)],
        placing=[dict(type="together", goods=dict(category=f"C{i}"), max_shelves=1)
                 for i in range(len(heights))])))

**The right answer.** A plan that earns 648.00. Put C0 on S0, C1 on S1 and so on, which leaves 400 mm
free on every shelf. `Plan.of` values that at 648.00. The command prints 648.00 too, if each category is
also given an `only_on` for its shelf. README.md and NOTES.md only allow a refusal for staples that "only
just fit".

**What it did.** Exit code 1, and no plan: "found no room for every staple's minimum. The closest layout
lacks 4 packs of "P14-0"".

It gets worse with more shelves, and trying the products in another order then doesn't help:
- That shop was refused in 5 of 12 other orders. With 24 or 30 shelves (`* 8` or `* 10`), it was refused
  in all 8 orders that I tried.
- Shops of mixed shelves and packs, built around a layout with one category on each shelf, and at least
  15% of every shelf free: 2 of 20 were refused at 16 shelves, and 18 of 20 at 20 shelves.
- It's the same if the categories are kept `apart` from each other instead: 16 of 20 at 20 shelves, and
  11 of 12 at 30 shelves with at least 30% of every shelf free.
- I saw no refusal at 12 shelves or fewer, or without placing rules.

### Bug 2: goods sold at a loss get more packs than their minimum or deal needs

    {"shelves": [{"name": "S", "width_mm": 1000, "height_mm": 300, "depth_mm": 400}],
     "products": [
       {"name": "Sugar", "category": "grocery", "width_mm": 100, "height_mm": 100, "depth_mm": 50,
        "max_stack": 3, "margin": -0.5, "sold_per_day": 4, "restock_days": 7,
        "staple": true, "minimum_packs": 4},
       {"name": "Tea", "category": "grocery", "width_mm": 100, "height_mm": 200, "depth_mm": 100,
        "margin": 0.5, "sold_per_day": 2, "restock_days": 7}]}

**The right answer.** 4 packs of Sugar, 1 high and 4 deep, and the plan earns 21.43, as `Plan.of` says.
NOTES.md has it that a product with a negative margin "gets only what its minimum or a deal needs".

**What it did.** 24 packs of Sugar, 3 high and 8 deep, beside the note "staple, at least 4". They all
sell at a loss, and the plan earns -21.42.

It can turn a verdict too. Take `staple` and `minimum_packs` off Sugar, and offer 40 for a block of 2
facings of it. That's declined, "Pays 40.00 but costs 60.00", and the plan earns 30.00. With the two
facings 1 high and 1 deep, `Plan.of` counts the payment and gives 65.72, so the cost is 4.28. If the
owner wants every facing filled, as a distributor might, it's NOTES.md that should say so.

### Bug 3, a small one: a rule that keeps nothing off a shelf changes the plan

Take `generated_shop(random.Random(11), 4, 20, 4)` from slow/cost_spread.py, and make P1 350 mm high, so
that it fits only on S0. Then add `{"type": "only_on", "goods": {"product": "P1"}, "shelves": ["S0"]}`.

**The right answer.** The same report, since NOTES.md says that rules that could never keep a product
off a shelf don't change the plan.

**What it did.** D0 and D1 go from DECLINE to ACCEPT, and the total from 516.65 to 516.31. Such a rule
changed the report of 29 of 34 shops, and a verdict in two. No total moved by as much as 1%.

### What else I tried, and found no bug in

- 150 shops with nothing signed, 50 of them with placing rules, against a build from before the ticket.
  The output was the same to the byte, in the same time.
- 336 shops of 4 to 12 shelves, built around a layout with 10% or 20% free, with and without deals,
  `apart`, `together` and `max_shelves`. None was refused, and no deal was said to have no way.
- 54 shops with both large deals and placing rules, some signed, against planning each set of their
  deals by itself. No plan was 8% short, and no cost was out by 15% of the total.
- One share of 90% to 100% against a staple, a block at and just past a shelf's width, and deals that
  ask for far more than the shop has.
- Time. Six shelves with 2,000 products took 5 s, or 32 s with four deals, and 60 shelves with 1,500 took
  45 s. Twelve shelves with 24 deals took 25 s, and 103 s with half of them signed. I stopped six shelves
  with 100,000 products after 250 s, but no corner shop has so many.
