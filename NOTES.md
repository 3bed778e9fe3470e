# Notes

## Open questions about the spec
- **What is a staple's minimum?** The spec doesn't list it among what the owner enters. It is taken
  to be enough packs to last from one restocking to the next, and the owner can give another number.
- **Does eye level sell more?** The spec gives no figure, so none is assumed. The owner can give one.
- **A percentage of what?** A category's display is taken to be the width that its packs take up.
  A distributor who counts facings may get another figure.
- **May any product go on any shelf?** It may, if it fits. A fridge has to be planned as its own shop.

## Rules that must always hold
1. My packs fit: they never exceed a shelf's width, height or depth, in whole millimeters.
2. My staples get their minimum before any paid display. If they can't, I'm told, and get no plan.
3. A deal's payment is counted only when the plan meets every one of its conditions.
4. I'm never told to take a deal that costs more than it pays, or to decline one that pays more than
   it costs.
5. The plan never counts on selling a pack that isn't on the shelf, or that nobody wants.
6. Every deal gets an answer with a reason, and the same shop always gets the same plan.
