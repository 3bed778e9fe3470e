Every 30 days this plan earns 105.70.
Goods at eye level are taken to sell 20% faster.

SHELF Top (eye level): 550 of 600 mm used
  From   To  Product    Facings  High  Deep
     0  140  Water            2     1     4
   140  410  Tea              3     2     3
   410  550  Fizz Cola        2     1     4

SHELF Bottom: 600 of 600 mm used
  From   To  Product    Facings  High  Deep
     0  140  Water            2     1     5
   140  530  Rice             3     1     5
   530  600  Fizz Cola        1     1     5

PRODUCTS
  Product        Packs  Earns  Note
  Rice              15   9.00  staple, at least 14
  Tea               18  43.20
  Fizz Cola         13  21.00
  Water             18  32.50
  Crunch Crisps      0   0.00  left out
