Every 30 days this plan earns 105.70.
Goods at eye level are taken to sell 20% faster.

SHELF Top (eye level): 550 of 600 mm used
  From   To  Product    Facings  High  Deep
     0  270  Tea              3     2     3
   270  410  Fizz Cola        2     1     4
   410  550  Water            2     1     4

SHELF Bottom: 600 of 600 mm used
  From   To  Product    Facings  High  Deep
     0  390  Rice             3     1     5
   390  460  Fizz Cola        1     1     5
   460  600  Water            2     1     5

PRODUCTS
  Product        Packs  Earns  Note
  Rice              15   9.00  staple, at least 14
  Tea               18  43.20
  Fizz Cola         13  21.00
  Water             18  32.50
  Crunch Crisps      0   0.00  left out
