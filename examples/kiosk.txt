Every 30 days this plan earns 102.60.
Goods at eye level are taken to sell 20% faster.

SHELF Top (eye level): 560 of 600 mm used
  From   To  Product    Facings  High  Deep
     0  210  Fizz Cola        3     1     4
   210  560  Water            5     1     4

SHELF Bottom: 570 of 600 mm used
  From   To  Product  Facings  High  Deep
     0  390  Rice           3     1     5
   390  570  Tea            2     2     4

PRODUCTS
  Product        Packs  Earns  Note
  Rice              15   9.00  staple, at least 14
  Tea               16  36.00
  Fizz Cola         12  21.60
  Water             20  36.00
  Crunch Crisps      0   0.00  left out
