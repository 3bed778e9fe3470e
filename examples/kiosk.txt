Every 30 days this plan earns 116.92: 101.92 from sales and 15.00 from deals.
Goods at eye level are taken to sell 20% faster.

ACCEPT Summer cola (Fizz Ltd)
  Asks for 3 facings of Fizz at eye level.
  Asks for 50% of the width of drinks to go to Fizz.
  Pays 15.00 and costs 3.78, so you gain 11.22.
     4.38  Water is cut from 18 packs to 15
    -0.60  won back by the goods that move in

DECLINE Crisp corner (Snack Co)
  Asks for 2 facings of Crunch Crisps side by side.
  Pays 12.00 but costs 22.35, so you would lose 10.35.
    18.75  Water is cut from 15 packs to 5
     7.20  Tea is cut from 24 packs to 14
    -3.60  won back by the goods that move in

DECLINE Party wall (Snack Co)
  Asks for 8 facings of Fizz side by side at eye level.
  Asks for 2 facings of Crunch side by side.
  Pays 200.00, but no way was found to meet it and keep the staples' minimum.

SHELF Top (eye level): 570 of 600 mm used
  From   To  Product    Facings  High  Deep
     0  360  Tea              4     2     3
   360  570  Fizz Cola        3     1     4

SHELF Bottom: 600 of 600 mm used
  From   To  Product  Facings  High  Deep
     0  210  Water          3     1     5
   210  600  Rice           3     1     5

PRODUCTS
  Product        Packs  Earns  Note
  Rice              15   9.00  staple, at least 14
  Tea               24  43.20
  Fizz Cola         12  21.60
  Water             15  28.12
  Crunch Crisps      0   0.00  left out
