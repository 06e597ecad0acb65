== Declared payout ==

Pool      Rate/kg   Income  Deficit  Payouts   Costs  To reserve  Reserve
fine        54.00   70,000        0   54,000  10,000       6,000   10,000
standard    36.00  100,000        0   72,000  20,000       8,000    9,000

Grower   Pool           Kg  Advance  Final share  Payout
achieng  fine       600.00   15,000       17,400  32,400
baraka   fine       400.00   10,000       11,600  21,600
baraka   standard   799.50   15,990       12,792  28,782
chebet   standard  1200.50   24,010       19,208  43,218

== Revision R1 ==

Change                     Pools
Coast Traders paid 10,000  fine

Pool          Rate/kg  Income  Deficit  Payouts   Costs  To reserve  Reserve
fine, before    54.00  70,000        0   54,000  10,000       6,000   10,000
fine, after     38.00  50,000        0   38,000  10,000       2,000    6,000

Grower   Pool  Old kg  New kg  For weight  For rate  Adjustment
achieng  fine  600.00  600.00           0    -9,600      -9,600
baraka   fine  400.00  400.00           0    -6,400      -6,400

== Revision R2 ==

Change                            Pools
weights at Kapkoros times 0.9000  standard

Pool              Rate/kg   Income  Deficit  Payouts   Costs  To reserve  Reserve
standard, before    36.00  100,000        0   72,000  20,000       8,000    9,000
standard, after     38.29  100,000        0   71,984  20,000       8,016    9,016

Grower  Pool       Old kg   New kg  For weight  For rate  Adjustment
baraka  standard   799.50   799.50           0     1,831       1,831
chebet  standard  1200.50  1080.45      -4,321     2,474      -1,847

== Payments P1 ==

Grower   Advance  Final share  Adjustment    Paid  Carried
achieng    2,500       30,000      -7,500  25,000   -2,100
baraka     1,800            0           0   1,800   -4,569
chebet     2,000       20,000      -1,847  20,153        0

== Carried forward ==

Grower   Balance
achieng   -2,100
baraka    -4,569
