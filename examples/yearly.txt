Refrigeration savings, 2026-06-01 to 2026-06-06

Savings in kWh  Original  Restated
Ilkley             1,900     1,000
Whole chain        1,900     1,000

Store   Change  From        To          Baseline kWh  Ruling
Ilkley  refit   2026-06-05  2026-06-05          -900  adjusted: closure

2026-06-01 to 2026-06-03  Original  Restated
Savings in kWh                 700       700
Guarantee in kWh               600       600
Surplus used in kWh              0         0
Surplus left in kWh            100       100
Guarantee                      met       met
Shortfall in kWh                 0         0
Share of savings             70.00     70.00
Less penalty                  0.00      0.00
Fee                          70.00     70.00
Penalty waived                0.00      0.00
Already paid                           70.00
Balance                                 0.00

2026-06-04 to 2026-06-06  Original  Restated
Savings in kWh               1,200       300
Guarantee in kWh               900       630
Surplus used in kWh              0       100
Surplus left in kWh            400         0
Guarantee                      met    missed
Shortfall in kWh                 0       230
Share of savings            144.00     36.00
Less penalty                  0.00     15.00
Fee                         144.00     21.00
Penalty waived                0.00      8.00
Already paid                          144.00
Balance                              -123.00

Whole term        Original  Restated
Guarantee              met    missed
Shortfall in kWh         0       230
Share of savings    214.00    106.00
Less penalty          0.00     15.00
Fee                 214.00     91.00

Already paid: 214.00
Recover: the contractor pays the chain 123.00.
