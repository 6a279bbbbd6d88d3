Refrigeration savings, 2026-04-01 to 2026-06-30

Savings in kWh  Original  Restated
Harrogate         12,324    18,091
Otley              7,809     9,024
Wetherby          19,073     1,823
Whole chain       39,206    28,938

Store      Change          From        To          Baseline kWh  Ruling
Harrogate  cabinet doors   2026-04-01  2026-06-30             0  not adjusted: the contractor's own work
Harrogate  freezer aisle   2026-05-11  2026-06-30      5,767.56  adjusted: passes the threshold alone
Otley      drinks chiller  2026-04-20  2026-05-31             0  not adjusted: below the threshold
Otley      drinks chiller  2026-06-01  2026-06-30           660  adjusted: passes the threshold jointly
Otley      late opening    2026-06-01  2026-06-30           555  adjusted: passes the threshold jointly
Wetherby   flood           2026-05-09  2026-05-28    -17,250.64  adjusted: closure

Store     Period with no savings    First day with no reading  Original kWh  Restated kWh
Wetherby  2026-06-01 to 2026-06-30  2026-06-01                            0             0

                  Original  Restated
Guarantee              met    missed
Shortfall in kWh         0     6,062
Share of savings  3,763.78  2,778.05
Less penalty          0.00    727.44
Fee               3,763.78  2,050.61

Already paid: 3,763.78
Recover: the contractor pays the chain 1,713.17.
