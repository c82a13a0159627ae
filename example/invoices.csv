invoice,customer,date,amount,terms
1001,Birch Cafe,2026-01-05,800.00,NET30
1002,Alder Stores,2026-01-12,1500.00,NET30
1003,Cedar Hotel,2026-01-20,4000.00,EOM
1004,Birch Cafe,2026-02-10,900.00,NET30
1005,Dunn & Sons,2026-03-16,3000.01,THIRDS
1006,Birch Cafe,2026-04-02,700.00,NET30
1007,Cedar Hotel,2026-04-14,2500.00,EOM
1008,Birch Cafe,2026-05-04,650.00,NET30
1009,Elm Deli,2026-05-18,320.00,NET30
1010,Alder Stores,2026-06-15,1200.00,NET30
1011,Elm Deli,2026-07-02,410.00,NET30
