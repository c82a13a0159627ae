receipt,customer,date,amount,invoices
R1,Birch Cafe,2026-02-04,800.00,1001
R2,Birch Cafe,2026-03-13,900.00,
R3,Cedar Hotel,2026-03-02,1000.00,1003
R4,Dunn & Sons,2026-04-15,1000.01,1005
R5,Dunn & Sons,2026-05-20,400.00,1005
R6,Cedar Hotel,2026-06-01,2000.00,
R7,Elm Deli,2026-06-15,350.00,1009
R8,Birch Cafe,2026-07-01,1350.00,1006;1008
