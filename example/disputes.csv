invoice,opened,closed,amount
1003,2026-02-20,,3000.00
1005,2026-05-01,2026-05-19,600.00
