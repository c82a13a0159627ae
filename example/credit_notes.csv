credit_note,customer,date,amount,invoices
C1,Alder Stores,2026-02-02,100.00,1002
