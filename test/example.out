Aged debts at 2026-06-29, by days overdue

Customer       Current      1-30     31-60  61-90   Over 90  Unapplied   Balance  Disputed
Alder Stores  1,200.00         -         -      -  1,400.00          -  2,600.00         -
Birch Cafe           -    650.00    700.00      -         -          -  1,350.00         -
Cedar Hotel          -    500.00         -      -  3,000.00          -  3,500.00  3,000.00
Dunn & Sons          -  1,000.00    600.00      -         -          -  1,600.00         -
Elm Deli             -         -         -      -         -      30.00    -30.00         -
Total         1,200.00  2,150.00  1,300.00      -  4,400.00      30.00  9,020.00  3,000.00

Chase list

#  Customer      To chase  Slippage  Priority
1  Alder Stores  1,400.00         -  2,800.00
2  Birch Cafe    1,350.00   42 days  2,700.00
3  Dunn & Sons   1,600.00         -  1,600.00
4  Cedar Hotel     500.00         -    500.00
