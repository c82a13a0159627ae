#!/bin/sh
# Runs the built program, $PROGRAM, on large books and on the largest amounts that it accepts.
set -eu

echo 'terms,rule,months,days,share
N,net,,30,
T,eom,,,1
T,eom,1,,1
T,eom,2,,1' > terms.csv

# Writes $1 invoices for $2 customers, and the balance that they should come to, in cents.
write_books() {
  awk -v invoices="$1" -v customers="$2" '
    function money(cents) { return sprintf("%d.%02d", cents / 100, cents % 100) }
    BEGIN {
      print "invoice,customer,date,amount,terms" > "invoices.csv"
      print "receipt,customer,date,amount,invoices" > "receipts.csv"
      print "credit_note,customer,date,amount,invoices" > "credit_notes.csv"
      print "invoice,opened,closed,amount" > "disputes.csv"
      for (n = 0; n < invoices; n++) {
        month = 1 + n % 11
        issued = sprintf("2026-%02d-%02d", month, 1 + n % 28)
        paid = sprintf("2026-%02d-%02d", month + 1, 1 + n % 23)
        cents = 1000 + n * 7919 % 90000
        who = "C" n % customers
        print "I" n "," who "," issued "," money(cents) "," (n % 3 ? "N" : "T") > "invoices.csv"
        balance += cents
        if (n % 7) {
          print "R" n "," who "," paid "," money(cents) "," (n % 2 ? "I" n : "") > "receipts.csv"
          balance -= cents
        } else if (n % 13 == 0) {
          print "I" n "," paid ",," > "disputes.csv"
        }
        if (n % 5 == 0) {
          print "N" n "," who "," paid "," money(500) ",I" n > "credit_notes.csv"
          balance -= 500
        }
      }
      printf "%.0f\n", balance > "expected"
    }'
}

# Returns every third receipt, refunds part of every other one, and pays those that are both.
send_money_back() {
  awk -F, -v balance="$(cat expected)" '
    NR == 1 {
      print "receipt,customer,date" > "returns.csv"
      print "refund,customer,date,amount,receipt,credit_note" > "refunds.csv"
      printf "" > "repaid"
      next
    }
    NR % 3 == 0 { print $1 "," $2 "," $3 > "returns.csv"; sub(/\./, "", $4); balance += $4 }
    NR % 2 == 0 { print "F" NR "," $2 "," $3 ",3.00," $1 "," > "refunds.csv"; balance += 300 }
    NR % 6 == 0 { print "P" NR "," $2 "," $3 ",1.00,refund F" NR > "repaid"; balance -= 100 }
    END { printf "%.0f\n", balance > "expected" }' receipts.csv
  cat repaid >> receipts.csv
}

# Checks that each row reconciles, and that the balances add up to what's expected.
check_report() {
  "$PROGRAM" . --as-of 2026-12-31 --csv > report
  tr -d '".' < report | awk -F, '
    NR > 1 { if ($2 + $3 + $4 + $5 + $6 - $7 != $8) print "unreconciled: " $1; total += $8 }
    END { printf "%.0f\n", total }' | diff expected -
}

# Gives each customer in the last report a limit that's a cent under their balance, at it or a cent
# over it. Then checks the excess, who goes first, and that no other figure has changed.
check_limits() {
  tr -d '"' < report | cut -d, -f1-12 > figures
  tr -d . < figures | awk -F, '
    NR == 1 { print "customer,limit"; next }
    { cents = $8 + (NR + 1) % 3 - 1 }
    cents >= 0 { printf "%s,%.0f.%02d\n", $1, int(cents / 100), cents % 100 }' > limits.csv
  check_report
  tr -d '"' < report | cut -d, -f1-12 | diff figures -
  tr -d '".' < report | awk -F, '
    NR == 1 { next }
    { is_over = NR % 3 == 2 && $8 > 0 }
    $14 + 0 != is_over { print "wrong excess: " $1 }
    $13 == "" { next }
    is_over && $9 == 0 { first++; if ($13 > last) last = $13 }
    END { if (last != first) print "those who are over are not first" }' | diff /dev/null -
  "$PROGRAM" . --as-of 2026-12-31 > report
  grep -q 'Priority  *Over limit$' report
  rm limits.csv
}

for customers in 5000 1; do
  write_books "${INVOICES:-200000}" $customers
  check_report
  check_limits

  send_money_back
  check_report
  "$PROGRAM" . --as-of 2026-12-31 > report 2> err
  [ ! -s err ]
  recent=$(awk -F, 'NR > 1 && $3 >= "2026-10-02" { n++ } END { print n }' returns.csv)
  [ "$(grep -c '^C[0-9]*  *R' report)" = "$recent" ]
  "$PROGRAM" . --as-of 2026-12-31 --customer C0 > report
  [ "$(grep -c '^F[0-9]' report)" = "$(grep -c ',C0,' refunds.csv)" ]
  rm returns.csv refunds.csv
done

# Pairs of invoices, with 100.00 of one disputed. What else is overdue was paid on the day, by two
# receipts for the pair. A later one names the disputed invoice. Each invoice has a remark in quotes.
write_lists() {
  write_books 0 1
  awk -v pairs="$1" -v customers="$2" 'BEGIN {
    print "invoice,customer,date,amount,terms,remarks" > "invoices.csv"
    for (n = 0; n < pairs; n++) {
      who = ",C" n % customers ","
      print "A" n who "2026-10-01,300.00,T,\"by van\"" > "invoices.csv"
      print "B" n who "2026-10-01,300.00,T,\"by\nrail\"" > "invoices.csv"
      print "A" n ",2026-12-01,,100.00" >> "disputes.csv"
      print "R" n who "2026-10-31,100.00,B" n ";A" n >> "receipts.csv"
      print "S" n who "2026-11-30,200.00,A" n ";B" n >> "receipts.csv"
      print "T" n who "2026-12-31,100.00,A" n >> "receipts.csv"
    }
    printf "%.0f\n", pairs * 20000 > "expected"
  }'
}

for customers in 5000 1; do
  write_lists $((${INVOICES:-200000} / 2)) $customers
  check_report 2> err
  [ ! -s err ]

  # Half of what's owed is disputed, and the rest is B's last installment, which is due that day.
  tr -d '".' < report | awk -F, 'NR > 1 && ($9 * 2 != $8 || $10 != 0)' | diff /dev/null -
done

# One invoice is named by as many receipts, half of which list another too.
write_books 0 1
awk -v receipts="${INVOICES:-200000}" 'BEGIN {
  print "A,Ann,2026-01-01," receipts ".00,T\nB,Ann,2026-01-01," receipts ".00,T" >> "invoices.csv"
  for (n = 0; n < receipts; n++) {
    paid = sprintf("2026-%02d-%02d", 1 + n % 11, 1 + n % 27)
    print "R" n ",Ann," paid ",1.00," (n % 2 ? "A" : "A;B") >> "receipts.csv"
  }
  printf "%.0f\n", receipts * 100 > "expected"
}'
check_report

# The limit of 100 trillion, 180 days late, which is the most that slippage or old debt adds up.
write_books 0 1
echo 'A,Ann,2026-06-04,99999999999999.99,N
B,Ann,2026-09-02,0.01,N' >> invoices.csv
"$PROGRAM" . --as-of 2026-12-31 | grep -q '100,000,000,000,000.00         -  200,000,000,000,000.00'

# The limit of 100 trillion, 90 days late, from a customer who used to pay on time.
write_books 0 1
echo 'A,Ann,2026-07-01,0.01,N
B,Ann,2026-09-02,99999999999999.98,N' >> invoices.csv
echo 'R,Ann,2026-07-01,0.01,' >> receipts.csv
"$PROGRAM" . --as-of 2026-12-31 | grep -q '99,999,999,999,999.98   90 days  199,999,999,999,999.96'

echo 'C,Ann,2026-07-01,0.01,' >> credit_notes.csv
if "$PROGRAM" . --as-of 2026-12-31 2> err; then exit 1; fi
grep -q 'credit_notes.csv, line 2: the amounts add up to more than 100 trillion' err

# A refund is part of a receipt, so it doesn't count toward the limit again, even when it's owed.
write_books 0 1
echo 'R,Ann,2026-01-01,100000000000000.00,' >> receipts.csv
printf 'receipt,customer,date\nR,Ann,2026-07-04\n' > returns.csv
echo 'refund,customer,date,amount,receipt,credit_note
F,Ann,2026-07-04,99999999999999.99,R,
G,Ann,2026-10-02,0.01,R,' > refunds.csv
"$PROGRAM" . --as-of 2026-12-31 | grep -q '100,000,000,000,000.00         -  200,000,000,000,000.00'
