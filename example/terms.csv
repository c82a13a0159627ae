terms,rule,months,days,share
NET30,net,,30,
EOM,eom,1,,
THIRDS,net,,30,1
THIRDS,net,,60,1
THIRDS,net,,90,1
