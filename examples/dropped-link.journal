# The morning begins normally.
> LEN=17|SEQ=1|TYPE=LOGON|SUM=c2050874|
< LEN=17|SEQ=1|TYPE=LOGON|SUM=c2050874|
> LEN=57|SEQ=2|TYPE=DECLARATION|REF=GB-1001|GOODS=rum|LITRES=1200|SUM=b4013098|
< LEN=27|SEQ=2|TYPE=ACK|REF=GB-1001|SUM=d0d10276|
> LEN=56|SEQ=3|TYPE=DECLARATION|REF=GB-1002|GOODS=gin|LITRES=450|SUM=9b991e42|

# The link drops. The gateway's number 3 is lost, and so are these.
> LEN=56|SEQ=4|TYPE=DECLARATION|REF=GB-1003|GOODS=port|LITRES=90|SUM=b9a8a435|
> LEN=21|SEQ=5|TYPE=HEARTBEAT|SUM=bfc201e3|

# The warehouse reconnects.
> LEN=17|SEQ=6|TYPE=LOGON|SUM=bf760e2c|
< LEN=17|SEQ=4|TYPE=LOGON|SUM=df2abb67|
< LEN=25|SEQ=5|TYPE=RESEND|FROM=4|SUM=7f4b684e|
