# Orders rise in the middle of March, so a third crew is formed. They fall again in late April.
title Oakfield Furniture
zone Europe/Berlin
period 2027-03-01 to 2027-04-30

limit rest 11h
limit shifts 6
limit nights 5
limit rest-after-nights 48h
limit day-off 32h

shift E 06:00-14:00 Early
shift L 14:00-22:00 Late
night N 22:00-06:00 Night

pattern two-shift
#   M T W T F S S
row E E E E E - -
row L L L L L - -

pattern three-shift
#   M T W T F S S
row E E E E E E -
row - N N N N N -
row - L L L L L -

crew A: Ann Berg, Ali Demir, Astrid Vogel
crew B: Bo Lind, Bea Kranz, Björn Müller
crew C: Cy Okafor

changeover 2027-03-01 two-shift A B
changeover 2027-03-17 three-shift A B C
transfer 2027-03-17 Astrid Vogel to C
transfer 2027-03-17 Bea Kranz to C

shutdown 2027-03-26 06:00 to 2027-03-27 06:00 Good Friday

changeover 2027-04-22 two-shift A B
transfer 2027-04-22 Astrid Vogel to A
transfer 2027-04-22 Bea Kranz to B
transfer 2027-04-22 Cy Okafor to A
