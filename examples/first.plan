title Birch Joinery
zone Europe/Berlin
period 2027-03-01 to 2027-03-14

limit rest 11h
limit shifts 6

shift E 06:00-14:00 Early
shift L 14:00-22:00 Late
night N 22:00-06:00 Night

# Each row is a week from Monday to Sunday, and - is a day off.
pattern two-shift
row E E E E E - -
row L L L L L - -

pattern three-shift
row E E E E E - -
row N N N N N - -
row L L L L L - -

crew A: Ann Berg, Ali Demir
crew B: Bo Lind, Bea Kranz
crew C: Cy Okafor

changeover 2027-03-01 two-shift A B
changeover 2027-03-10 three-shift A B C
transfer 2027-03-11 Ali Demir to B
