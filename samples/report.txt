Date          2027-03-01
Access        basic: gift (entry 6)
May use       read
Days left     24
Next renewal  none, since it's canceled
Actions       subscribe to basic
              subscribe to pro
              subscribe to yearly
              pause
              reactivate

From        To          Days  Access  Why
...         2026-12-31        none    not subscribed
2027-01-01  2027-01-14    14  pro     trial (entry 1)
2027-01-15  2027-01-24    10  pro     payment (entry 2)
2027-01-25  2027-02-03    10  none    paused (entry 4)
2027-02-04  2027-02-24    21  pro     payment (entry 2)
2027-02-25  2027-03-24    28  basic   gift (entry 6)
2027-03-25  ...               none    canceled (entry 5)

Entry  Waiting for the period's end, on 2027-03-25
    5  cancel

Entry  Date        Event                   Outcome
    1  2027-01-01  start a trial of pro    added 14 days
    2  2027-01-15  renew                   added 31 days
    3  2027-01-20  change to basic         replaced by entry 5
    4  2027-01-25  pause until 2027-02-04  done
    5  2027-02-10  cancel                  waiting
    6  2027-02-12  gift 1 month of basic   added 28 days
    7  2027-02-25  renew                   REFUND DUE: the subscription is canceled
