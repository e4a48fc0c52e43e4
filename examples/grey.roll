# The house of Grey, which has an earldom for men and a barony that daughters share.
1700-03-02 birth Henry male
1730-06-01 creation "Earl of Ash" for Henry males-only
1730-06-01 creation "Baron Elm" for Henry daughters-share
1731-04-11 birth Edward male to Henry
1733-09-20 birth Anne female to Henry
1736-01-15 birth John male to Henry
1760-05-05 birth Jane female to Edward
1762-07-09 birth Mary female to Edward
1765-02-17 birth Robert male to John
1770-10-30 death Henry
1775-08-08 renunciation John of "Earl of Ash"
1785-12-01 birth Thomas male to Jane
1790-03-14 death Edward
1799-11-23 death Jane
