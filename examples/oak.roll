1800-01-01 birth Hugh male
1820-05-01 creation "Earl of Oak" for Hugh sons-first
1822-03-04 birth Ann female to Hugh
1824-07-19 birth Tom male to Hugh
1826-11-02 birth Will male to Hugh
1848-02-10 birth Kate female to Tom
1855-09-30 death Tom
1860-12-12 death Hugh
