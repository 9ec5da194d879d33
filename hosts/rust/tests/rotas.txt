800 applicants over 1 day
  day  waiting  mentors  capable  output
   10      292       91        0   -5.0%      ###|
   20       55       62        0   +9.0%         |####
   30       11       30      147  +24.8%         |############
   40        0       18      355  +40.1%         |####################
   50        0        0      436  +43.1%         |######################
   60        0        0      440  +47.4%         |########################
   70        0        0      440  +50.6%         |#########################
   80        0        0      440  +48.5%         |########################
   90        0        0      440  +50.9%         |#########################
  160 short on day 90.
  Capable staff at work on day 90, a Saturday: early 270, late 273, night 138.
  Largest shortfalls over days 84 to 90:
    early: picking 14, packing 5, forklift 6
    late: picking 15, packing 7, forklift 4
    night: picking 6, packing 4, forklift 2
  147 failed the screening, and 213 gave up waiting.
  Most delay: classes, 3462 person-days, of which 1062 fell on closed days.

800 applicants over 10 days
  day  waiting  mentors  capable  output
   10      297       81        0   -4.5%       ##|
   12      321      110        0   -4.6%       ##|
   20       74       63        0   +7.1%         |####
   30       14       48      124  +23.5%         |############
   40        1       19      354  +43.4%         |######################
   50        0        0      475  +48.9%         |########################
   60        0        0      481  +52.1%         |##########################
   70        0        0      481  +53.9%         |###########################
   80        0        0      481  +53.6%         |###########################
   90        0        0      481  +54.3%         |###########################
  119 short on day 90.
  Capable staff at work on day 90, a Saturday: early 278, late 276, night 140.
  Largest shortfalls over days 84 to 90:
    early: picking 6, packing 2, forklift 4
    late: picking 4, packing 6, forklift 4
    night: picking 2, packing 4, forklift 3
  154 failed the screening, and 165 gave up waiting.
  Most delay: classes, 3481 person-days, of which 1092 fell on closed days.

800 applicants over 40 days
  day  waiting  mentors  capable  output
   10       11       30        0   -1.6%        #|
   12        0       66        0   -3.5%       ##|
   20       46       53        0   +0.2%         |
   30       30       53       48  +10.9%         |#####
   40       31       99      214  +28.5%         |##############
   50        4       39      355  +43.8%         |######################
   60        0       15      513  +60.7%         |##############################
   70        0        1      626  +67.9%         |##################################
   80        0        0      629  +68.6%         |##################################
   90        0        0      630  +70.8%         |###################################
  600 recruits are capable on day 67.
  Capable staff at work on day 90, a Saturday: early 303, late 309, night 158.
  Largest shortfalls over days 84 to 90:
    early: picking 0, packing 0, forklift 0
    late: picking 0, packing 0, forklift 0
    night: picking 0, packing 1, forklift 1
  154 failed the screening, and 16 gave up waiting.
  Most delay: classes, 470 person-days, of which 254 fell on closed days.

Each season is one random draw. A campaign that only just meets the target may miss it on another.
